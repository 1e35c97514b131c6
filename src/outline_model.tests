// A plain model of an editor's outlines, which is compared with what the server sends.
import json
import ./document { Document }
import ./editor { error_of, hear, request, send_all }
import ./samples { SampleLine, SmallBudget, document_of }

// There are only two ids, so that actions often name the same outline.
type OutlineId = Int where 10 <= it <= 11
type SmallCount = Int where 1 <= it <= 3

pub type Action =
  | outline(id: OutlineId, levels: SmallCount?, count: SmallCount, budget: SmallBudget)
  | more(id: OutlineId, count: SmallCount)
  | cancel(id: OutlineId)
  | ask
  | prepend(SampleLine)
  | reopen(SampleLine)

data Listed { line: Int, level: Int }
data Pending { unsent: List<Listed>, credit: Int, version: Int, budget: Int }

pub type Model { text: Text, version: Int = 1, outlines: Map<Int, Pending> = Map() }

pub fn Model.new(text: Str) -> Model {
  _ = editor.open("ann", "a", text)
  Model { text }
}

// Walks the tree from the top, which isn't how the server lists it.
fn parts_inside(document: Document, block: Int?, level: Int, levels: Int?) -> List<Listed> {
  if levels is some(most) and level > most { return [] }
  document.structure.children(block).flat_map(part => {
    [Listed { line: part + 1, level }] + parts_inside(document, part, level + 1, levels)
  })
}

// Returns the request for an action, and the gist of its reply if it has one of its own.
fn Model.act(edit self, action: Action) -> (Text, Text?) {
  match action {
    :outline(id, levels, count, budget) => {
      start = request(id, "outline")
        .put("doc", "a")
        .put("levels", levels)
        .put("count", count)
        .put("budget", budget)
        .finish()
      if @outlines.has(id) { return (start, "id_in_use") }
      unsent = parts_inside(document_of(@text), none, 1, levels)
      @outlines[id] = Pending { unsent, credit: count, version: @version, budget }
      (start, none)
    }
    :more(id, count) => {
      more = request(1, "more").put("outline", id).put("count", count).finish()
      edit outline = @outlines.get(id) else return (more, "no_such_outline")
      outline.credit += count
      (more, "accepted")
    }
    :cancel(id) => {
      cancel = request(1, "cancel").put("outline", id).finish()
      (cancel, if @outlines.swap_remove(id) is none { "no_such_outline" } else { "accepted" })
    }
    :ask => (request(1, "where").put("doc", "a").put("line", 1).finish(), "accepted")
    :prepend(line) => {
      @text = "{line.text()}\n{@text}"
      @version += 1
      (editor.change("a", @version - 1, (1, 1), (1, 1), "{line.text()}\n"), "accepted")
    }
    :reopen(line) => {
      @text = "{line.text()}\n{@text}"
      @version = 1
      (request(1, "open").put("doc", "a").put("text", @text).finish(), "accepted")
    }
  }
}

// Sends the actions together, and checks every line that comes back.
pub fn Model.check(edit self, actions: [Action]) {
  var requests = List<Text>(), gists = List<Text>()
  for action in actions {
    (sent, gist) = @act(action)
    requests.push(sent)
    if gist is some(one) { gists.push(one) }
  }

  // Every request is answered before any entry is sent.
  replies = send_all("ann", requests)
  expect replies.first_items(gists.size)
      .map(reply => json.parse(reply).at("error").opt_text() else "accepted")
    == gists
  streamed = replies[gists.size..]
  var checked = 0
  for id in @outlines.keys() {
    own = streamed.filter(reply => json.parse(reply).at("id").int() == id)
    @check_stream(id, own)
    checked += own.size
  }

  expect checked == streamed.size
}

fn Model.check_stream(edit self, id: Int, messages: [Text]) {
  edit outline = @outlines[id]
  if outline.credit == 0 {
    expect messages.is_empty()
    return
  }

  due = min(outline.credit, outline.unsent.size)
  expect messages.size == due + 1
  for at, entry in messages[..due] {
    heard = hear(entry, outline.budget)
    expect (heard.lines(), heard.version) == ([outline.unsent[at].line], outline.version)
    expect json.parse(entry).at("level").int() == outline.unsent[at].level
  }

  outline.unsent.remove_range(0, due)
  outline.credit = 0
  is_done = outline.unsent.is_empty()
  expect messages[due]
    == json.object().put("id", id).put(if is_done { "done" } else { "paused" }, true).finish()
  if is_done { @outlines.swap_remove(id) }
}

// Asks for all that is left of each outline.
pub fn Model.finish(edit self) {
  while @outlines.keys().first() is some(id) { @check([:more(OutlineId(id), 3)]) }
}
