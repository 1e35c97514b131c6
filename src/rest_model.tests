// A plain model of what a `rest` says after edits, which is compared with what the server answers.
import json
import ./document { Document }
import ./editor { ask, error_of, hear, send }
import ./samples
import ./source { Change, Position }

// `N` becomes a number that no other line has, so that a line that moves keeps its handle.
pub table Code  | text: Str {
  call          | "fN(v)"
  other_call    | "gN()"
  branch        | "if v > N"
  end           | "end"
  deep_end      | "  end"
  commented_end | "end # N"
  function      | "fn fN()"
}

// Lines wrap around to ones that exist. An edit replaces no more of them than it has to.
pub type Edit = insert(at: u8, code: Code) | delete(at: u8) | move(from: u8, to: u8)

pub type Question = expand | uses

// The lines are known by their ids in `document`, which is given the same edits as the server.
pub type Model {
  document: Document,
  question: Question,
  rest: Text,
  subject: Int,        // the part that was expanded, or the definition
  unheard: List<Int>,  // beginning with the rest's own line
  had_handles: Set<Int> = Set(),
  is_reordered: Bool = false,
}

// Asks a question about the code. Returns none unless the answer is cut between two parts.
pub fn Model.ask(codes: [Code], question: Question, line: u8, budget: Int) -> Model? {
  body = List.filled_by(codes.size, at => codes[at].text.replace("N", "{at}")).join("\n")
  text = "let v = 1\nfn a()\n{body}\nf(v)\ng(v)\nend\n"
  _ = editor.open("ann", "a", text)
  document = samples.document_of(text)
  blocks =
    List.filled_by(document.lines.size, at => at).filter(at => document.role(at).opens_block())
  subject = if question is :uses { 0 } else { blocks[Int(line) % blocks.size] }
  heard = hear(ask_about(question, subject, budget), budget)
  if heard.parts.is_empty() { return none }
  Model {
    question,
    rest: try heard.rest,
    subject: document.lines[subject].id,
    unheard: heard.left_out.map(part => document.lines[part.line - 1].id),
    document,
  }
}

fn ask_about(question: Question, line: Int, budget: Int) -> Text {
  name: Str? = if question is :uses { "v" } else { none }
  ask(question.name, line + 1, name: name, budget: budget)
}

// Makes the edit, and then tries the rest.
pub fn Model.check(edit self, action: Edit) {
  @apply(action)
  reply = ask("expand", handle: @rest, budget: 10_000)
  (some(subject), some(line)) = (@document.find(@subject), @document.find(@unheard[0])) else {
    expect error_of(reply) == "gone"
    return
  }

  if @is_reordered {
    expect error_of(reply) == "gone"
    return
  }

  whole = lines_in(ask_about(@question, subject, 10_000))[1..]
  expected = whole.filter(part => match @question {
    :expand => line <= @document.structure.last_line(part)
    :uses => line <= part
  })

  if expected.is_empty() {
    expect error_of(reply) == "nothing_there"
  } else {
    expect lines_in(reply) == expected
  }

  // Whatever the rule is, no line that was left out and still belongs in the answer is skipped.
  for id in @unheard {
    if @document.find(id) is some(part) and whole.has(part) { expect expected.has(part) }
  }
}

fn lines_in(reply: Str) -> List<Int> { hear(reply, 10_000).lines().map(line => line - 1) }

fn Model.apply(edit self, action: Edit) {
  lines = @document.lines.map(line => "{line.text}\n")
  count = lines.size - 1  // The last line is empty, and stays.
  (from, to, text): (Int, Int, Text) = match action {
    :insert(at, code) => {
      line = Int(at) % (count + 1)
      (line, line, code.text.replace("N", "{100 + @document.version}") + "\n")
    }
    :delete(at) => (Int(at) % count, Int(at) % count + 1, "")
    :move(a, b) => {
      (source, target) = (Int(a) % count, Int(b) % count)
      var moved = copy lines
      moved.insert(target, moved.remove(source))
      (first, last) = (min(source, target), max(source, target))
      (first, last + 1, moved[first..last + 1].join(""))
    }
  }

  reply = send("ann", editor.change("a", @document.version, (from + 1, 1), (to + 1, 1), text))
  expect json.parse(reply).at("version").int() == @document.version + 1
  for at, line in @document.lines {
    if @document.structure.places[at].is_part { @had_handles.add(line.id) }
  }

  ids = @document.lines.map(line => line.id).filter(id => @had_handles.has(id))
  @document = @document.changed(
    Change {
      from: Position { line: from + 1, column: 1 },
      to: Position { line: to + 1, column: 1 },
      text,
    },
    samples.plenty,
  )

  if not ids.filter_map(id => @document.find(id)).is_sorted() { @is_reordered = true }
}
