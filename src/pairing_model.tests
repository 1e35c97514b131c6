// A plain model of where a line's handle goes when one edit replaces it and writes it again.
import ./mentions
import ./samples

// A line that isn't blank, by its index. `function` is a name, or none outside any function.
data Written { line: Int, content: List<Char>, function: Text? }

// The index of an old line, and that of a new one.
type Pair = (Int, Int)

// The `certain` pairs have to be made. The other `possible` ones are made only if the lines that
// they compete with lose.
pub type Model { certain: List<Pair>, possible: List<Pair> }

// Takes the whole text before and after the edit, and the lines that it replaces and writes.
pub fn Model.new(before: Str, replaced: [Int], after: Str, written: [Int]) -> Model {
  (was, now) = (lines_of(before, replaced), lines_of(after, written))
  var only_copies = List<Pair>()
  for from, line in was {
    if was.count(other => is_alike(line, other)) == 1
        and now.count(other => is_alike(line, other)) == 1 {
      only_copies.push((from, now.find_where(other => is_alike(line, other)) else continue))
    }
  }

  // Coming straight after the same line has priority.
  rivals = followers(was, now, only_copies)
  winners =
    only_copies.filter(pair => rivals.all(rival => (rival.0 == pair.0) == (rival.1 == pair.1)))

  Model {
    certain: (winners + followers(was, now, winners)).map(
      ((from, to)) => (was[from].line, now[to].line)
    ),
    possible: (only_copies + rivals).map(((from, to)) => (was[from].line, now[to].line)),
  }
}

// Returns whether the handle of an old line may lead to that new one, or for none, may be gone.
pub fn Model.allows(self, from: Int, to: Int?) -> Bool {
  if @certain.first_where(pair => pair.0 == from) is some(pair) { return to == pair.1 }
  line = to else return true
  @possible.has((from, line))
}

fn lines_of(text: Str, indexes: [Int]) -> List<Written> {
  document = samples.document_of(text)
  all = indexes.map(line => Written {
    line,
    content: samples.trimmed(document.lines[line].text),
    function: document.function_of(line)
      .map(head => "{mentions.function_on(document.lines[head].text)?.name else ""}"),
  })

  all.filter(one => not one.content.is_empty())
}

fn is_alike(a: Written, b: Written) -> Bool { a.content == b.content and a.function == b.function }

// Returns the lines that are the same after each kept pair, and after the line above the edit.
fn followers(was: [Written], now: [Written], kept: [Pair]) -> List<Pair> {
  var found = List<Pair>()
  for pair in List.filled(1, (-1, -1)) + kept {
    var from = pair.0 + 1, to = pair.1 + 1
    while from < was.size and to < now.size and was[from].content == now[to].content {
      found.push((from, to))
      from += 1
      to += 1
    }
  }

  found
}
