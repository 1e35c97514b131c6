// A plain model of an editor's text and the handles that it holds, which is compared with what the
// server answers.
import ./document { Document }
import ./editor { Heard, ask, error_of, hear, hear_to_the_end, send }
import ./pairing_model
import ./samples { SampleLine, SmallBudget }
import ./source { Change, Position }

// Lines and columns wrap around to ones that exist.
pub data Step {
  line: u8,
  column: u8,
  more_lines: Span,
  end_column: u8,
  inserted: Inserted,
  repeats: Repeats,  // which of the touched lines are written again, before those
  budget: SmallBudget,
}

type Span = Int where 0 <= it <= 2
type Repeats = List<Span> where it.size <= 3
type Inserted = List<SampleLine> where it.size <= 2

// A handle, and the line that its part should now be on, or none if it should be gone.
data Held { handle: Text, line: Int?, is_rest: Bool = false }

// `document` is given the same edits, only to tell when parts change their order.
pub type Model { lines: List<Text>, document: Document, version: Int = 1, held: List<Held> = [] }

pub fn Model.new(text: Str) -> Model {
  _ = editor.open("ann", "a", text)
  Model { lines: text.split('\n').map(line => "{line}"), document: samples.document_of(text) }
}

// Asks about a line, edits from there, and then tries every handle that was ever given.
pub fn Model.check(edit self, step: Step) {
  line = Int(step.line) % @lines.size + 1
  @check_question("where", line, step.budget)
  @check_question("expand", line, step.budget)
  @check_change(line, step)
  for held in @held {
    reply = ask("expand", handle: held.handle, budget: step.budget)
    if held.line is none {
      expect error_of(reply) == "gone"
    } else {
      expect hear(reply, step.budget).lines().first() == held.line
    }
  }
}

// A short answer and its rests add up to the whole answer for a new copy of the editor's text.
fn Model.check_question(edit self, op: Str, line: Int, budget: Int) {
  _ = editor.open("ann", "copy", @lines.join("\n"))
  whole_reply = ask(op, line, budget: 10_000, doc: "copy")
  reply = ask(op, line, budget: budget)
  if not whole_reply.contains(`"say":`) {
    expect (error_of(whole_reply), error_of(reply)) == ("nothing_there", "nothing_there")
    return
  }

  whole = hear(whole_reply, 10_000)
  var words = List<Text>(), said = List<Int>()
  for piece in hear_to_the_end(reply, budget) {
    expect piece.version == @version
    expect said + piece.lines() == whole.lines()
    said.append(piece.parts.map(part => part.line))
    words.append(piece.words())

    // A rest among a block's parts depends on that block too, so rest_model.tests follows it.
    @hold(piece, with_rest: op == "where" or said.is_empty())
  }

  expect words == samples.plain_words(whole.say)
}

fn Model.hold(edit self, heard: Heard, with_rest: Bool) {
  for part in heard.parts + heard.left_out {
    @held.push_unique(Held { handle: part.handle, line: part.line })
  }

  if with_rest and heard.rest is some(handle) {
    @held.push_unique(Held { handle, line: heard.left_out[0].line, is_rest: true })
  }
}

fn Model.check_change(edit self, first: Int, step: Step) {
  last = min(first + step.more_lines, @lines.size)
  start = Int(step.column) % (@lines[first - 1].char_count() + 1)
  drawn_end = Int(step.end_column) % (@lines[last - 1].char_count() + 1)
  end = if first == last { max(start, drawn_end) } else { drawn_end }
  touched = copy @lines[first - 1..last]
  inserted = step.repeats.map(at => "\n\t{touched[at % touched.size]}\n").join("")
    + samples.program(step.inserted)

  // Neither refusal may change anything.
  stale = editor.change("a", @version - 1, (first, start + 1), (last, end + 1), inserted)
  expect error_of(send("ann", stale)) == "wrong_version"
  past_end = (last, @lines[last - 1].char_count() + 2)
  expect error_of(send("ann", editor.change("a", @version, (first, start + 1), past_end, inserted)))
    == "out_of_range"

  before = @lines[first - 1].first_chars(start)
  after = @lines[last - 1][@lines[last - 1].first_chars(end).size..]
  made = "{before}{inserted}{after}".split('\n').map(line => "{line}")
  has_content_before = not samples.words_of(before).is_empty()
  has_content_after = not samples.words_of(after).is_empty()
  old_text = @lines.join("\n")

  // A line at either end of the edit isn't replaced if its content is left whole, and by itself.
  is_first_whole = has_content_before and is_all_of(before, touched[0], made[0])
  is_last_whole =
    has_content_after and is_all_of(after, touched[touched.size - 1], made[made.size - 1])
  (top, bottom) = (if is_first_whole { 1 } else { 0 }, if is_last_whole { 1 } else { 0 })
  @lines.replace_range(first - 1, last, made)
  reply = send("ann", editor.change("a", @version, (first, start + 1), (last, end + 1), inserted))
  @version += 1
  expect reply == "\{\"id\":1,\"version\":{@version},\"lines\":{@lines.size}}"

  (from, to) =
    (Position { line: first, column: start + 1 }, Position { line: last, column: end + 1 })
  @document = @document.changed(Change { from, to, text: inserted }, samples.plenty)
  rewrite = pairing_model.Model(
    old_text,
    indexes(first - 1 + top, last - bottom),
    @lines.join("\n"),
    indexes(first - 1 + top, first - 1 + made.size - bottom),
  )

  // Whether a line that's partly left keeps its handle is tested in document.tests.
  @held.retain(
    held => not ((held.line == first and has_content_before)
      or (held.line == last and has_content_after))
  )
  for edit held in @held {
    line = held.line else continue
    if held.is_rest and @document.order.changed_at == @version {
      held.line = none
    } else if line > last {
      held.line = line + made.size - (last - first + 1)
    } else if line >= first {
      held.line = line_of(held.handle)
      expect rewrite.allows(line - 1, held.line.map(number => number - 1))
    }
  }
}

fn is_all_of(content: Str, was: Str, now: Str) -> Bool {
  samples.trimmed(was) == samples.trimmed(content)
    and samples.trimmed(now) == samples.trimmed(content)
}

fn indexes(from: Int, to: Int) -> List<Int> { List.filled_by(max(to - from, 0), at => from + at) }

// Returns where a handle leads, or none if it's gone.
fn line_of(handle: Str) -> Int? {
  reply = ask("expand", handle: handle, budget: 3)
  if reply.contains(`"error":"gone"`) { none } else { hear(reply, 3).lines()[0] }
}
