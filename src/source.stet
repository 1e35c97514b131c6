// A document's text as a list of lines, and what a change does to that text.
part specs/source, proofs/source

import ./refusal { Refusal }
import ./syntax { Shape }

const max_line_size = 64 << 10

// An amount of text. The bytes include the line feeds.
pub data Extent { bytes: Int, lines: Int }

// Both count from 1, and a column is one Unicode code point.
pub data Position { line: Int, column: Int }

// Replaces the text from one position up to another.
pub data Change { from: Position, to: Position, text: Text }

// A handle names a line by its id.
pub data Line { id: Int, text: Text, shape: Shape }

// A change runs from the offset `start` in the line at index `first`, to `end` in `last`.
pub data Span { first: Size, last: Size, start: Size, end: Size }

pub fn Span.above(self, lines: [Line]) -> [Line] { lines[..@first] }

pub fn Span.touched(self, lines: [Line]) -> [Line] { lines[@first..@last + 1] }

pub fn Span.below(self, lines: [Line]) -> [Line] { lines[@last + 1..] }

// Returns the lines of a new document. Fails if it would be larger than `room`.
pub fn split(text: Str, room: Extent) -> List<Line> fails Refusal {
  claim if succeeds {
    text_of(result) == text.bytes + ['\n'] and are_new(result, 0)
  }

  claim if fits(text.bytes + ['\n'], room) { succeeds }

  check_size(text, Extent { bytes: 0, lines: 0 }, room)
  new_lines(text, 0)
}

// The lines that a change touches are replaced whole, by those that it has `made`. `byte_count` is
// the size of the whole text afterward.
pub data Replacement { span: Span, made: List<Line>, byte_count: Int }

// Works out a change to the lines, which hold `byte_count` bytes, and gives the new ones ids from
// `first_id` on. Fails if a position doesn't exist, or the result would be larger than `room`.
pub fn replacement(
  lines: [Line],
  byte_count: Int,
  change: Change,
  room: Extent,
  first_id: Int,
) -> Replacement fails Refusal {
  proved require byte_count + 1 == text_of(lines).size
  proved require every line in lines { not line.text.has('\n') }
  claim (fails :out_of_range) == not has_range(lines, change)
  claim if has_range(lines, change) and fits(changed_text(lines, change), room) { succeeds }
  claim if succeeds {
    Replacement { span, made, .. } = result
    is_span_of(span, lines, change)
      and text_of(span.above(lines) + made + span.below(lines)) == changed_text(lines, change)
      and result.byte_count + 1 == changed_text(lines, change).size
      and are_new(made, first_id)
      and is_replaced_by(span.touched(lines), made, span.start, span.end)
      and (made.size > 1 or not change.text.has('\n'))
  }

  span = span_of(lines, change)
  touched = span.touched(lines)
  text = lines[span.first].text[..span.start] + change.text + lines[span.last].text[span.end..]
  kept = Extent {
    bytes: byte_count - (touched.sum(line => line.text.size + 1) - 1),
    lines: lines.size - touched.size,
  }

  proof change_is_within_lines(lines, change, span, text.bytes)
  proof middle_fits(span.above(lines), text.bytes, span.below(lines), room)
  check_size(text, kept, room)

  made = new_lines(text, first_id)
  prove made.size == text.bytes.count_of('\n') + 1 by { counts_lines(made) }
  prove if made.size == 1 { made[0].text == text and not change.text.has('\n') } by {
    text_around(made, 0)
  }

  Replacement { span, made, byte_count: kept.bytes + text.size }
}

// Returns the lines with those that are `made` in place of the touched ones. Those aren't copied
// first, or replacing a large text would take too much memory.
pub fn spliced(lines: [Line], span: Span, take made: List<Line>) -> List<Line> {
  claim result == span.above(lines) + old made + span.below(lines)

  var all = List<Line>()
  all.reserve_exact(span.above(lines).size + made.size + span.below(lines).size)
  all.extend(span.above(lines))
  all.append(made)
  all.extend(span.below(lines))
  all
}

fn span_of(lines: [Line], change: Change) -> Span fails Refusal {
  claim if has_range(lines, change) {
    succeeds and is_span_of(result, lines, change)
  } else {
    fails :out_of_range
  }

  first = line_index(lines, change.from.line)
  last = line_index(lines, change.to.line)
  start = offset_of(lines[first].text, change.from.column)
  end = offset_of(lines[last].text, change.to.column)
  prove if first == last { (start <= end) == (change.from.column <= change.to.column) } by {
    prefixes_are_in_order(lines[first].text, change.from.column - 1, change.to.column - 1)
  }

  if last < first or (last == first and end < start) { fail :out_of_range }
  Span { first, last, start, end }
}

// Returns the index of the line that an editor calls `number`, counting from 1.
pub fn line_index(lines: [Line], number: Int) -> Size fails Refusal {
  if not (1 <= number <= lines.size) { fail :out_of_range }
  number - 1
}

fn offset_of(line: Str, column: Int) -> Size fails Refusal {
  if not (1 <= column <= line.char_count() + 1) { fail :out_of_range }
  line.first_chars(column - 1).size
}

fn new_lines(text: Str, first_id: Int) -> List<Line> {
  claim every at, line in result {
    line.id == first_id + at and line.shape == syntax.shape_of(line.text)
  }

  claim result.map(line => line.text.bytes) == text.parts('\n')
  claim every line in result { not line.text.has('\n') }
  claim text_of(result) == text.bytes + ['\n']

  var lines = List<Line>()
  lines.reserve_exact(text.count("\n") + 1)
  for line in text.split('\n') {
    invariant lines.map(one => one.text.bytes) + _rest.remaining() == text.parts('\n')

    lines.push(Line { id: first_id + lines.size, text: line, shape: syntax.shape_of(line) })
  }

  proof lines_rejoin(lines, text.bytes)
  lines
}

// Fails unless the lines of `text` fit in `room`, beside the text that is `kept`.
fn check_size(text: Str, kept: Extent, room: Extent) fails Refusal {
  claim if fails { fails :too_large }
  claim succeeds
    == (kept.bytes + text.size <= room.bytes
      and kept.lines + text.bytes.count_of('\n') + 1 <= room.lines
      and every line in text.parts('\n') { line.size <= max_line_size })

  if kept.bytes + text.size > room.bytes { fail :too_large }
  if kept.lines + text.count("\n") + 1 > room.lines { fail :too_large }
  if text.split('\n').any(line => line.size > max_line_size) { fail :too_large }
}
