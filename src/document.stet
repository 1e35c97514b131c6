// The text of one open document, and its structure.
part proofs/document

import ./refusal { Refusal }
import ./structure { Structure }
import ./syntax { Role, Shape }
import ./tokens

const max_line_size = 64 << 10

// An amount of text. The bytes include the line feeds.
pub data Extent { bytes: Int, lines: Int }

// Both count from 1, and a column is one Unicode code point.
pub data Position { line: Int, column: Int }

// Replaces the text from one position up to another.
pub data Change { from: Position, to: Position, text: Text }

// A handle names a line by its id.
pub data Line { id: Int, text: Text, shape: Shape }

pub type Document {
  pub readonly key: Int,  // tells this document from all others, in a handle
  pub readonly version: Int = 1,
  pub readonly lines: List<Line>,
  pub readonly structure: Structure,
  byte_count: Int,
  next_id: Int,
}
  // The lines are what lies between the text's line feeds, and its size is counted right.
  claim every line in @lines { not line.text.has('\n') }
  claim @byte_count + 1 == text_of(@lines).size

  // What is described is always the present text.
  claim every line in @lines { line.shape == syntax.shape_of(line.text) }
  claim @structure == structure_of(@lines)

  // A handle can't mean two lines, or one that's yet to be written.
  claim has_distinct_ids(@lines)
  claim every line in @lines { line.id < @next_id }

spec fn has_distinct_ids(lines: [Line]) -> Bool {
  every a in 0..lines.size {
    every b in 0..a { lines[a].id != lines[b].id }
  }
}

// The whole text, with a line feed added at its end.
pub spec fn text_of(lines: [Line]) -> [u8] { lines.flat_map(line => line.text.bytes + ['\n']) }

spec fn has_position(lines: [Line], position: Position) -> Bool {
  1 <= position.line <= lines.size
    and 1 <= position.column <= lines[position.line - 1].text.char_count() + 1
}

pub spec fn has_range(lines: [Line], change: Change) -> Bool {
  has_position(lines, change.from)
    and has_position(lines, change.to)
    and (change.from.line < change.to.line
      or (change.from.line == change.to.line and change.from.column <= change.to.column))
}

// How many bytes of the whole text come before a position.
spec fn bytes_before(lines: [Line], position: Position) -> Int {
  if not has_position(lines, position) { return 0 }
  text_of(lines[..position.line - 1]).size
    + lines[position.line - 1].text.first_chars(position.column - 1).size
}

// The text that the editor has after the change.
pub spec fn changed_text(lines: [Line], change: Change) -> [u8] {
  text = text_of(lines)
  text.first_items(bytes_before(lines, change.from))
    + change.text.bytes
    + text.last_items(text.size - bytes_before(lines, change.to))
}

// Takes a text as `text_of` gives it.
pub spec fn fits(text: [u8], room: Extent) -> Bool {
  text.size - 1 <= room.bytes
    and text.count_of('\n') <= room.lines
    and every line in text.parts('\n') { line.size <= max_line_size }
}

// Fails if the document would be larger than `room`.
pub fn Document.new(key: Int, text: Str, room: Extent) -> Document fails Refusal {
  claim if succeeds { text_of(result.lines) == text.bytes + ['\n'] }
  claim if succeeds { result.key == key and result.version == 1 }
  claim if fits(text.bytes + ['\n'], room) { succeeds }

  proof middle_fits([], text.bytes, [], room)
  check_size(text, Extent { bytes: 0, lines: 0 }, room)
  lines = new_lines(text, 0)
  Document {
    key,
    structure: structure_of(lines),
    next_id: lines.size,
    lines,
    byte_count: text.size,
  }
}

// Fails, and changes nothing, if a position doesn't exist or the result would be larger than
// `room`.
pub fn Document.apply(edit self, change: Change, room: Extent) fails Refusal {
  claim if fails { identical(self, old self) }

  // An accepted change gives exactly the editor's text, and a fair one is accepted.
  claim if succeeds { text_of(@lines) == changed_text(old @lines, change) }
  claim if succeeds { @key == old @key and @version == old @version + 1 }
  claim (fails :out_of_range) == not has_range(old @lines, change)
  claim if has_range(old @lines, change) and fits(changed_text(old @lines, change), room) {
    succeeds
  }

  // The lines above and below the change keep their text and their handles.
  claim if succeeds {
    every at in 0..change.from.line - 1 { @lines[at] == (old @lines)[at] }
  }

  claim if succeeds {
    every at in change.to.line..(old @lines).size {
      @lines[at + @lines.size - (old @lines).size] == (old @lines)[at]
    }
  }

  // No handle leads to other code, and none that was gone comes back.
  claim @next_id >= old @next_id
  claim every line in @lines {
    line.id >= old @next_id or any at in 0..(old @lines).size {
      continues((old @lines)[at], line, change.from.line == at + 1 and change.to.line == at + 1)
    }
  }

  span = @span_of(change)
  Span { first, last, start, end } = span

  // The lines that the change touches are replaced whole.
  touched = @lines[first..last + 1]
  text = @lines[first].text[..start] + change.text + @lines[last].text[end..]
  kept = Extent {
    bytes: @byte_count - (touched.sum(line => line.text.size + 1) - 1),
    lines: @lines.size - touched.size,
  }

  proof change_is_within_lines(@lines, change, span, text.bytes)
  proof middle_fits(@lines[..first], text.bytes, @lines[last + 1..], room)
  check_size(text, kept, room)

  var lines = new_lines(text, @next_id)
  spec fresh = lines
  pass_on_ids(touched, start, end, edit lines)
  proof same_text(lines, fresh)
  prove text_of(@lines[..first] + lines + @lines[last + 1..]) == changed_text(@lines, change)
  @next_id += lines.size
  @lines.replace_range(first, last + 1, lines)
  @structure = structure_of(@lines)
  @byte_count = kept.bytes + text.size
  @version += 1
}

// A line with an earlier one's id has its code, unless that line alone was edited and is still the
// same kind of thing.
spec fn continues(earlier: Line, line: Line, was_edited_alone: Bool) -> Bool {
  line.id == earlier.id
    and (tokens.trim(line.text) == tokens.trim(earlier.text)
      or (was_edited_alone and line.shape.role == earlier.shape.role))
}

// A change runs from the offset `start` in the line at index `first`, to `end` in `last`.
data Span { first: Size, last: Size, start: Size, end: Size }

spec fn is_span_of(span: Span, lines: [Line], change: Change) -> Bool {
  has_range(lines, change)
    and span.first == change.from.line - 1
    and span.last == change.to.line - 1
    and span.start == lines[span.first].text.first_chars(change.from.column - 1).size
    and span.end == lines[span.last].text.first_chars(change.to.column - 1).size
    and (span.first < span.last or span.start <= span.end)
}

fn Document.span_of(self, change: Change) -> Span fails Refusal {
  claim if has_range(@lines, change) {
    succeeds and is_span_of(result, @lines, change)
  } else {
    fails :out_of_range
  }

  first = @line_index(change.from.line)
  last = @line_index(change.to.line)
  start = offset_of(@lines[first].text, change.from.column)
  end = offset_of(@lines[last].text, change.to.column)
  prove if first == last { (start <= end) == (change.from.column <= change.to.column) } by {
    prefixes_are_in_order(@lines[first].text, change.from.column - 1, change.to.column - 1)
  }

  if last < first or (last == first and end < start) { fail :out_of_range }
  Span { first, last, start, end }
}

fn offset_of(line: Str, column: Int) -> Size fails Refusal {
  if not (1 <= column <= line.char_count() + 1) { fail :out_of_range }
  line.first_chars(column - 1).size
}

// Gives new lines the ids of the `touched` ones that they continue. The change ran from the offset
// `start` in the first of those to `end` in the last.
//
// Where lines are joined or split, an id only stays with code that is whole. Otherwise, deleting
// from the name of one function to the name of the next would hand the first's id to the second.
fn pass_on_ids(touched: [Line], start: Size, end: Size, edit lines: [Line]) {
  claim every at, line in lines {
    line.text == (old lines)[at].text and line.shape == (old lines)[at].shape
  }

  first = touched[0]
  last = touched[touched.size - 1]
  if touched.size == 1 and lines.size == 1 {
    keeps_some_code = has_code(first.text[..start]) or has_code(first.text[end..])
    if keeps_some_code and lines[0].shape.role == first.shape.role { lines[0].id = first.id }
    return
  }

  keeps_first = not has_code(first.text[start..]) and is_same_code(first, lines[0])
  if keeps_first { lines[0].id = first.id }
  if keeps_first and (touched.size == 1 or lines.size == 1) { return }

  edit new_last = lines[lines.size - 1]
  if not has_code(last.text[..end]) and is_same_code(last, new_last) { new_last.id = last.id }
}

fn has_code(text: Str) -> Bool { not tokens.trim(text).is_empty() }

fn is_same_code(a: Line, b: Line) -> Bool {
  has_code(a.text) and tokens.trim(a.text) == tokens.trim(b.text)
}

fn new_lines(text: Str, first_id: Int) -> List<Line> {
  claim every at, line in result {
    line.id == first_id + at and line.shape == syntax.shape_of(line.text)
  }

  claim result.map(line => line.text.bytes) == text.parts('\n')
  claim every line in result { not line.text.has('\n') }
  claim text_of(result) == text.bytes + ['\n']

  var lines = List<Line>()
  for line in text.split('\n') {
    invariant lines.map(one => one.text.bytes) + _rest.remaining() == text.parts('\n')

    lines.push(Line { id: first_id + lines.size, text: line, shape: syntax.shape_of(line) })
  }

  proof lines_rejoin(lines, text.bytes)
  lines
}

fn structure_of(lines: [Line]) -> Structure { structure.parse(lines.map(line => line.shape)) }

pub fn Document.extent(self) -> Extent { Extent { bytes: @byte_count, lines: @lines.size } }

pub fn Document.role(self, line: Int) -> Role { @lines[line].shape.role }

// Returns the index of the line with this id, or none if it's gone.
pub fn Document.find(self, id: Int) -> Int? {
  claim every at, line in @lines { (result == at) == (line.id == id) }
  claim if result is some(at) { 0 <= at < @lines.size }

  @lines.find_where(line => line.id == id)
}

// Returns the index of the line that an editor calls `number`, counting from 1.
pub fn Document.line_index(self, number: Int) -> Size fails Refusal {
  if not (1 <= number <= @lines.size) { fail :out_of_range }
  number - 1
}

// Fails unless the lines of `text` fit in `room`, beside the text that is `kept`.
fn check_size(text: Str, kept: Extent, room: Extent) fails Refusal {
  claim if fails { fails :too_large }
  claim succeeds
    == (kept.bytes + text.size <= room.bytes
      and kept.lines + text.bytes.count_of('\n') + 1 <= room.lines
      and every line in text.parts('\n') { line.size <= max_line_size })

  if kept.bytes + text.size > room.bytes { fail :too_large }
  if kept.lines + text.count("\n") + 1 > room.lines { fail :too_large }
  if text.split('\n').any(line => line.size > max_line_size) { fail :too_large }
}
