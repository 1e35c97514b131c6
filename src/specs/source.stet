// The terms for the claims in source.stet.
part of source

// The whole text, with a line feed added at its end.
pub spec fn text_of(lines: [Line]) -> [u8] { lines.flat_map(line => line.text.bytes + ['\n']) }

spec fn has_position(lines: [Line], position: Position) -> Bool {
  1 <= position.line <= lines.size
    and 1 <= position.column <= lines[position.line - 1].text.char_count() + 1
}

pub spec fn has_range(lines: [Line], change: Change) -> Bool {
  has_position(lines, change.from)
    and has_position(lines, change.to)
    and (change.from.line < change.to.line
      or (change.from.line == change.to.line and change.from.column <= change.to.column))
}

// How many bytes of its line come before a position.
pub spec fn offset_in_line(lines: [Line], position: Position) -> Int {
  if not has_position(lines, position) { return 0 }
  lines[position.line - 1].text.first_chars(position.column - 1).size
}

// How many bytes of the whole text come before a position.
spec fn bytes_before(lines: [Line], position: Position) -> Int {
  if not has_position(lines, position) { return 0 }
  text_of(lines[..position.line - 1]).size + offset_in_line(lines, position)
}

// The text that the editor has after the change.
pub spec fn changed_text(lines: [Line], change: Change) -> [u8] {
  text = text_of(lines)
  text.first_items(bytes_before(lines, change.from))
    + change.text.bytes
    + text[min(bytes_before(lines, change.to), text.size)..]
}

// Takes a text as `text_of` gives it.
pub spec fn fits(text: [u8], room: Extent) -> Bool {
  text.size - 1 <= room.bytes
    and text.count_of('\n') <= room.lines
    and every line in text.parts('\n') { line.size <= max_line_size }
}

pub spec fn is_span_of(span: Span, lines: [Line], change: Change) -> Bool {
  has_range(lines, change)
    and span.first == change.from.line - 1
    and span.last == change.to.line - 1
    and span.start == offset_in_line(lines, change.from)
    and span.end == offset_in_line(lines, change.to)
    and (span.first < span.last or span.start <= span.end)
}

// The offsets are in the first and the last `touched` lines, and a single line that is `made` of
// them has all that was outside those.
pub spec fn is_replaced_by(touched: [Line], made: [Line], start: Int, end: Int) -> Bool {
  if touched.is_empty() or made.is_empty() { return false }
  (first, last) = (touched[0].text.bytes, touched[touched.size - 1].text.bytes)
  0 <= start <= first.size
    and 0 <= end <= last.size
    and (touched.size > 1 or start <= end)
    and (made.size > 1
      or (made[0].text.bytes.ends_with(last[end..])
        and made[0].text.size >= start + last.size - end))
}

// The lines have the ids from `first_id` on, which no earlier version has used.
pub spec fn are_new(lines: [Line], first_id: Int) -> Bool {
  every at, line in lines {
    line.id == first_id + at
      and line.shape == syntax.shape_of(line.text)
      and not line.text.has('\n')
  }
}

pub spec fn has_distinct_ids(lines: [Line]) -> Bool {
  every a in 0..lines.size {
    every b in 0..a { lines[a].id != lines[b].id }
  }
}
