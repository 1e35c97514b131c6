// Lemmas for the claims in source.stet.
part of source

proof fn prefixes_are_in_order(line: Str, a: Int, b: Int) {
  require 0 <= a <= line.char_count() and 0 <= b <= line.char_count()
  claim (line.first_chars(a).size <= line.first_chars(b).size) == (a <= b)

  x = line.first_chars(a)
  y = line.first_chars(b)
  if x.size <= y.size { prove y.bytes == x.bytes + y.bytes[x.size..] }
  if y.size <= x.size { prove x.bytes == y.bytes + x.bytes[y.size..] }
}

proof fn lines_rejoin(lines: [Line], text: [u8]) {
  require lines.map(line => line.text.bytes) == text.parts('\n')
  claim text_of(lines) == text + ['\n']
  claim every line in lines { not line.text.has('\n') }
  decreases text.size

  end = text.find_or_end('\n')
  if end < text.size { lines_rejoin(lines[1..], text[end + 1..]) }
}

proof fn size_of_text(lines: [Line]) {
  claim text_of(lines).size == lines.sum(line => line.text.size + 1)
}

pub proof fn same_text(a: [Line], b: [Line]) {
  require a.size == b.size and every at in 0..a.size { a[at].text == b[at].text }
  claim text_of(a) == text_of(b)
}

proof fn text_around(lines: [Line], at: Int) {
  require 0 <= at < lines.size
  claim text_of(lines)
    == text_of(lines[..at]) + lines[at].text.bytes + ['\n'] + text_of(lines[at + 1..])
}

// A change only alters the lines that it touches, which become `middle`.
proof fn change_is_within_lines(lines: [Line], change: Change, span: Span, middle: [u8]) {
  require is_span_of(span, lines, change)
  require middle
    == lines[span.first].text.bytes[..span.start]
      + change.text.bytes
      + lines[span.last].text.bytes[span.end..]

  spec above = text_of(lines[..span.first])
  spec below = text_of(lines[span.last + 1..])
  claim changed_text(lines, change) == above + middle + ['\n'] + below
  claim text_of(lines).size
    == above.size + lines[span.first..span.last + 1].sum(line => line.text.size + 1) + below.size

  text_around(lines, span.last)
  size_of_text(lines[span.first..span.last + 1])
}

proof fn counts_lines(lines: [Line]) {
  require every line in lines { not line.text.has('\n') }
  claim text_of(lines).count_of('\n') == lines.size

  if lines.size > 0 { counts_lines(lines[..lines.size - 1]) }
}

proof fn middle_fits(above: [Line], middle: [u8], below: [Line], room: Extent) {
  require every line in above { not line.text.has('\n') }
  require every line in below { not line.text.has('\n') }
  claim if fits(text_of(above) + middle + ['\n'] + text_of(below), room) {
    above.size + middle.count_of('\n') + 1 + below.size <= room.lines
      and every line in middle.parts('\n') { line.size <= max_line_size }
  }

  counts_lines(above)
  counts_lines(below)
  if above.size > 0 { text_around(above, above.size - 1) }
}
