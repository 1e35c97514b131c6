// Lemmas for the claims in document.stet.
part of document

proof fn prefixes_are_in_order(line: Str, a: Int, b: Int) {
  require 0 <= a <= line.char_count() and 0 <= b <= line.char_count()
  claim (line.first_chars(a).size <= line.first_chars(b).size) == (a <= b)

  x = line.first_chars(a)
  y = line.first_chars(b)
  if x.size <= y.size {
    prove y.bytes == x.bytes + y.bytes[x.size..]
    count_grows(x.bytes, y.bytes[x.size..])
  }

  if y.size <= x.size {
    prove x.bytes == y.bytes + x.bytes[y.size..]
    count_grows(y.bytes, x.bytes[y.size..])
  }
}

proof fn count_grows(a: [u8], b: [u8]) { claim (a + b).char_count() >= a.char_count() }

proof fn lines_rejoin(lines: [Line], text: [u8]) {
  require lines.map(line => line.text.bytes) == text.parts('\n')
  claim text_of(lines) == text + ['\n']
  claim every line in lines { not line.text.has('\n') }
  decreases text.size

  end = text.find_or_end('\n')
  prove lines[0].text.bytes == text[..end]
  prove lines == [lines[0]] + lines[1..]
  prove text_of(lines) == text[..end] + ['\n'] + text_of(lines[1..])
  if end < text.size {
    lines_rejoin(lines[1..], text[end + 1..])
    prove text == text[..end] + ['\n'] + text[end + 1..]
  }
}

proof fn size_of_text(lines: [Line]) {
  claim text_of(lines).size == lines.sum(line => line.text.size + 1)
}

proof fn same_text(a: [Line], b: [Line]) {
  require a.size == b.size and every at in 0..a.size { a[at].text == b[at].text }
  claim text_of(a) == text_of(b)
}

proof fn text_around(lines: [Line], at: Int) {
  require 0 <= at < lines.size
  claim text_of(lines)
    == text_of(lines[..at]) + lines[at].text.bytes + ['\n'] + text_of(lines[at + 1..])

  prove lines == lines[..at] + [lines[at]] + lines[at + 1..]
}

// A change only alters the lines that it touches, which become `middle`.
proof fn change_is_within_lines(lines: [Line], change: Change, span: Span, middle: [u8]) {
  require is_span_of(span, lines, change)
  require middle
    == lines[span.first].text.bytes[..span.start]
      + change.text.bytes
      + lines[span.last].text.bytes[span.end..]

  spec above = text_of(lines[..span.first])
  spec below = text_of(lines[span.last + 1..])
  claim changed_text(lines, change) == above + middle + ['\n'] + below
  claim text_of(lines).size
    == above.size + lines[span.first..span.last + 1].sum(line => line.text.size + 1) + below.size

  text_around(lines, span.first)
  text_around(lines, span.last)
  text = text_of(lines)
  prove text.first_items(bytes_before(lines, change.from))
    == above + lines[span.first].text.bytes[..span.start]
  prove text.last_items(text.size - bytes_before(lines, change.to))
    == lines[span.last].text.bytes[span.end..] + ['\n'] + below
  prove lines == lines[..span.first] + lines[span.first..span.last + 1] + lines[span.last + 1..]
  size_of_text(lines[span.first..span.last + 1])
}

proof fn counts_lines(lines: [Line]) {
  require every line in lines { not line.text.has('\n') }
  claim text_of(lines).count_of('\n') == lines.size

  if lines.size > 0 {
    counts_lines(lines[..lines.size - 1])
    text_around(lines, lines.size - 1)
  }
}

proof fn middle_fits(above: [Line], middle: [u8], below: [Line], room: Extent) {
  require every line in above { not line.text.has('\n') }
  require every line in below { not line.text.has('\n') }
  claim if fits(text_of(above) + middle + ['\n'] + text_of(below), room) {
    above.size + middle.count_of('\n') + 1 + below.size <= room.lines
      and every line in middle.parts('\n') { line.size <= max_line_size }
  }

  counts_lines(above)
  counts_lines(below)
  rest = middle + ['\n'] + text_of(below)
  parts_join(middle, '\n', text_of(below))
  prove every line in middle.parts('\n') { rest.parts('\n').has(line) }
  if above.size > 0 {
    text_around(above, above.size - 1)
    start = text_of(above[..above.size - 1]) + above[above.size - 1].text.bytes
    prove text_of(above) + middle + ['\n'] + text_of(below) == start + ['\n'] + rest
    parts_join(start, '\n', rest)
  }
}
