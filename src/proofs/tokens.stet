// Lemmas for the claims in tokens.stet.
part of tokens

pub proof fn padding_is_not_content(line: Str, content: [u8]) {
  require is_utf8(content)
  claim if is_padded_after(line.bytes, content) or is_padded_before(line.bytes, content) {
    content_of(line.bytes) == content_of(content)
  }

  if is_padded_after(line.bytes, content) {
    prove line.bytes == content + line.bytes[content.size..]
    trims_end(utf8_chars(content), utf8_chars(line.bytes[content.size..]))
  } else if is_padded_before(line.bytes, content) {
    at = line.size - content.size
    utf8_chars_cut(line.bytes, at)
    trims_start(utf8_chars(line.bytes[..at]), utf8_chars(content))
  }
}

proof fn trims_start(spaces: [Int], points: [Int]) {
  require spaces.all(point => is_space_point(point))
  claim trimmed(spaces + points) == trimmed(points)
  decreases spaces.size

  if spaces.size > 0 { trims_start(spaces[1..], points) }
}

proof fn trims_end(points: [Int], spaces: [Int]) {
  require spaces.all(point => is_space_point(point))
  claim trimmed(points + spaces) == trimmed(points)
  decreases points.size + spaces.size

  if points.is_empty() {
    trims_start(spaces, [])  // Only spaces are left, and they go from the start.
  } else if is_space_point(points[0]) {
    trims_end(points[1..], spaces)
  } else if spaces.size > 0 {
    trims_end(points, spaces[..spaces.size - 1])
  }
}
