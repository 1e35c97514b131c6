// Lemmas for the claims in tokens.stet.
part of tokens

pub proof fn padding_is_not_code(line: Str, code: [u8]) {
  require is_utf8(code)
  claim if is_padded_after(line.bytes, code) or is_padded_before(line.bytes, code) {
    code_of(line.bytes) == code_of(code)
  }

  if is_padded_after(line.bytes, code) {
    prove line.bytes == code + line.bytes[code.size..]
    trims_end(utf8_chars(code), utf8_chars(line.bytes[code.size..]))
  } else if is_padded_before(line.bytes, code) {
    at = line.size - code.size
    utf8_chars_cut(line.bytes, at)
    trims_start(utf8_chars(line.bytes[..at]), utf8_chars(code))
  }
}

proof fn trims_start(spaces: [Int], points: [Int]) {
  require spaces.all(point => is_space_point(point))
  claim trimmed(spaces + points) == trimmed(points)
  decreases spaces.size

  if spaces.size > 0 { trims_start(spaces[1..], points) }
}

proof fn trims_end(points: [Int], spaces: [Int]) {
  require spaces.all(point => is_space_point(point))
  claim trimmed(points + spaces) == trimmed(points)
  decreases points.size + spaces.size

  if points.is_empty() {
    trims_start(spaces, [])  // Only spaces are left, and they go from the start.
  } else if is_space_point(points[0]) {
    trims_end(points[1..], spaces)
  } else if spaces.size > 0 {
    trims_end(points, spaces[..spaces.size - 1])
  }
}
