// Splits one line into tokens. No token spans lines, so an unclosed string can't swallow the code
// after it, and every character is part of a token or of the space between them.
part proofs/tokens

import scan
import unicode

pub type Kind = keyword | name | number | string | unclosed_string | comment | symbol

// The text of a string leaves out its quotes, and that of a comment its `#`.
pub data Token { kind: Kind, text: Str }

pub fn Token.is_keyword(self, word: Str) -> Bool { @kind is :keyword and @text == word }

pub fn Token.is_symbol(self, symbol: Str) -> Bool { @kind is :symbol and @text == symbol }

pub fn Token.is_opener(self) -> Bool { @is_symbol("(") or @is_symbol("[") }

pub fn Token.is_closer(self) -> Bool { @is_symbol(")") or @is_symbol("]") }

const digits = ascii_set("0123456789")
const byte_order_mark = 0xfeff

pub fn split(line: Str) -> List<Token> { Reader(line).list() }

// Gives a line's tokens one at a time.
pub type Reader { input: scan.Scanner }

pub fn Reader.new(line: Str) -> Reader { Reader { input: scan.new(line) } }

// Returns where the latest token ended, in bytes.
pub fn Reader.offset(self) -> Size { @input.offset() }

pub Reader is Iterator {
  inline fn next(edit self) -> Token? {
    _ = @input.eat_chars_while(is_space)
    first = try @input.peek()
    start = @input.offset()
    kind = skip_token(edit @input, first)
    text = @input.text[start..@input.offset()]
    match kind {
      :string => Token { kind, text: text[1..text.size - 1] }
      :unclosed_string | :comment => Token { kind, text: text[1..] }
      :name if is_reserved(text) => Token { kind: :keyword, text }
      else => Token { kind, text }
    }
  }
}

// A byte-order mark counts as space, or it would hide a file's first function.
pub fn is_space(c: Char) -> Bool {
  claim result == is_space_point(Int(c))

  c.is_space() or Int(c) == byte_order_mark
}

// Counts the spaces that begin a line. A byte-order mark can't be seen, so it doesn't indent.
pub fn indent_of(line: Str) -> Size {
  var indent = 0
  for c in line.chars {
    if not is_space(c) { break }
    if Int(c) != byte_order_mark { indent += 1 }
  }

  indent
}

// A line's *content* is all of it but the spaces at its ends, so unlike its code, it includes a
// comment at the end. `Str.trim` knows only some of the spaces.
pub fn has_content(text: Str) -> Bool {
  claim result == not is_blank(text.bytes)

  for c in text.chars {
    if not is_space(c) { return true }
  }

  false
}

// Returns the text without the spaces at its ends.
pub fn trim(text: Str) -> Str {
  claim utf8_chars(result.bytes) == content_of(text.bytes)

  var content = text
  loop {
    invariant content_of(content.bytes) == content_of(text.bytes)

    var rest = content
    if not is_space(rest.next_char() else break) { break }
    content = rest
  }

  loop {
    invariant content_of(content.bytes) == content_of(text.bytes)
    invariant content.is_empty() or not is_space_point(utf8_chars(content.bytes)[0])

    var rest = content
    last = rest.next_back() else break
    prove utf8_chars(content.bytes) == utf8_chars(rest.bytes) + [Int(last)] by {
      utf8_chars_cut(content.bytes, rest.size)
    }

    if not is_space(last) { break }
    content = rest
  }

  content
}

// The characters of a line's content.
pub spec fn content_of(text: [u8]) -> [Int] { trimmed(utf8_chars(text)) }

spec fn trimmed(points: [Int]) -> [Int] {
  claim result.is_empty() == points.all(point => is_space_point(point))
  decreases points.size

  if points.is_empty() { return [] }
  if is_space_point(points[0]) { return trimmed(points[1..]) }
  if is_space_point(points[points.size - 1]) { return trimmed(points[..points.size - 1]) }
  points
}

pub spec fn is_blank(text: [u8]) -> Bool { utf8_chars(text).all(point => is_space_point(point)) }

pub spec fn is_padded_after(line: [u8], content: [u8]) -> Bool {
  line.starts_with(content) and is_blank(line[content.size..])
}

pub spec fn is_padded_before(line: [u8], content: [u8]) -> Bool {
  line.ends_with(content) and is_blank(line[..line.size - content.size])
}

// Unicode's white space, and the byte-order mark.
pub spec fn is_space_point(point: Int) -> Bool {
  point is 0x9..=0xd | 0x20 | 0x85 | 0xa0 | 0x1680 | 0x2000..=0x200a | 0x2028 | 0x2029 | 0x202f
    | 0x205f | 0x3000 | 0xfeff
}

// Moves past the token that begins with `first`.
fn skip_token(edit input: scan.Scanner, first: Char) -> Kind {
  if input.eat("#") {
    _ = input.eat_chars_while(_ => true)
    :comment
  } else if input.eat("\"") {
    skip_string(edit input)
  } else if first is '0'..='9' {
    input.skip_while(digits)
    if input.eat(".") { input.skip_while(digits) }
    :number
  } else if is_in_name(first) and not unicode.is_default_ignorable(first) {
    _ = input.eat_chars_while(is_in_name)
    :name
  } else {
    _ = input.next()
    if first is '<' | '>' | '=' | '!' { _ = input.eat("=") }
    :symbol
  }
}

fn skip_string(edit input: scan.Scanner) -> Kind {
  while input.next() is some(c) {
    if c == '"' { return :string }
    if c == '\\' { _ = input.next() }
  }

  :unclosed_string
}

// Outside ASCII this takes marks as well as letters, since many scripts need them.
fn is_in_name(c: Char) -> Bool {
  if Int(c) < 128 { return c is 'a'..='z' | 'A'..='Z' | '0'..='9' | '_' }
  if unicode.is_default_ignorable(c) { return shapes_letters(c) }
  not (is_space(c) or c.is_unsafe_to_print() or unicode.is_punctuation_or_symbol(c))
}

// A joiner or a mark changes how the letter before it looks, even if it can't be seen itself.
fn shapes_letters(c: Char) -> Bool {
  c is '\u{200c}' | '\u{200d}' or unicode.category(c) is :nonspacing_mark
}

fn is_reserved(word: Str) -> Bool {
  word is "fn" | "for" | "in" | "while" | "if" | "else" | "end" | "let" | "return" | "and" | "or"
    | "not"
}
