// The names on one line, and which of them it defines, judged without looking at any other line.
import ./tokens

pub type Kind = use | variable | parameter | function

// `column` is where the name starts, counting code points from 1.
pub data Mention { name: Str, column: Int, kind: Kind }

// Returns all of the line's names, in order.
pub fn on_line(line: Str) -> List<Mention> {
  var all = variables_on(line) + uses_on(line)
  if function_on(line) is some(function) { all.insert(0, function) }
  all
}

// Only the line's first word and a name's position count, so a mistake hides no definition.
pub fn function_on(line: Str) -> Mention? {
  claim if result is some(function) { function.kind is :function }

  if opening_of(line) == "fn" { names_in(line, :function, from: 1, to: 2).first() } else { none }
}

// These include a function's parameters.
pub fn variables_on(line: Str) -> List<Mention> {
  claim every one in result { one.kind is :variable | :parameter }

  match opening_of(line) {
    "fn" => names_in(line, :parameter, from: 2)
    "for" | "let" => names_in(line, :variable, from: 1, to: 2)
    else => []
  }
}

pub fn uses_on(line: Str) -> List<Mention> {
  claim every one in result { one.kind is :use }

  match opening_of(line) {
    "fn" => []
    "for" | "let" => names_in(line, :use, from: 2)
    else => names_in(line, :use, from: 0)
  }
}

// Returns the keyword that begins the line, if any.
fn opening_of(line: Str) -> Str {
  if tokens.Reader(line).first() is some(token) and token.kind is :keyword {
    token.text
  } else {
    ""
  }
}

// Returns the names among the tokens in `from..to`, and reads no further.
fn names_in(line: Str, kind: Kind, from: Int, to: Int = Int.max_value()) -> List<Mention> {
  claim every one in result { one.kind == kind }

  var reader = tokens.Reader(line), mentions = List<Mention>(), offset = 0, column = 1
  for position in 0..to {
    token = reader.next() else break
    if position >= from and token.kind is :name {
      start = reader.offset() - token.text.size
      column += line[offset..start].char_count()
      offset = start
      mentions.push(Mention { name: token.text, column, kind })
    }
  }

  mentions
}

// Returns whether the column is in the name, or just after it.
pub fn Mention.is_at(self, column: Int) -> Bool {
  @column <= column <= @column + @name.char_count()
}

pub fn is_name(text: Str) -> Bool {
  tokens.Reader(text).first() is some(token) and token.kind is :name and token.text == text
}
