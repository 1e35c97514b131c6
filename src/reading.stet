// The words for a part's own line, as in "for item in items, 2 parts".
import unicode
import ./document { Document }
import ./location
import ./names { Occurrence }
import ./speech
import ./tokens { Token }

// Reads the line, and then says how much is inside the part and what's wrong with it.
pub fn summary(document: Document, line: Int) -> Text {
  place = document.structure.places[line]
  var clauses: List<Text> = [read_aloud(document.lines[line].text, place.mistake is none)]
  if document.role(line).opens_block() {
    count = document.structure.children(line).size
    clauses.push(if count == 0 { "empty" } else { count.with_noun("part") })
  }

  if place.mistake is some(mistake) { clauses.push("mistake: {mistake.words}") }
  if place.is_unfinished { clauses.push("missing its end") }
  clauses.join(", ")
}

pub fn definition(document: Document, name: Occurrence) -> Text {
  (if name.kind is :parameter { "parameter of " } else { "" }) + summary(document, name.line)
}

pub fn use_count(lines: Int) -> Text {
  if lines == 0 { "unused" } else { "used on {lines.with_noun("line")}" }
}

// Reads a line that uses a name, and first says where it is if the name was defined elsewhere.
pub fn use_of(document: Document, name: Occurrence, line: Int) -> Text {
  function = document.function_of(line)
  if function == document.function_of(name.line) { return summary(document, line) }
  place = function.map(head => location.opening_phrase(document, head)) else location.nowhere
  "{place}, {summary(document, line)}"
}

pub fn undefined(name: Str) -> Text { "{name} is undefined" }

pub fn built_in(name: Str) -> Text { "{name} is built-in" }

// Speech synthesizers skip most punctuation, so every symbol is put into words.
fn read_aloud(line: Str, is_correct: Bool) -> Text {
  var all = tokens.split(line)
  if all.is_empty() { return "blank line" }

  // The end of a correct line closes its brackets, so there's no need to hear them.
  while is_correct
      and all.size > 1
      and all[all.size - 1].is_closer()
      and not all[all.size - 2].is_opener() {
    all.pop()
  }

  var words = List<Text>()
  for at, token in all {
    words.push(match token.kind {
      :keyword if token.text == "fn" => "function"
      :keyword | :name | :number => token.text
      :string => "quote {token.text} unquote"
      :unclosed_string => "quote {token.text}"
      :comment => "comment {token.text}"
      :symbol => symbol_in_context(token.text, all[..at])
    })
  }

  // A string or a comment may end in spaces, which would make a word of the comma after it.
  speech.words_in(words.join(" ")).join(" ")
}

fn symbol_in_context(symbol: Str, before: [Token]) -> Text {
  follows_value =
    before.last() is some(last) and (last.kind is :name | :number | :string or last.is_closer())
  follows_opener = before.last() is some(previous) and previous.is_opener()
  match symbol {
    "(" => if follows_value { "of" } else { "open" }
    "[" => if follows_value { "at" } else { "list of" }
    ")" | "]" => if follows_opener { "nothing" } else { "close" }
    "=" => if before.size == 2 and before[0].is_keyword("let") { "be" } else { "becomes" }
    else => symbol_name(symbol)
  }
}

fn symbol_name(symbol: Str) -> Text {
  match symbol {
    "+" => "plus"
    "-" => "minus"
    "*" => "times"
    "/" => "over"
    "%" => "modulo"
    "<" => "less than"
    ">" => "greater than"
    "<=" => "at most"
    ">=" => "at least"
    "==" => "equals"
    "!=" => "differs from"
    "," => "comma"

    // The rest aren't in the language, but a listener has to hear them to remove them.
    "." => "dot"
    ":" => "colon"
    ";" => "semicolon"
    "!" => "exclamation mark"
    "'" => "apostrophe"
    `{` => "left brace"
    `}` => "right brace"
    _ if symbol.char_list().any(c => c.is_unsafe_to_print()) => "control character"
    _ if symbol.char_list().any(unicode.is_default_ignorable) => "invisible character"
    else => "symbol {symbol}"
  }
}
