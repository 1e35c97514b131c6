// The names on one line, and which of them it defines, judged without looking at any other line.
import ./tokens

pub type Kind = use | variable | parameter | function

// `column` is where the name starts, counting code points from 1.
pub data Mention { name: Str, column: Int, kind: Kind }

// Only the line's first word and a name's position count, so a mistake hides no definition.
pub fn on_line(line: Str) -> List<Mention> {
  var reader = tokens.Reader(line), mentions = List<Mention>()
  var opening: Str = "", position = 0, offset = 0, column = 1
  while reader.next() is some(token) {
    if position == 0 and token.kind is :keyword { opening = token.text }
    if token.kind is :name {
      start = reader.offset() - token.text.size
      column += line[offset..start].char_count()
      offset = start
      mentions.push(Mention { name: token.text, column, kind: kind_of(opening, position) })
    }

    position += 1
  }

  mentions
}

table kind_of(opening: Str, position: Int) -> Kind {
  "fn"           | 1 => :function
  "fn"           | _ => :parameter
  "for" or "let" | 1 => :variable
  _              | _ => :use
}

// Returns whether the column is in the name, or just after it.
pub fn Mention.is_at(self, column: Int) -> Bool {
  @column <= column <= @column + @name.char_count()
}

pub fn is_name(text: Str) -> Bool {
  tokens.Reader(text).first() is some(token) and token.kind is :name and token.text == text
}
