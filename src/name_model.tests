// A plain model of what names mean, from the rules in README.md. It takes only the blocks from the
// program, and reads a line by splitting it at spaces.
import ./document { Document }
import ./samples

// With only three, drawn lines often share a name.
pub type Name = a | b | c

pub table Form | text: Str {
  function     | "fn 1 ( 2 , 3 )"
  short        | "fn 1 ( )"
  unnamed      | "fn ( 1"
  each_item    | "for 1 in 2"
  repeat       | "while 1"
  first_branch | "if 1"
  next_branch  | "else if 1"
  end          | "end"
  joined_end   | "end 1"
  variable     | "let 1 = 2"
  half_let     | "let 1"
  nameless_let | "let = 1"
  assignment   | "1 = 2 ( 3 )"
  quoted       | `1 ( "2" ) # 3`
  blank        | ""
}

pub data NamedLine { indent: samples.Indent, form: Form, names: (Name, Name, Name) }

// This model is too slow for hundreds of nested lines.
pub type Lines = List<NamedLine> where it.size <= 40

pub fn NamedLine.text(self) -> Text {
  code = @form.text.replace("1", @names.0.name).replace("2", @names.1.name)
  " ".repeat(@indent) + code.replace("3", @names.2.name)
}

pub fn program(lines: [NamedLine]) -> Text { lines.map(line => line.text()).join("\n") }

// `opening` is the first word of a line that defines the name, and empty for a use.
pub data Spot { line: Int, column: Int, name: Text, opening: Text, is_function: Bool }

pub fn spots_in(document: Document) -> List<Spot> {
  var spots = List<Spot>()
  for line, one in document.lines {
    code = one.text.cut('#').0
    var column = code.size - code.trim_start().size + 1
    words = code.words().list()
    for at, word in words {
      if Name.from_name(word) is not none {
        defines = words[0] == "fn" or (at == 1 and words[0] is "for" | "let")
        opening = if defines { words[0] } else { "" }
        is_function = opening == "fn" and at == 1
        spots.push(Spot { line, column, name: word, opening, is_function })
      }

      column += word.char_count() + 1
    }
  }

  spots
}

// Returns the line, and each block that it's in, from the inside out.
fn nest_of(document: Document, line: Int) -> List<Int> {
  [line] + (document.structure.parent(line).map(block => nest_of(document, block)) else [])
}

pub fn function_of(document: Document, line: Int) -> Int? {
  nest_of(document, line).first_where(block => document.role(block) is :function)
}

fn is_known(document: Document, variable: Spot, line: Int) -> Bool {
  if variable.opening is "fn" | "for" { return nest_of(document, line)[1..].has(variable.line) }

  if line <= variable.line { return false }
  if document.structure.parent(variable.line) is some(block) {
    return nest_of(document, line).has(block)
  }

  function_of(document, line) is none
    or not document.lines[..variable.line].any(one => one.shape.role is :function)
}

// Returns what a use of the name on the line would mean.
pub fn meaning(document: Document, spots: [Spot], line: Int, name: Str) -> Spot? {
  defining = spots.filter(spot => spot.name == name and spot.opening != "")
  defining.last_where(spot => not spot.is_function and is_known(document, spot, line))
    else defining.last_where(spot => spot.is_function)
}

// Returns the first use on each line that means the definition.
pub fn uses_of(document: Document, spots: [Spot], definition: Spot) -> List<Spot> {
  var uses = spots.filter(spot => {
    spot.opening == "" and meaning(document, spots, spot.line, spot.name) == definition
  })

  uses.dedup_by(spot => spot.line)
  uses
}
