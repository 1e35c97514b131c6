import ./name_model { Lines, Name }
import ./samples { document_of }
import ./source { Change, Position }

// Returns the line and column that a use of `x` on the last line leads to, counting from 1.
fn followed(code: Str) -> (Int, Int)? {
  document = document_of(code)
  definition_of(document, document.lines.size - 1, "x").map(found => (found.line + 1, found.column))
}

test "a variable is known from the next line to the end of its block" {
  expect followed(each("let x = x", "for x in x")) is none
  expect followed("let x = 1|let x = x") == (1, 5)
  expect followed("let x = 1|if y|let x = 2|while y|x") == (3, 5)
  expect followed("let x = 1|if y|let x = 2|" + each("end|x", "else|x", "else if x")) == (1, 5)
  expect followed("for x in y|end x") == (1, 5)
  expect followed("for x in y|end|x") is none
}

test "functions see only the variables that come before the first of them" {
  expect followed("let x = 1|fn a()|end|let x = 2|fn b()|x") == (1, 5)
  expect followed("let x = 1|fn a()|end|let x = 2|fn b()|end|if y|x") == (4, 5)
  expect followed(each("fn a(x)", "fn a()|let x = 1", "for x in y") + "|fn b()|x") is none
}

test "a variable hides any function, and the last function hides the others" {
  expect followed("let x = 1|fn x()|x") == (1, 5)
  expect followed("fn x(x, x)|x") == (1, 9)
  expect followed("fn x()|fn x()|fn y()|x") == (2, 4)
}

test "each name means what the plain model says" (lines: Lines) {
  document = document_of(name_model.program(lines))
  spots = name_model.spots_in(document)
  for line in 0..document.lines.size {
    expect document.function_of(line) == name_model.function_of(document, line)
    for name in Name.all {
      expect definition_of(document, line, name.name).map(found => (found.line, found.column))
        == name_model.meaning(document, spots, line, name.name)
          .map(spot => (spot.line, spot.column))
    }
  }
}

test "a definition's uses are the lines that the plain model leads to it" (lines: Lines) {
  document = document_of(name_model.program(lines))
  spots = name_model.spots_in(document)
  for spot in spots.filter(one => one.opening != "") {
    :defined(definition) = meaning_at(document, spot.line, spot.column) else panic("it's defined")
    expect uses_of(document, definition)
      == name_model.uses_of(document, spots, spot)
        .map(use => Use { line: use.line, column: use.column })
  }
}

// Returns what each name means on each line of a function, by the id of the defining line.
fn meanings_in(document: Document, function: Int) -> List<(Int, Int)?> {
  var meanings = List<(Int, Int)?>()
  for line in function..=document.structure.last_line(function) {
    for name in Name.all {
      found = definition_of(document, line, name.name)
      meanings.push(found.map(one => (document.lines[one.line].id, one.column)))
    }
  }

  meanings
}

test "nothing typed in one function changes what a name means in another" (
  lines: Lines,
  typed: Lines,
) {
  before = document_of(name_model.program(lines))
  text =
    typed.filter(line => not line.text().contains("fn")).map(line => "\n{line.text()}").join("")
  for line, one in before.lines {
    edited = before.function_of(line) else continue
    end = Position { line: line + 1, column: one.text.char_count() + 1 }
    after = before.changed(Change { from: end, to: end, text }, samples.plenty)
    for other, head in before.lines {
      if head.shape.role is :function and other != edited {
        moved = after.find(head.id) else panic("a function is gone")
        expect meanings_in(after, moved) == meanings_in(before, other)
      }
    }
  }
}
