import ./pairing_model
import ./samples { SampleLine, document_of, plenty }
import ./source { Change, Position }

// Replaces all of the text. Returns the line that each new one came from, or `-` if it's new.
fn sources(before: Str, after: Str) -> Text {
  was = document_of(before)
  to = Position {
    line: was.lines.size,
    column: was.lines[was.lines.size - 1].text.char_count() + 1,
  }

  change = Change { from: Position { line: 1, column: 1 }, to, text: after.replace("|", "\n") }
  now = was.changed(change, plenty)
  now.lines.map(line => was.find(line.id).map(at => "{at + 1}") else "-").join(" ")
}

test "identical lines keep their order, until another line comes between" {
  expect sources("x|x|x", "x||x| x") == "1 - 2 3"
  expect sources("x|x|x", "x|x") == "1 2"
  expect sources("x|x", "x|x|x") == "1 2 -"
  expect sources("fn a()|x|x|end", "fn a()|if c|x|end|x|end") == "1 - - - - -"
}

test "identical lines stay with their function" {
  twins = "fn a()|x|end|fn b()|x|end"
  expect sources(twins, "fn b()|x|end|fn a()|x|end") == "4 5 6 1 2 3"
  expect sources(twins, "fn b()|x|end") == "4 5 6"
  expect sources(twins, "fn b(n)|y|x|z|end") == "- - 5 - 6"
  expect sources(twins, "fn c()|x|end|{twins}") == "- - - 1 2 3 4 5 6"
  expect sources(twins, "fn a()|y|end|fn b()|x|end") == "1 - 3 4 5 6"

  // The line that moves to another function doesn't disturb the one after it.
  expect sources("fn a()|y|x|end|fn b()|x|end", "fn a()|x|end|fn b()|y|x|end") == "1 3 4 5 - 6 7"
}

test "a line that its function has lost isn't looked for in the others" {
  expect sources("fn a()|x|end|fn b()|x|end", "fn a()|end|fn b()|x|x|end") == "1 3 4 5 - 6"
  expect sources("fn a()|x|y|end|fn b()|x|z|end", "fn d()|x|z|end|fn c()|x|y|end")
    == "- - - - - - - -"
}

test "identical lines stay after the same lines, whatever comes next" {
  expect sources("a|x|b|x|c|x", "b|x|a|x|c|x") == "3 4 1 2 5 6"
  expect sources("a|x|y|b|x|y", "b||x||y") == "4 - 5 - 6"
  expect sources("y|x|a|x||b", "x|b") == "- 6"
  expect sources("fn f()|while a|x|end|x|b|end", "fn f()|x|b|end") == "1 - 6 7"
}

test "identical lines stay in their block, or are gone" {
  expect sources(
    "while a|x|end|while b|x|end|while c|x|end",
    "while b|x|end|while a|x|end|while c|x|end",
  ) == "4 5 6 1 2 3 7 8 9"
  expect sources("while a|x|end|while b|x|end", "while b|y|x|z|end") == "4 - - - -"
}

test "the first of two identical blocks keeps its place after the same line" {
  loops = "fn f()|while x|y|a|end|while x|y|b|end|end"
  expect sources(loops, "fn f()|while x|y|b|end|end") == "1 2 3 8 9 10"
  expect sources(loops, "fn f()|while x|y|b|end|while x|y|a|end|end") == "1 2 3 8 9 - - 4 5 -"
}

test "all code outside functions counts as one, and so do functions of one name" {
  expect sources("x|fn a()|x|end", "fn a()|y|x|end|z|x") == "2 - 3 4 - 1"
  expect sources("fn a()|x|end", "fn a()|end|y|x") == "1 3 - -"
  expect sources("fn a()|x|end|fn a(n)|y|end", "fn a(b)|y|fn a(c)|x") == "- 5 - 2"
  expect sources("fn a()|x|end|fn a(n)|x|end", "fn a(b)|x") == "- -"
  expect sources("fn|x|end", "y|x") == "- -"
}

test "following the same line comes before being the only copy" {
  expect sources("fn a()|p|end|x", "fn a()|if c|p|end|x|end|x") == "1 - 2 3 4 - -"

  // The first `x` is the only one that's replaced outside functions, and `y` follows it.
  expect sources("x|y|fn a()|if c|p|end|x|end|y", "fn a()|p|end|x|y") == "3 5 6 7 -"
  expect sources("fn a()|x|p|end|x", "fn a()|if c|p|end|x|end") == "1 - 3 4 5 -"
}

// A function's lines, and where it goes. One with no `place` is deleted.
data Moved { body: List<SampleLine>, place: u8? }

test "no handle goes to another function when functions are moved or deleted" (drawn: List<Moved>) {
  var functions = List<List<Text>>(), starts = List<Int>(), line_count = 0
  for at, one in drawn {
    body = one.body.filter(line => line.code is not (:function | :half_function | :blank))
    functions.push(List.filled(1, "fn f{at}()") + body.map(line => line.text()))
    starts.push(line_count + 1)
    line_count += body.size + 1
  }

  order = List
    .filled_by(drawn.size, at => at)
    .filter(at => drawn[at].place is not none)
    .sorted_by(at => Int(drawn[at].place else 0))
  if order.is_empty() { return }

  before = functions.map(lines => lines.join("|")).join("|")
  after = order.map(at => functions[at].join("|")).join("|")
  expected = order.flat_map(at => List.filled_by(functions[at].size, n => "{starts[at] + n}"))
  expect sources(before, after) == expected.join(" ")
}

// Few spellings, so that lines have twins and functions have namesakes.
table Word | text: Str {
  first    | "fn a()"
  second   | "fn b()"
  branch   | "if c"
  end      | "end"
  deep_end | " end"
  x        | "x"
  y        | "y"
  z        | "z"
  blank    | ""
}

// What an edit writes: a new line, or some of the old ones.
type Piece = word(Word) | run(start: u8, length: Length)
type Length = Int where 1 <= it <= 4
type Several<T> = List<T> where 1 <= it.size <= 12

fn joined(words: [Word]) -> Text { words.map(word => word.text).join("\n") }

test "a rewritten line keeps its handle in just the two ways" (
  above: Word?,
  replaced: Several<Word>,
  pieces: Several<Piece>,
  below: List<Word>,
) {
  written = pieces.flat_map(piece => match piece {
    :word(word) => List.filled(1, word)
    :run(start, length) => copy replaced[Int(start) % replaced.size..].first_items(length)
  })

  top: List<Word> = if above is some(word) { [:first, word] } else { [] }
  (before, after) = (joined(top + replaced + below), joined(top + written + below))
  was = document_of(before)
  change = Change {
    from: Position { line: top.size + 1, column: 1 },
    to: Position {
      line: top.size + replaced.size,
      column: replaced[replaced.size - 1].text.size + 1,
    },
    text: joined(written),
  }

  now = was.changed(change, plenty)
  lines = List.filled_by(replaced.size, at => top.size + at)
  model =
    pairing_model.Model(before, lines, after, List.filled_by(written.size, at => top.size + at))
  for line in lines { expect model.allows(line, now.find(was.lines[line].id)) }
}
