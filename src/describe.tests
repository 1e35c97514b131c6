import ./samples { SampleLine, document_of, plain_words }

fn where_in(code: Str, line: Int) -> Text {
  describe(document_of(code), Passage { view: :location, line }, 100).text
}

test "each line of a function is placed" {
  expect where_in(samples.total, each(0, 1, 9, 10)) == "in total"
  expect where_in(samples.total, each(2, 8)) == "loop in total"
  expect where_in(samples.total, each(3, 4)) == "first branch of the loop in total"
  expect where_in(samples.total, each(5, 6, 7)) == "second branch of the loop in total"
  expect where_in(samples.total, 11) == "outside any function"
}

test "blocks are numbered only where there are several of a kind" {
  expect where_in("fn a()|if x|end|end", 1) == "branch in a"
  expect where_in("fn a()|while x|end|while y|end|end", 3) == "second loop in a"
  expect where_in("fn a()|if x|else|if y|else|end|end|end", 3)
    == "first branch in the second branch in a"

  choices = "fn a()|while x|if x|end|if y|else if z|else|end|end|end"
  expect where_in(choices, 2) == "branch of the first choice in the loop in a"
  expect where_in(choices, 6) == "third branch of the second choice in the loop in a"
}

test "half-written code is placed too" {
  expect where_in("fn a(|for x in||fn b()|end", 2) == "unfinished loop in unfinished a"
  expect where_in("fn a(|for x in||fn b()|end", 3) == "in b"
  expect where_in("fn|end", 0) == "in an unnamed function"
  expect where_in("while x|else|end|end", 1) == "branch of the loop outside any function"
}

test "the outer blocks are left out first" {
  expect describe(document_of(samples.total), Passage { view: :location, line: 6 }, 6)
    == Description {
      text: "second branch, and more",
      said: [5],
      left_out: [2, 0],
      rest: Passage { view: :around, line: 2 },
    }
}

test "a part is read with the parts directly inside it" {
  document = document_of(samples.total)
  expect describe(document, Passage { view: :contents, line: 0 }, 100).text
    == "function total of items, 3 parts; let sum be 0; for item in items, 2 parts; return sum"
  expect describe(document, Passage { view: :contents, line: 0 }, 12) == Description {
    text: "function total of items, 3 parts; let sum be 0; and more",
    said: [0, 1],
    left_out: [2, 9],
    rest: Passage { view: :onward, line: 2 },
  }
}

// It often has room for several parts.
type ModestBudget = Int where 3 <= it <= 14

// Returns a passage of each view that can begin at the line.
fn passages_at(document: Document, line: Int) -> List<Passage> {
  defined = names.mentions_on(document, line).last_where(one => one.kind is not :use)
  View.all.filter_map(view => match view {
    :location | :around | :summary | :contents | :onward => Passage { view, line }
    :definition | :uses => definition(document, view, names.occurrence(line, try defined))
    :later_uses => none  // It only follows `uses`.
    :undefined => undefined_on(document, line)
  })
}

fn passages_in(document: Document) -> List<Passage> {
  List.filled_by(document.lines.size, line => passages_at(document, line)).join([])
}

test "a short description and its rest add up to the whole" (
  lines: List<SampleLine>,
  budget: ModestBudget,
) {
  document = document_of(samples.program(lines))
  for first in passages_in(document) {
    var passage = first, heard = List<Text>(), parts = List<Int>()
    whole = describe(document, passage, 10_000)
    expect whole.rest is none
    loop {
      piece = describe(document, passage, budget)
      expect samples.words_of(piece.text).size <= budget
      expect piece.text.ends_with(" and more") == (piece.rest is not none)
      parts.extend(piece.said)
      expect parts + piece.left_out == whole.said
      heard.append(plain_words(piece.text.trim_suffix(" and more")))
      passage = piece.rest else break
    }

    expect heard == plain_words(whole.text)
    expect parts == whole.said
  }
}

test "any text at all can be described" (lines: List<Text>, budget: ModestBudget) {
  document = document_of(lines.join("\n"))
  for passage in passages_in(document) {
    said = describe(document, passage, budget).text
    expect 1 <= samples.words_of(said).size <= budget
  }
}

test "nothing before a function changes what is said in it" (
  before: List<SampleLine>,
  inside: List<SampleLine>,
) {
  function = [SampleLine { indent: 0, code: :function }] + inside
  alone = document_of(samples.program(function))
  whole = document_of(samples.program(before + function))

  // Blocks after the function's `end` are outside it, and are numbered with those before it.
  for line in 0..=alone.structure.last_line(0) {
    for view in [View.location, :contents] {
      expect describe(whole, Passage { view, line: before.size + line }, 100).text
        == describe(alone, Passage { view, line }, 100).text
    }
  }
}
