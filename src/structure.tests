import ./samples { SampleLine }

fn parse_text(text: Str) -> Structure { parse(text.split('\n').map(line => syntax.shape_of(line))) }

fn parse_lines(lines: [SampleLine]) -> Structure {
  parse(lines.map(line => syntax.shape_of(line.text())))
}

// Shows each part by its line's index, with `?` if it's unfinished and `!` if it has a mistake.
fn Structure.shown(self, block: Int?) -> Text {
  @children(block)
    .map(part => {
      place = @places[part]
      marks = (if place.is_unfinished { "?" } else { "" })
        + (if place.mistake is none { "" } else { "!" })
      inside = @shown(part)
      if inside == "" { "{part}{marks}" } else { "{part}{marks}({inside})" }
    })
    .join(" ")
}

// The lines are separated by `|`.
fn tree(code: Str) -> Text { parse_text(code.replace("|", "\n")).shown(none) }

expect tree(samples.total) == "0(1 2(3(4) 5(6)) 9) 12(13)"
expect tree("") == ""

test "a function ends where the next one begins" {
  expect tree("fn a(|for x in|if \"y|fn b()|x|end") == "0?!(1?!(2?!)) 3(4)"
}

test "indentation shows which end is missing" {
  expect tree("fn a()| for x in y|  if x|   x| end| y|end") == "0(1(2?(3)) 5)"
  expect tree("fn a()| for x in y|| # why| y|end") == "0(1?(3) 4)"
  expect tree("fn a()| if x|  while x|   x| else|  y| end|end") == "0(1(2?(3)) 4(5))"
}

test "without indentation, each end closes the nearest block" {
  expect tree("fn a()|for x in y|x|y|end") == "0?(1(2 3))"
  expect tree("fn a()|x|end|y|end") == "0(1) 3 4!"
}

test "indentation shows which end is extra" { expect tree("fn a()|  x| end| y|end") == "0(1 2! 3)" }

test "indentation still guides the guess in a function that isn't surely correct" {
  expect tree("fn a()| for x in y|z| end|end|if x") == "0(1(2)) 5?"
  expect tree("fn a()| for x in y|z| end| end|if x") == "0(1? 2) 4! 5?"
  expect tree("fn a()| if x| else| else|z| end|end|if x") == "0(1 2 3?! 4) 6! 7?"
}

test "an else that's out of place is still a branch" {
  expect tree("fn a()|iff x|else|y|end|z|end") == "0(1! 2!(3) 5)"
  expect tree("if x|else|else if y|end") == "0 1 2!"
}

test "an else whose if is mistyped isn't given to the if around it" {
  expect tree("fn a()| if p|  iff x|  else|   y|  end| else|  z| end|end") == "0(1(2! 3!(4)) 6(7))"
}

test "correct code means the same however it's indented" (indents: List<samples.Indent>) {
  var lines = List<Text>()
  for at, line in samples.total.lines() {
    lines.push(" ".repeat(indents.get(at) else 0) + line.trim())
  }

  expect parse_text(lines.join("\n")) == parse_text(samples.total)
}

type Step = statement | open_loop | open_choice | next_branch | close

// `head` is the first line of the statement, loop, choice or function that the line belongs to.
data TidyLine { depth: Int, code: Text, head: Int }

// Returns a correct function, which is indented by its depth.
fn tidy_function(steps: [Step]) -> List<TidyLine> {
  var lines: List<TidyLine> = [TidyLine { depth: 0, code: "fn a()", head: 0 }]
  var open: List<Int> = [0]
  for step in steps {
    (depth, head) = (open.size, open[open.size - 1])
    match step {
      :statement => lines.push(TidyLine { depth, code: "x", head: lines.size })
      :open_loop | :open_choice => {
        open.push(lines.size)
        code = if step is :open_loop { "while x" } else { "if x" }
        lines.push(TidyLine { depth, code, head: lines.size })
      }
      :next_branch if lines[head].code == "if x" =>
        lines.push(TidyLine { depth: depth - 1, code: "else if x", head })
      :close if depth > 1 => {
        lines.push(TidyLine { depth: depth - 1, code: "end", head })
        open.pop()
      }
      :next_branch | :close => {}
    }
  }

  for depth, head in reverse open { lines.push(TidyLine { depth, code: "end", head }) }
  lines
}

test "in indented code, one damaged line disturbs only its own block" (steps: List<Step>) {
  lines = tidy_function(steps)
  texts = lines.map(line => " ".repeat(line.depth) + line.code)
  correct = parse_text(texts.join("\n"))
  expect not correct.places.any(place => place.is_broken())

  for damaged in 1..lines.size {
    var edited = copy texts
    edited[damaged] = " ".repeat(lines[damaged].depth) + "typo"
    parsed = parse_text(edited.join("\n"))
    head = lines[damaged].head
    last = lines.find_last_where(line => line.head == head) else head
    for at, line in lines {
      if parsed.places[at].is_broken() { expect line.head == head }
      if not (head <= at <= last) { expect parsed.parent(at) == correct.parent(at) }
    }

    is_needed = lines[damaged].code is "while x" | "if x" | "end"
    expect parsed.places.any(place => place.is_broken()) == is_needed
  }
}

test "a correct function is read the same, however it's indented and whatever follows its end" (
  steps: List<Step>,
  indents: List<samples.Indent>,
  outdent: samples.Indent,
  after: List<SampleLine>,
) {
  lines = tidy_function(steps)
  tidy = parse_text(lines.map(line => " ".repeat(line.depth) + line.code).join("\n"))

  // Its own `end` is indented no further than its `fn`.
  var widths = List.filled_by(lines.size, at => Int(indents.get(at) else 0))
  widths[0] = widths[lines.size - 1] + outdent
  text = List.filled_by(lines.size, at => " ".repeat(widths[at]) + lines[at].code).join("\n")
  whole = parse_text("{text}\n{samples.program(after)}")
  expect whole.places[..lines.size] == tidy.places

  // Nor does the function change how the code after it is read.
  expect whole.places[lines.size..] == parse_text(samples.program(after)).places
}

test "nothing before a function changes it" (before: List<SampleLine>, after: List<SampleLine>) {
  function = [SampleLine { indent: 0, code: :function }] + after
  whole = parse_lines(before + function)
  expect whole.places[before.size..] == parse_lines(function).places
  expect whole.children(none).has(before.size)
}

test "each line's parent is the innermost block that reaches it" (lines: List<SampleLine>) {
  structure = parse_lines(lines)
  for line, place in structure.places {
    var around = List<Int>()
    for block in 0..line {
      if structure.last_line(block) >= line { around.push(block) }
    }

    expect structure.parent(line) == around.last()
    expect line - place.lines_to_top == (around.first() else line)
    expect place.depth == around.size
    expect structure.children(around.last()).has(line) == place.is_part
  }
}

test "one kind of space is as good as another" (lines: List<SampleLine>) {
  // A byte-order mark can't be seen, so it doesn't indent.
  plain = lines.map(line => SampleLine {
    indent: if line.space is :byte_order_mark { 0 } else { line.indent },
    code: line.code,
  })

  expect parse_lines(lines) == parse_lines(plain)
}

test "any space that can be seen shows which end is missing" {
  space = each(samples.Space.all.filter(one => one is not :byte_order_mark)).text
  code = "fn a()|_for x in y|__if x|___x|_end|_y|end".replace("_", space)
  expect tree(code) == "0(1(2?(3)) 5)"
}
