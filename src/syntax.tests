fn expect_role(role: Role, lines: [Str]) {
  for line in lines { expect (line, shape_of(line).role) == (line, role) }
}

fn expect_mistake(mistake: Mistake, lines: [Str]) {
  for line in lines {
    expect (line, shape_of(line).mistake) == (line, some(mistake))
  }
}

test "the first word gives a line its role, however little follows" {
  expect_role(:blank, [" \r"])
  expect_role(:comment, ["# fn a()"])
  expect_role(:statement, ["x", `"fn"`, "fnord()", "let", ")"])
  expect_role(:function, ["fn", "  fn a(", `fn "`])
  expect_role(:loop_head, ["for", "while x <"])
  expect_role(:first_branch, ["if"])
  expect_role(:next_branch, ["else if"])
  expect_role(:last_branch, ["else", "else # if"])
  expect_role(:end, ["end"])
}

expect function_name(each("fn total(a)", "  fn total")) == "total"
expect function_name(each("fn", "fn (a)", "fn end()", "fn # total")) is none

expect shape_of("  \tx ").indent == 3
expect shape_of("\u{feff} \u{3000}x").indent == 2

expect shape_of("x\u{a0} # a ").comment_size == 7
expect shape_of(each("x ", " # a", `"# a"`, `f("# a`)).comment_size == 0

test "correct lines have no mistake" {
  line = each(
    "fn total()",
    "fn total(a, b) # adds",
    "for x in [1, 2]",
    "while not done and -x < 2 * (y + 1)",
    `else if name == ")"`,
    "let xs = []",
    "xs[i + 1] = max(f(), g(a, b))",
    `print("=")`,
    "return",
    "return a or b",
  )
  expect shape_of(line).mistake is none
}

test "the first mistake in a line is named" {
  expect_mistake(:missing_name, ["fn", "fn (a)", "let", "for in xs", "= 1", "1 = 2"])
  expect_mistake(:missing_value, ["if", "a +", "a = ", "f(a,)", "()", "a[]", "* 2"])
  expect_mistake(:missing_operator, ["a b", "f(1 2)"])
  expect_mistake(:missing_in, ["for x", "for x = xs"])
  expect_mistake(:missing_equals, ["let x", "let x 1"])
  expect_mistake(:bad_parameters, ["fn a", "fn a(b c)", "fn a(b,)", "fn a(1)"])
  expect_mistake(:unclosed_string, [`print("a)`])
  expect_mistake(:unclosed_bracket, ["fn a(b", "f(g(x)"])
  expect_mistake(:unmatched_bracket, ["a)", "f(a]"])
  expect_mistake(:unexpected_text, ["end x", "else x", "a;", "(a, b)", "if a = b", "fn a() b"])
}

test "an equals sign between brackets doesn't leave them open" {
  expect_mistake(:unexpected_text, ["print(x = 1)", "xs[i = 1]", "f(g(a), b = 2)", "xs[i = 1] = 2"])
  expect_mistake(:unclosed_bracket, ["xs[i = 1", "xs[i = f(1)", "x = f(1"])
  expect_mistake(:unmatched_bracket, ["x = 1)", "xs[i] = 1]"])
}

table Piece  | code: Str {
  function   | "fn"
  each_of    | "for"
  within     | "in"
  when       | "if"
  otherwise  | "else"
  bind       | "let"
  name       | "x"
  equals     | "="
  minus      | "-"
  comma      | ","
  quote      | `"`
  hash       | "#"
  open       | "("
  close      | ")"
  open_list  | "["
  close_list | "]"
}

test "whatever follows fn, the line begins a function" (pieces: List<Piece>) {
  line = pieces.map(piece => piece.code).join(" ")
  expect (shape_of(line).role == :function) == (pieces.first() == :function)
}

fn has_paired_brackets(line: Str) -> Bool {
  var closers = List<Char>()
  for c in line.chars {
    match c {
      '(' => closers.push(')')
      '[' => closers.push(']')
      ')' | ']' if closers.pop() != c => return false
      else => {}
    }
  }

  closers.is_empty()
}

test "a bracket is blamed only if it has no partner, and such a line is never correct" {
  var lines: List<Text> = [each("", "x", "let x =", "fn x", "for x in", "if", "return")]
  for _ in 0..5 {
    lines = lines.flat_map(line => ["x", "=", ",", "(", ")", "[", "]"].map(last => "{line} {last}"))
    for line in lines {
      mistake = shape_of(line).mistake
      if has_paired_brackets(line) {
        expect (line, mistake is some(:unclosed_bracket | :unmatched_bracket)) == (line, false)
      } else {
        expect (line, mistake is none) == (line, false)
      }
    }
  }
}

// A correct expression, and whether it was built from a name by indexing alone.
data Expression { text: Text, is_indexed_name: Bool = false }

fn expressions(depth: Int) -> List<Expression> {
  var all: List<Expression> = [Expression { text: "x", is_indexed_name: true }]
  for text in ["1", `"["`, `"]"`] { all.push(Expression { text }) }
  if depth == 0 { return all }

  smaller = expressions(depth - 1)
  for a in smaller {
    for text in ["({a.text})", "[{a.text}]", "-{a.text}", "{a.text}()"] {
      all.push(Expression { text })
    }

    for b in smaller {
      all.push(Expression { text: "{a.text}[{b.text}]", is_indexed_name: a.is_indexed_name })
      all.push(Expression { text: "{a.text}({b.text})" })
      all.push(Expression { text: "{a.text} + {b.text}" })
    }
  }

  all
}

fn mistake_in(line: Str) -> Text { shape_of(line).mistake?.words else "no mistake" }

test "of all expressions, only a name and its indexes may be assigned to" {
  for Expression { text, is_indexed_name } in expressions(2) {
    expect (text, mistake_in(text)) == (text, "no mistake")
    if not text.starts_with("x") {
      expect (text, mistake_in("{text} = 2")) == (text, "missing name")
      continue
    }

    expected = if is_indexed_name { "no mistake" } else { "bad assignment" }
    expect (text, mistake_in("{text} = 2 # why")) == (text, expected)

    // Any other mistake is named instead, on whichever side it is.
    expect (text, mistake_in("{text} =")) == (text, "missing value")
    expect (text, mistake_in("{text} x = 2")) == (text, "missing operator")
  }
}
