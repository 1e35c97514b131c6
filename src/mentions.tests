import ./speech

fn shown(line: Str) -> Text {
  on_line(line).map(one => "{one.kind.name} {one.name} {one.column}").join(", ")
}

test "a line's first word says which names it defines" {
  expect shown("fn total(a, b)") == "function total 4, parameter a 10, parameter b 13"
  expect shown("  for x in f(x)") == "variable x 7, use f 12, use x 14"
  expect shown("let x = x") == "variable x 5, use x 9"
  expect shown("x[i] = 1") == "use x 1, use i 3"
}

test "a line with a mistake defines names too" {
  expect shown("fn a b + (c") == "function a 4, parameter b 6, parameter c 11"
  expect shown("fn (a)") == "parameter a 5"
  expect shown("let x") == "variable x 5"
  expect shown(`for x "y`) == "variable x 5"
}

test "only the name straight after an opening word is defined by it" {
  expect shown(each("let (x", "for 1x", "let -x")) == "use x 6"
  expect shown("end let x") == "use x 9"
  expect shown(`"fn" x`) == "use x 6"
}

expect shown(each("", "# x", `"x" # y`, `"x`, "return 1 and not 2")) == ""

// A column is one code point.
expect shown("\u{feff}é(\"😀\", größe)") == "use é 2, use größe 9"

expect is_name(each("a", "_", "x2", "größe", "ending"))
expect not is_name(each("", " a", "a ", "a b", "end", "2x", "a.b", `"a"`, "#a", "a\nb"))

// Otherwise "x is undefined" might not fit the smallest budget.
test "every name is one word" {
  for point in 0..=0x10ffff {
    name = "a{Char.of(u32(point)) else continue}a"
    if is_name(name) { expect speech.words_in(name).size == 1 }
  }
}
