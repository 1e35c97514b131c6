import unicode
import ./samples { document_of }

fn first_summary(code: Str) -> Text { summary(document_of(code), 0) }

test "code is read in words" {
  expect first_summary("let sum = 0") == "let sum be 0"
  expect first_summary("xs[i] = (a + 1) * -b")
    == "xs at i close becomes open a plus 1 close times minus b"
  expect first_summary("print(max(a, b))") == "print of max of a comma b"
  expect first_summary("f(g(), [])") == "f of g of nothing comma list of nothing"
  expect first_summary(`return "a b" # done `) == "return quote a b unquote comment done"
}

test "every symbol is put into words" {
  expect first_summary("a / b % c >= d == e") == "a over b modulo c at least d equals e"
  expect first_summary(`a . : ! ' { }`)
    == "a dot colon exclamation mark apostrophe left brace right brace, mistake: unexpected text"
}

test "a block says how much it holds" {
  expect first_summary(samples.total) == "function total of items, 3 parts"
  expect first_summary("while a <= b|x||end") == "while a at most b, 1 part"
  expect first_summary("if a != b|else|x|end") == "if a differs from b, empty"
}

test "a broken line is read in full, with its mistake" {
  expect first_summary("f(a))") == "f of a close close, mistake: unmatched bracket"
  expect first_summary("a;") == "a semicolon, mistake: unexpected text"
  expect first_summary("a \u{1b} @") == "a control character symbol @, mistake: unexpected text"
  expect first_summary("for x in") == "for x in, empty, mistake: missing value, missing its end"
  expect first_summary("end") == "end, mistake: nothing to end"
}

test "a zero-width space is heard" {
  expect first_summary("x = 1\u{200b}")
    == "x becomes 1 invisible character, mistake: unexpected text"
  expect first_summary("\u{200b}fn a()")
    == "invisible character function a of nothing, mistake: unexpected text"
  expect first_summary("end\u{200b}") == "end invisible character, mistake: nothing to end"
}

test "every invisible character is put into words, unless it shapes the letters of a name" {
  for point in 0..=0x10ffff {
    c = Char.of(u32(point)) else continue
    if not unicode.is_default_ignorable(c) or samples.is_space(c) { continue }
    shapes_letters = c is '\u{200c}' | '\u{200d}' or unicode.category(c) is :nonspacing_mark
    for line in ["_", "_fn a()", "x = 1_", "f(x)_", "x + _y", "é_é"] {
      said = first_summary(line.replace("_", "{c}"))
      if line == "é_é" and shapes_letters {
        expect said == "é{c}é"
      } else {
        expect said.contains(" character") and said.contains("mistake: ")
        expect not said.contains("{c}")
      }
    }
  }
}
