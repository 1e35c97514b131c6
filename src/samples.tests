// Code for the tests to read.
import unicode
import ./document { Document }
import ./source { Extent }

pub const total = """
  fn total(items)
    let sum = 0
    for item in items
      if item > 100
        sum = sum + 100
      else
        sum = sum + item
      end
    end
    return sum
  end

  fn main()
    print(total([1, 2]))
  end
  """

pub table Code  | text: Str {
  function      | "fn f(a)"
  half_function | "fn"
  each_item     | "for x in xs"
  half_loop     | "while (x <"
  first_branch  | "if x > 1"
  next_branch   | "else if x"
  last_branch   | "else"
  end           | "end"
  joined_end    | "end x"
  commented_end | "end # why"
  statement     | "x = g(x, 1)"
  with_comment  | "y = 1 # why"
  open_string   | `print("fn one two`
  comment       | "# end of it all"
  blank         | ""
}

// Each kind of white space that may stand within a line.
pub table Space   | text: Str {
  plain           | " "
  tab             | "\t"
  carriage_return | "\r"
  vertical_tab    | "\u{b}"
  form_feed       | "\u{c}"
  next_line       | "\u{85}"
  no_break        | "\u{a0}"
  em              | "\u{2003}"
  line_separator  | "\u{2028}"
  ideographic     | "\u{3000}"
  byte_order_mark | "\u{feff}"
}

pub fn is_space(c: Char) -> Bool { Space.all.any(space => space.text.chars.first() == c) }

pub fn trimmed(line: Str) -> List<Char> {
  chars = line.char_list()
  from = chars.find_where(c => not is_space(c)) else 0
  copy chars[from..(chars.find_last_where(c => not is_space(c)) else -1) + 1]
}

// Splits text at every kind of space, without the help of the code that's being tested.
pub fn words_of(text: Str) -> List<Text> {
  var plain = "{text}"
  for space in Space.all { plain = plain.replace(space.text, " ") }
  unicode.words(plain).map(word => "{word}")
}

// Drops what may differ where a description is cut: a comma is added, and "of" may become "in".
pub fn plain_words(text: Str) -> List<Text> {
  text.replace(",", "").words().map(word => if word == "of" { "in" } else { "{word}" })
}

// Any list of these is a program, and nearly always a broken one.
pub data SampleLine { indent: Indent, code: Code, space: Space = :plain, ending: Space? = none }
pub type Indent = Int where 0 <= it <= 3

pub fn SampleLine.text(self) -> Text {
  (" ".repeat(@indent) + @code.text).replace(" ", @space.text) + (@ending?.text else "")
}

pub fn program(lines: [SampleLine]) -> Text { lines.map(line => line.text()).join("\n") }

// A program of that many lines, each of which is its own index.
pub fn numbers(count: Size) -> Text { List.filled_by(count, n => "{n}").join("\n") }

// A drawn list that's short enough to run through the whole server.
pub type Few<T> = List<T> where it.size <= 6

// It cuts most answers short.
pub type SmallBudget = Int where 3 <= it <= 8

pub const plenty = Extent { bytes: 4 << 20, lines: 200_000 }

// The lines are separated by `|` or by line feeds.
pub fn document_of(code: Str) -> Document { Document(0, code.replace("|", "\n"), plenty) }

pub const shop = """
  let tax = 2
  fn total(items)
    let sum = 0
    for item in items
      let cost = price(item)
      if cost > 100
        let sum = sum + 1
        print(sum)
      end
      sum = sum + cost # sum
    end
    return summ + cost
  end
  fn price(item)
    return item * tax
  end
  let n = price(1)
  print("price", n)
  """

pub const traced = """
  fn total(items)
    let sum = 0
    for item in items
      sum = sum + item
      print(item) # trace
    end
    return sum
  end

  fn main()
    print(total([1, 2]))
  end
  """

// Returns `traced` under a new comment, with other indentation, blank lines and line endings.
pub fn formatted() -> Text {
  "# Shop\n{traced}".replace("\n\n", "\n").replace("  ", "\t").replace("\n", "\r\n")
}

// Returns `traced` with other inner spaces on line 2, and without the comment on line 5.
pub fn respelled() -> Text { traced.replace("sum = 0", "sum=0").replace(" # trace", "") }
