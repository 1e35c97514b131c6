import ./pairing_model
import ./samples { Code, SampleLine, Space, document_of, is_space, plenty }
import ./source { Position }

test "a document has to fit in its room" {
  room = Extent { bytes: 5, lines: 2 }
  expect Document(0, "ab\ncd", room).extent() == room
  expect Document(0, "ab\ncde", room) fails :too_large
  expect Document(0, "\n\n", room) fails :too_large
}

test "a line can hold 64 KiB" {
  expect Document(0, "a".repeat(65_536), plenty).lines.size == 1
  expect Document(0, "a".repeat(65_537), plenty) fails :too_large
}

fn change_of(from: (Int, Int), to: (Int, Int), text: Str) -> Change {
  Change {
    from: Position { line: from.0, column: from.1 },
    to: Position { line: to.0, column: to.1 },
    text,
  }
}

fn Document.whole_text(self) -> Text { @lines.map(line => line.text).join("\n") }

// Returns the text of the line that a handle on `line` leads to after the change.
fn followed(code: Str, line: Int, change: Change) -> Text {
  var document = document_of(code)
  id = document.lines[line - 1].id
  document = document.changed(change, plenty)
  document.lines[document.find(id) else return "gone"].text
}

test "a handle follows its code" {
  code = "fn a()|for x in y|end|end"
  expect followed(code, 2, change_of((1, 1), (1, 1), "\n\n")) == "for x in y"
  expect followed(code, 2, change_of((2, 1), (2, 1), "for x in y\n  ")) == "  for x in y"
  expect followed(code, 2, change_of((2, 11), (2, 11), " \nfor x in y")) == "for x in y "
  expect followed(code, 2, change_of((1, 1), (2, 1), "")) == "for x in y"
  expect followed(code, 1, change_of((1, 4), (1, 5), "renamed")) == "fn renamed()"
}

test "a handle is gone with its code" {
  code = "fn a()|end|fn b()|end"
  expect followed(code, 1, change_of((1, 1), (3, 1), "")) == "gone"
  expect followed(code, 1, change_of((1, 4), (3, 4), "")) == "gone"
  expect followed(code, 3, change_of((3, 4), (3, 4), "c()\nend\nfn d")) == "gone"
  expect followed(code, 1, change_of((1, 1), (1, 7), "fn c()")) == "gone"
  expect followed(code, 1, change_of((1, 1), (1, 1), "# ")) == "gone"
}

test "a line keeps its handle if the edit that replaces it writes it again" {
  space = each(Space.all).text
  expect followed("a|b c|d", 2, change_of((1, 1), (3, 2), "{space}b c{space}\na"))
    == "{space}b c{space}"
  expect followed("a|{space}b c{space}", 2, change_of((1, 1), (2, 6), "b c")) == "b c"

  // Whole lines are compared, wherever the edit begins and ends.
  expect followed("ab|cd", 1, change_of((1, 2), (2, 2), "d\nab\nc")) == "ab"
  expect followed("fn b()", 1, change_of((1, 4), (1, 4), "c()\nend\nfn ")) == "fn b()"
  expect followed("ab|cd", 1, change_of((1, 1), (2, 1), "ab")) == "gone"

  expect followed("b c", 1, change_of((1, 1), (1, 4), "b {space}c")) == "gone"
  expect followed("b # c", 1, change_of((1, 1), (1, 6), "b # d")) == "gone"
}

test "a line that an edit leaves whole keeps its handle, though the edit writes a copy" {
  expect followed("a", 1, change_of((1, 1), (1, 1), " a\n")) == "a"
  expect followed("a|a", 2, change_of((1, 1), (2, 1), "")) == "a"
  expect followed("a|a", 1, change_of((1, 1), (2, 1), "")) == "gone"
  expect followed("a|a", 1, change_of((1, 1), (2, 1), " a\n  a\n")) == " a"
}

test "a line that an edit leaves whole isn't counted among those that it replaces" {
  expect followed("fn a()|x|y|  x|end", 2, change_of((2, 1), (4, 1), "y\n x\n")) == " x"
  expect followed("fn a()|  x|y|x|end", 4, change_of((2, 4), (4, 2), "\nz\n x")) == " x"
}

test "a comment doesn't keep a handle whose code is gone" {
  expect followed("x = 1 # why", 1, change_of((1, 1), (1, 6), "launch()")) == "gone"
  expect followed("x = 1 # why", 1, change_of((1, 1), (1, 8), "")) == "gone"
  expect followed("x = 1", 1, change_of((1, 1), (1, 1), "launch() # ")) == "gone"

  expect followed("x = 1 # why", 1, change_of((1, 1), (1, 2), "y")) == "y = 1 # why"
  expect followed(`x = "# a"`, 1, change_of((1, 1), (1, 6), `y = "`)) == `y = "# a"`
  expect followed("# why", 1, change_of((1, 1), (1, 2), "##")) == "## why"
}

test "no kind of space counts as code" {
  space = each(Space.all).text
  expect followed("{space}fn a()", 1, change_of((1, 2), (1, 8), "fn b()")) == "gone"
  expect followed("fn a(){space}", 1, change_of((1, 1), (1, 7), "fn b()")) == "gone"
  expect followed("fn a()", 1, change_of((1, 1), (1, 1), "\n{space}")) == "{space}fn a()"
  expect followed("{space}fn a()", 1, change_of((1, 2), (1, 2), "x\n")) == "fn a()"
  expect followed("fn a(){space}", 1, change_of((1, 7), (1, 7), "\nx")) == "fn a()"
}

test "a change that's out of range or too large is refused" {
  document = document_of("aé|b")
  huge = Int.max_value()
  for (from, to) in [
    ((0, 1), (1, 1)),
    ((1, 0), (1, 1)),
    ((1, 1), (1, 4)),
    ((1, 1), (3, 1)),
    ((1, 2), (1, 1)),
    ((2, 1), (1, 1)),
    ((1, -huge - 1), (huge, huge)),
  ] {
    expect document.changed(change_of(from, to, "x"), plenty) fails :out_of_range
  }

  expect document.changed(change_of((1, 1), (1, 1), "x"), document.extent()) fails :too_large
  expect document.changed(change_of((1, 1), (1, 2), "\n"), document.extent()) fails :too_large
  expect document.changed(change_of((1, 1), (1, 1), "x".repeat(65_534)), plenty) fails :too_large
}

// The model is a list of characters, each of which remembers where it was before the change.
data Mark { char: Char, origin: Int? }

type Piece = code(Code) | line_feed | space(Space) | accent
data Step { start: u8, length: u8, is_short: Bool, pieces: List<Piece> }

fn Step.text(self) -> Text {
  @pieces
    .map(piece => match piece {
      :code(code) => "{code.text}"
      :line_feed => "\n"
      :space(space) => "{space.text}"
      :accent => "é"
    })
    .join("")
}

fn position_in(chars: [Char], at: Int) -> Position {
  line_start = (chars[..at].find_last_where(c => c == '\n') else -1) + 1
  Position { line: chars[..at].count(c => c == '\n') + 1, column: at - line_start + 1 }
}

// Returns the marks on each line, without the spaces at its ends.
fn content_lines(marks: [Mark]) -> List<List<Mark>> {
  marks.split_where(mark => mark.char == '\n').map(line => {
    from = line.find_where(mark => not is_space(mark.char)) else 0
    to = (line.find_last_where(mark => not is_space(mark.char)) else -1) + 1
    copy line[from..to]
  })
}

// Takes one of the `content_lines`. A comment that is all of the line stays, since it's a part.
fn without_comment(line: [Mark]) -> [Mark] {
  var is_in_string = false
  for at, mark in line {
    if mark.char == '"' { is_in_string = not is_in_string }
    if mark.char == '#' and not is_in_string {
      return if at == 0 { line } else { line[..at] }
    }
  }

  line
}

fn spelling(line: [Mark]) -> List<Char> { line.map(mark => mark.char) }

// Replaces the characters from `start` up to `end`, in the document and in the model, and compares
// them. Returns the ids that were lost.
fn check_change(edit document: Document, start: Int, end: Int, inserted: Str) -> List<Int> {
  before = copy document
  chars = before.whole_text().char_list()
  document = document.changed(
    Change { from: position_in(chars, start), to: position_in(chars, end), text: inserted },
    plenty,
  )

  marks = List.filled_by(chars.size, at => Mark { char: chars[at], origin: at })
  edited =
    marks[..start] + inserted.char_list().map(char => Mark { char, origin: none }) + marks[end..]
  text = edited.map(mark => "{mark.char}").join("")
  expect document.whole_text() == text
  expect document.extent() == Extent { bytes: text.size, lines: text.count("\n") + 1 }
  expect document.structure == document_of(text).structure
  expect document.version == before.version + 1

  new_content = content_lines(edited)
  first = position_in(chars, start).line - 1
  last = position_in(chars, end).line - 1
  made = List.filled_by(inserted.count("\n") + 1, at => first + at)
  old_content = content_lines(marks)
  replaced = List
    .filled_by(last - first + 1, at => first + at)
    .filter(line => not new_content.has(old_content[line]))
  written = made.filter(line => not old_content.has(new_content[line]))
  rewrite = pairing_model.Model(before.whole_text(), replaced, text, written)
  var lost = List<Int>()
  for line, content in old_content {
    if content.is_empty() { continue }
    found = document.find(before.lines[line].id)
    if new_content.find(content) is some(untouched) { expect found == untouched }
    copies =
      made.filter(at => first <= line <= last and spelling(new_content[at]) == spelling(content))
    if replaced.has(line) and not copies.is_empty() { expect rewrite.allows(line, found) }
    if found is some(at) {
      // The line was written again, or something that was its code is still code.
      expect copies.has(at)
        or without_comment(new_content[at])
          .any(mark => not is_space(mark.char) and without_comment(content).has(mark))
      expect document.role(at) == before.role(line)
    } else {
      lost.push(before.lines[line].id)
    }
  }

  lost
}

test "changes agree with a list of characters" (lines: List<SampleLine>, steps: List<Step>) {
  var document = document_of(samples.program(lines)), lost = List<Int>()
  for step in steps {
    size = document.whole_text().char_count()
    start = Int(step.start) % (size + 1)
    end = min(start + (if step.is_short { step.length % 3 } else { step.length }), size)
    lost.append(check_change(edit document, start, end, step.text()))
    expect lost.all(id => document.find(id) is none)
  }
}

// A drawn change seldom begins and ends just at the edges of some code.
test "every change to a short text agrees with a list of characters" {
  space = each(Space.all).text
  code = each(" ab \n \n ab ", " a # b ", `"#" #a`).replace(" ", space)
  for start in 0..=code.char_count() {
    for end in start..=code.char_count() {
      for inserted in ["", " ", "ab", "#", "a#", `"`, "\n", " \n ", "ab\n", "\nab"] {
        var document = document_of(code)
        _ = check_change(edit document, start, end, inserted.replace(" ", space))
      }
    }
  }
}

// One line of a document, and how it's laid out after an edit.
data Relaid { line: SampleLine, indent: samples.Indent, space: Space, blanks: samples.Indent }

test "after a change of indentation and blank lines, each handle leads to its own line" (
  lines: List<Relaid>,
  is_trimmed: Bool,
) {
  var document = document_of(samples.program(lines.map(one => one.line)))
  text = lines
    .filter(one => one.line.code is not :blank)
    .map(one => {
      code = SampleLine { ..one.line, indent: 0 }.text()
      "\n".repeat(one.blanks) + one.space.text.repeat(one.indent) + code
    })
    .join("\n")

  // An editor may send all of the text, or leave out what's the same at its two ends.
  (was, now) = (document.whole_text().char_list(), text.char_list())
  var start = 0, kept = 0
  while is_trimmed and start + kept < min(was.size, now.size) {
    if was[start] == now[start] {
      start += 1
    } else if was[was.size - 1 - kept] == now[now.size - 1 - kept] {
      kept += 1
    } else {
      break
    }
  }

  ids = document.nonblank_ids()
  inserted = now[start..now.size - kept].map(char => "{char}").join("")
  _ = check_change(edit document, start, was.size - kept, inserted)
  expect document.nonblank_ids() == ids
}

fn Document.nonblank_ids(self) -> List<Int> {
  @lines.filter(line => line.shape.role is not :blank).map(line => line.id)
}
