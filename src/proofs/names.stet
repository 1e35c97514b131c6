// Lemmas for the claims in names.stet.
part of names

proof fn can_be_undone(was: Document, now: Document, typing: Typing) {
  require typing.turns(was, now)
  claim typing.undone().turns(now, was)
}

proof fn same_section(a: Document, b: Document, from: Int, other: Int, size: Int) {
  require is_section(a, from, from + size) and is_section(b, other, other + size)
  require every at in 0..size { a.lines[from + at].text == b.lines[other + at].text }
  claim every at in 0..size {
    a.structure.places[from + at] == b.structure.places[other + at]
      and structure.is_within(a.structure.places[from + at], at, size)
  }

  prove a.lines.map(line => line.shape)[from..from + size]
    == b.lines.map(line => line.shape)[other..other + size]
}

proof fn known_in_function(document: Document, from: Int, to: Int, line: Int, source: Int) {
  require is_in_function(document, from, to, line) and 0 <= source < line
  claim scope.is_known(document, source, line)
    == if document.block_of(source) is some(head) {
      source >= from and line <= document.structure.last_line(head)
    } else {
      source < scope.first_function_of(document)
    }
}

proof fn same_sections(
  was: Document,
  now: Document,
  typing: Typing,
  from: Int,
  to: Int,
  line: Int,
) {
  require typing.turns(was, now) and typing.is_elsewhere(was, from, to, line)

  spec first = scope.first_function_of(was)
  spec shift = typing.moved(from) - from
  claim scope.first_function_of(now) == first
  claim is_in_function(now, from + shift, to + shift, line + shift)
  claim every at in 0..first { was.structure.places[at] == now.structure.places[at] }
  claim every at in from..to {
    was.structure.places[at] == now.structure.places[at + shift]
      and structure.is_within(was.structure.places[at], at - from, to - from)
  }

  can_be_undone(was, now, typing)
  prove every at in from + shift..to + shift { now.lines[at].text == was.lines[at - shift].text }
  prove every at in from + shift + 1..to + shift { now.role(at) is not :function }
  same_section(was, now, from, from + shift, to - from)
  if first > 0 { same_section(was, now, 0, 0, first) }
}

proof fn same_known(
  was: Document,
  now: Document,
  typing: Typing,
  from: Int,
  to: Int,
  line: Int,
  source: Int,
) {
  require typing.turns(was, now) and typing.is_elsewhere(was, from, to, line)
  claim if typing.removes(source) {
    not scope.is_known(was, source, line)
  } else {
    scope.is_known(was, source, line)
      == scope.is_known(now, typing.moved(source), typing.moved(line))
  }

  same_sections(was, now, typing, from, to, line)
  shift = typing.moved(from) - from
  if 0 <= source < line {
    // In each document, only the function itself and the lines above the first one matter.
    known_in_function(was, from, to, line, source)
    if not typing.removes(source) {
      known_in_function(now, from + shift, to + shift, line + shift, typing.moved(source))
    }
  }
}

proof fn no_new_variable(
  was: Document,
  now: Document,
  typing: Typing,
  from: Int,
  to: Int,
  line: Int,
  after: Int,
  name: Str,
) {
  require typing.turns(was, now) and typing.is_elsewhere(was, from, to, line)
  require not typing.removes(after) and not has_variable(was, after + 1, line, line, name)

  spec moved = typing.moved(line)
  claim not has_variable(now, typing.moved(after) + 1, moved, moved, name)

  same_sections(was, now, typing, from, to, line)
  shift = typing.moved(from) - from
  prove every source in typing.moved(after) + 1..moved {
    not scope.is_known(now, source, moved) or variable_on(now, source, name) is none
  } by {
    if source < typing.start {
      same_known(was, now, typing, from, to, line, source)
    } else if source < typing.start + typing.added {
      known_in_function(now, from + shift, to + shift, moved, source)
    } else {
      same_known(was, now, typing, from, to, line, source - typing.added + typing.removed)
    }
  }
}

proof fn same_last_function(
  was: Document,
  now: Document,
  typing: Typing,
  definition: Occurrence,
  moved: Occurrence,
) {
  require typing.turns(was, now) and typing.moves(definition, moved)
  require is_last_function(was, definition)
  claim not typing.removes(definition.line) and is_last_function(now, moved)

  can_be_undone(was, now, typing)
}
