// What each name in a document means. Nothing is kept between questions, so edits pay nothing for
// it, and each question reads a line at most a few times, however the code nests.
part proofs/names

import ./document { Document }
import ./mentions { Kind, Mention }
import ./refusal { Refusal }
import ./scope { Reach }
import ./structure

// A name where it stands in a document.
pub data Occurrence { line: Int, name: Text, column: Int, kind: Kind }

pub fn occurrence(line: Int, mention: Mention) -> Occurrence {
  Occurrence { line, name: mention.name, column: mention.column, kind: mention.kind }
}

pub fn mentions_on(document: Document, line: Int) -> List<Mention> {
  mentions.on_line(document.lines[line].text)
}

pub type Meaning = defined(Occurrence) | built_in(Text) | undefined(Text)

pub spec fn Meaning.is_in(self, document: Document) -> Bool {
  :defined(found) = self else return true
  0 <= found.line < document.lines.size and found.kind is not :use
}

// Follows the name that a column is in, or just after.
pub fn meaning_at(document: Document, line: Int, column: Int) -> Meaning fails Refusal {
  claim if succeeds { result.is_in(document) }

  if not (1 <= column <= document.lines[line].text.char_count() + 1) { fail :out_of_range }
  all = mentions_on(document, line)
  meaning_of(document, line, all.first_where(one => one.is_at(column)) else fail :nothing_there)
}

// Follows a name's first occurrence on the line, or else a use of it there.
pub fn meaning_by_name(document: Document, line: Int, name: Str) -> Meaning {
  claim result.is_in(document)

  match mentions_on(document, line).first_where(one => one.name == name) {
    some(mention) => meaning_of(document, line, mention)
    none => meaning_of_use(document, line, name)
  }
}

fn meaning_of(document: Document, line: Int, mention: Mention) -> Meaning {
  if mention.kind is not :use { return :defined(occurrence(line, mention)) }
  meaning_of_use(document, line, mention.name)
}

fn meaning_of_use(document: Document, line: Int, name: Str) -> Meaning {
  claim result.is_in(document)
  claim (result is :undefined(_)) == is_undefined(document, line, name)
  claim every definition: Occurrence {
    (result == :defined(definition))
      == (definition.name == name and is_meant(document, line, definition))
  }

  if definition_of(document, line, name) is some(definition) { return :defined(definition) }
  if document.builtins.any(builtin => builtin == name) { :built_in(name) } else { :undefined(name) }
}

// Returns the line's names that have this spelling and kind, from the last to the first. There are
// several definitions only where a parameter is repeated.
pub fn namesakes(document: Document, line: Int, name: Str, kind: Kind) -> List<Occurrence> {
  alike = mentions_on(document, line).filter(one => one.name == name and one.kind == kind)
  alike.reversed().map(one => occurrence(line, one))
}

// Returns the definition that a use of the name on this line would mean.
pub fn definition_of(document: Document, line: Int, name: Str) -> Occurrence? {
  require 0 <= line < document.lines.size
  claim every definition: Occurrence {
    (result == definition) == (definition.name == name and is_meant(document, line, definition))
  }

  latest_variable(document, line, name) else last_function(document, name)
}

// A use means the latest variable known there, or else the last function of that name.
pub spec fn is_meant(document: Document, line: Int, definition: Occurrence) -> Bool {
  name = definition.name
  if definition.kind is :function {
    not has_variable(document, 0, line, line, name) and is_last_function(document, definition)
  } else {
    scope.is_known(document, definition.line, line)
      and variable_on(document, definition.line, name) == definition
      and not has_variable(document, definition.line + 1, line, line, name)
  }
}

spec fn is_last_function(document: Document, definition: Occurrence) -> Bool {
  Occurrence { line, name, column, kind } = definition
  0 <= line < document.lines.size
    and document.role(line) is :function
    and mentions.function_on(document.lines[line].text) == Mention { name, column, kind }
    and every later in line + 1..document.lines.size {
      document.role(later) is not :function
        or mentions.function_on(document.lines[later].text)?.name != name
    }
}

// One of the lines in `from..to` defines a variable of that name, which is known on `line`.
pub spec fn has_variable(document: Document, from: Int, to: Int, line: Int, name: Str) -> Bool {
  any source in from..to {
    scope.is_known(document, source, line) and variable_on(document, source, name) is not none
  }
}

// Here and below, a parameter counts as a variable.
fn latest_variable(document: Document, line: Int, name: Str) -> Occurrence? {
  require 0 <= line < document.lines.size
  claim if result is some(found) {
    scope.is_known(document, found.line, line)
      and variable_on(document, found.line, name) == found
      and not has_variable(document, found.line + 1, line, line, name)
  } else {
    not has_variable(document, 0, line, line, name)
  }

  first_function = scope.first_function_of(document)
  for earlier in reverse 0..line {
    invariant not has_variable(document, earlier, line, line, name)

    if scope.reach_of(document, earlier, first_function).covers(document, line)
        and variable_on(document, earlier, name) is some(found) {
      return found
    }
  }

  none
}

// Returns the last variable of that name that the line defines.
fn variable_on(document: Document, line: Int, name: Str) -> Occurrence? {
  claim if result is some(found) {
    found.line == line and found.name == name and found.kind is :variable | :parameter
  }

  variables = mentions.variables_on(document.lines[line].text)
  occurrence(line, try variables.last_where(one => one.name == name))
}

fn last_function(document: Document, name: Str) -> Occurrence? {
  claim if result is some(found) {
    0 <= found.line < document.lines.size
      and function_on(document, found.line) is some(mention)
      and found == occurrence(found.line, mention)
      and found.name == name
      and found.kind is :function
  }

  claim every definition: Occurrence {
    (result == definition) == (definition.name == name and is_last_function(document, definition))
  }

  claim every later in (result?.line else -1) + 1..document.lines.size {
    function_on(document, later)?.name != name
  }

  for line in reverse 0..document.lines.size {
    if function_on(document, line) is some(found) and found.name == name {
      return occurrence(line, found)
    }
  }

  none
}

pub fn function_on(document: Document, line: Int) -> Mention? {
  if document.role(line) is not :function { return none }
  mentions.function_on(document.lines[line].text)
}

// A line that uses a name, and where it first does.
pub data Use { line: Int, column: Int }

// Returns the lines with a use that means this definition, in order.
pub fn uses_of(document: Document, definition: Occurrence) -> List<Use> {
  require 0 <= definition.line < document.lines.size

  // None is missed, and none belongs to another definition.
  claim lists_uses(result, document, definition, document.lines.size)

  name = definition.name
  is_function = definition.kind is :function
  last = if is_function {
    last_function(document, name)
  } else {
    variable_on(document, definition.line, name)
  }

  if last != definition { return [] }

  // `hidden` is the reach of the variables so far that take this one's place.
  first_function = scope.first_function_of(document)
  known = scope.reach_of(document, definition.line, first_function)
  start = if is_function { 0 } else { definition.line + 1 }
  var hidden = Reach {}, uses = List<Use>()
  for line in start..document.lines.size {
    invariant lists_uses(uses, document, definition, line)
    invariant every later in line..document.lines.size {
      hidden.covers(document, later) == has_variable(document, start, line, later, name)
    }

    if (is_function or known.covers(document, line))
        and not hidden.covers(document, line)
        and first_use(document, line, name) is some(column) {
      uses.push(Use { line, column })
    }

    if variable_on(document, line, name) is not none {
      hidden = hidden.joined(scope.reach_of(document, line, first_function))
    }
  }

  uses
}

// These are the lines before `end` with a use that leads to the definition, each once and in order.
pub spec fn lists_uses(uses: [Use], document: Document, definition: Occurrence, end: Int) -> Bool {
  (every at in 1..uses.size { uses[at - 1].line < uses[at].line })
    and (every use in uses {
      use.line < end
        and leads_to(document, use.line, definition)
        and first_use(document, use.line, definition.name) == use.column
    })
    and every line in 0..end {
      if leads_to(document, line, definition) { uses.any(use => use.line == line) }
    }
}

pub spec fn leads_to(document: Document, line: Int, definition: Occurrence) -> Bool {
  opaque

  claim if result { 0 <= line < document.lines.size }

  0 <= line < document.lines.size
    and first_use(document, line, definition.name) is not none
    and is_meant(document, line, definition)
}

// Returns the column where the line first uses the name.
fn first_use(document: Document, line: Int, name: Str) -> Int? {
  mentions.uses_on(document.lines[line].text).first_where(one => one.name == name)?.column
}

pub spec fn is_undefined(document: Document, line: Int, name: Str) -> Bool {
  not has_variable(document, 0, line, line, name) and not is_function_or_builtin(document, name)
}

pub spec fn is_function_or_builtin(document: Document, name: Str) -> Bool {
  document.builtins.any(builtin => builtin == name)
    or any line in 0..document.lines.size { function_on(document, line)?.name == name }
}

// Some lines from `start` on are replaced by others.
pub data Typing { start: Size, removed: Size, added: Size }

// Returns where a line that wasn't removed is afterward.
spec fn Typing.moved(self, line: Int) -> Int {
  if line < @start { line } else { line - @removed + @added }
}

spec fn Typing.undone(self) -> Typing { Typing { start: @start, removed: @added, added: @removed } }

spec fn Typing.removes(self, line: Int) -> Bool { @start <= line < @start + @removed }

// It turns one text into the other, and the `fn` lines stay as they are.
spec fn Typing.turns(self, was: Document, now: Document) -> Bool {
  @start + @removed <= was.lines.size
    and now.lines.size == @moved(was.lines.size)
    and (every line, old_line in was.lines {
      if @removes(line) {
        old_line.shape.role is not :function
      } else {
        now.lines[@moved(line)].text == old_line.text
      }
    })
    and every line in @start..@start + @added { now.role(line) is not :function }
}

spec fn is_section(document: Document, from: Int, to: Int) -> Bool {
  structure.is_section(document.lines.map(line => line.shape), from, to)
}

// The typing is below the first `fn`, and `line` is in a function that it doesn't touch, whose
// section is `from..to`.
spec fn Typing.is_elsewhere(self, was: Document, from: Int, to: Int, line: Int) -> Bool {
  scope.first_function_of(was) < @start
    and (to < @start or @start + @removed <= from)
    and is_in_function(was, from, to, line)
}

spec fn is_in_function(document: Document, from: Int, to: Int, line: Int) -> Bool {
  is_section(document, from, to)
    and from <= line < to
    and document.role(from) is :function
    and document.function_of(line) is not none
}

spec fn Typing.moves(self, definition: Occurrence, moved: Occurrence) -> Bool {
  moved.line == @moved(definition.line)
    and Occurrence { ..moved, line: definition.line } == definition
}

// Typing in one function changes no meaning in another. Since the same goes for undoing it, no name
// that had no definition gains one.
pub proof fn typing_stays_in_its_function(
  was: Document,
  now: Document,
  typing: Typing,
  from: Int,
  to: Int,
  line: Int,
  definition: Occurrence,
  moved: Occurrence,
) {
  require typing.turns(was, now) and typing.is_elsewhere(was, from, to, line)
  require is_meant(was, line, definition) and typing.moves(definition, moved)
  claim not typing.removes(definition.line) and is_meant(now, typing.moved(line), moved)

  if definition.kind is :function {
    same_last_function(was, now, typing, definition, moved)
    no_new_variable(was, now, typing, from, to, line, -1, definition.name)
  } else {
    same_known(was, now, typing, from, to, line, definition.line)
    no_new_variable(was, now, typing, from, to, line, definition.line, definition.name)
  }
}
