// What each name in a document means. Nothing is kept between questions, so edits pay nothing for
// it, and each question reads a line at most a few times, however the code nests.
part proofs/names

import ./document { Document }
import ./mentions { Kind, Mention }
import ./refusal { Refusal }

// A name where it stands in a document.
pub data Occurrence { line: Int, name: Text, column: Int, kind: Kind }

pub fn occurrence(line: Int, mention: Mention) -> Occurrence {
  Occurrence { line, name: mention.name, column: mention.column, kind: mention.kind }
}

pub fn mentions_on(document: Document, line: Int) -> List<Mention> {
  mentions.on_line(document.lines[line].text)
}

pub type Meaning = defined(Occurrence) | built_in(Text) | undefined(Text)

// Follows the name that a column is in, or just after.
pub fn meaning_at(document: Document, line: Int, column: Int) -> Meaning fails Refusal {
  if not (1 <= column <= document.lines[line].text.char_count() + 1) { fail :out_of_range }
  all = mentions_on(document, line)
  meaning_of(document, line, all.first_where(one => one.is_at(column)) else fail :nothing_there)
}

// Follows a name's first occurrence on the line, or else a use of it there.
pub fn meaning_by_name(document: Document, line: Int, name: Str) -> Meaning {
  match mentions_on(document, line).first_where(one => one.name == name) {
    some(mention) => meaning_of(document, line, mention)
    none => meaning_of_use(document, line, name)
  }
}

fn meaning_of(document: Document, line: Int, mention: Mention) -> Meaning {
  if mention.kind is not :use { return :defined(occurrence(line, mention)) }
  meaning_of_use(document, line, mention.name)
}

fn meaning_of_use(document: Document, line: Int, name: Str) -> Meaning {
  claim (result is :undefined(_)) == is_undefined(document, line, name)

  if definition_of(document, line, name) is some(definition) { return :defined(definition) }
  if document.builtins.any(builtin => builtin == name) { :built_in(name) } else { :undefined(name) }
}

// Returns the line's names that have this spelling and kind, from the last to the first. There are
// several definitions only where a parameter is repeated.
pub fn namesakes(document: Document, line: Int, name: Str, kind: Kind) -> List<Occurrence> {
  alike = mentions_on(document, line).filter(one => one.name == name and one.kind == kind)
  alike.reversed().map(one => occurrence(line, one))
}

// Returns the definition that a use of the name on this line would mean.
pub fn definition_of(document: Document, line: Int, name: Str) -> Occurrence? {
  require 0 <= line < document.lines.size
  claim every definition: Occurrence {
    (result == definition) == (definition.name == name and is_meant(document, line, definition))
  }

  latest_variable(document, line, name) else last_function(document, name)
}

// A use means the latest variable known there, or else the last function of that name.
pub spec fn is_meant(document: Document, line: Int, definition: Occurrence) -> Bool {
  name = definition.name
  if definition.kind is :function {
    not has_variable(document, 0, line, line, name) and last_function(document, name) == definition
  } else {
    is_known(document, definition.line, line)
      and variable_on(document, definition.line, name) == definition
      and not has_variable(document, definition.line + 1, line, line, name)
  }
}

// A variable that's defined on the line `source` is known on `line`.
spec fn is_known(document: Document, source: Int, line: Int) -> Bool {
  if not (0 <= source < line < document.lines.size) { return false }
  if document.role(source).opens_block() { return line <= document.structure.last_line(source) }
  if document.structure.parent(source) is some(block) {
    return line <= document.structure.last_line(block)
  }

  document.function_of(line) is none
    or every earlier in 0..source { document.role(earlier) is not :function }
}

// One of the lines in `from..to` defines a variable of that name, which is known on `line`.
spec fn has_variable(document: Document, from: Int, to: Int, line: Int, name: Str) -> Bool {
  any source in from..to {
    is_known(document, source, line) and variable_on(document, source, name) is not none
  }
}

// Here and below, a parameter counts as a variable.
fn latest_variable(document: Document, line: Int, name: Str) -> Occurrence? {
  require 0 <= line < document.lines.size
  claim if result is some(found) {
    is_known(document, found.line, line)
      and variable_on(document, found.line, name) == found
      and not has_variable(document, found.line + 1, line, line, name)
  } else {
    not has_variable(document, 0, line, line, name)
  }

  first_function = first_function_of(document)
  for earlier in reverse 0..line {
    invariant not has_variable(document, earlier, line, line, name)

    proof reach_is_scope(document, earlier, line)
    if reach_of(document, earlier, first_function).covers(document, line)
        and variable_on(document, earlier, name) is some(found) {
      return found
    }
  }

  none
}

// Returns the last variable of that name that the line defines.
fn variable_on(document: Document, line: Int, name: Str) -> Occurrence? {
  claim if result is some(found) {
    found.line == line and found.name == name and found.kind is :variable | :parameter
  }

  variables = mentions.variables_on(document.lines[line].text)
  occurrence(line, try variables.last_where(one => one.name == name))
}

fn last_function(document: Document, name: Str) -> Occurrence? {
  claim if result is some(found) {
    0 <= found.line < document.lines.size
      and function_on(document, found.line) is some(mention)
      and found == occurrence(found.line, mention)
      and found.name == name
      and found.kind is :function
  }

  claim every later in (result?.line else -1) + 1..document.lines.size {
    function_on(document, later)?.name != name
  }

  for line in reverse 0..document.lines.size {
    if function_on(document, line) is some(found) and found.name == name {
      return occurrence(line, found)
    }
  }

  none
}

fn function_on(document: Document, line: Int) -> Mention? {
  if document.role(line) is not :function { return none }
  mentions.function_on(document.lines[line].text)
}

// A line that uses a name, and where it first does.
pub data Use { line: Int, column: Int }

// Returns the lines with a use that means this definition, in order.
pub fn uses_of(document: Document, definition: Occurrence) -> List<Use> {
  require 0 <= definition.line < document.lines.size

  // None is missed, and none belongs to another definition.
  claim lists_uses(result, document, definition, document.lines.size)

  name = definition.name
  is_function = definition.kind is :function
  last = if is_function {
    last_function(document, name)
  } else {
    variable_on(document, definition.line, name)
  }

  if last != definition { return [] }

  // `hidden` is the reach of the variables so far that take this one's place.
  first_function = first_function_of(document)
  known = reach_of(document, definition.line, first_function)
  start = if is_function { 0 } else { definition.line + 1 }
  var hidden = Reach {}, uses = List<Use>()
  for line in start..document.lines.size {
    invariant lists_uses(uses, document, definition, line)
    invariant every later in line..document.lines.size {
      hidden.covers(document, later) == has_variable(document, start, line, later, name)
    }

    proof reach_is_scope(document, definition.line, line)
    prove every later in line + 1..document.lines.size {
      reach_of(document, line, first_function).covers(document, later)
        == is_known(document, line, later)
    } by {
      reach_is_scope(document, line, later)
    }

    if (is_function or known.covers(document, line))
        and not hidden.covers(document, line)
        and first_use(document, line, name) is some(column) {
      uses.push(Use { line, column })
    }

    if variable_on(document, line, name) is not none {
      hidden = hidden.joined(reach_of(document, line, first_function))
    }
  }

  uses
}

// These are the lines before `end` with a use that leads to the definition, each once and in order.
pub spec fn lists_uses(uses: [Use], document: Document, definition: Occurrence, end: Int) -> Bool {
  (every at in 1..uses.size { uses[at - 1].line < uses[at].line })
    and (every use in uses {
      use.line < end
        and leads_to(document, use.line, definition)
        and first_use(document, use.line, definition.name) == use.column
    })
    and every line in 0..end {
      if leads_to(document, line, definition) { uses.any(use => use.line == line) }
    }
}

spec fn leads_to(document: Document, line: Int, definition: Occurrence) -> Bool {
  0 <= line < document.lines.size
    and first_use(document, line, definition.name) is not none
    and is_meant(document, line, definition)
}

// Returns the column where the line first uses the name.
fn first_use(document: Document, line: Int, name: Str) -> Int? {
  mentions.uses_on(document.lines[line].text).first_where(one => one.name == name)?.column
}

// Returns the first undefined name on each line in `from..to` that has one.
pub fn undefined_in(document: Document, from: Int, to: Int) -> List<Occurrence> {
  require 0 <= from <= to <= document.lines.size
  claim lists_undefined(result, document, from, to)

  everywhere = functions_and_builtins(document)
  first_function = first_function_of(document)
  var variables = Variables {}, found = List<Occurrence>()
  for line in 0..to {
    invariant lists_undefined(found, document, from, line)
    invariant variables.are_before(document, line, from)
      and variables.stop_at_functions(document, line)

    if line >= from and undefined_on(document, line, everywhere, variables) is some(first) {
      found.push(first)
    }

    variables.add_line(document, line, reach_of(document, line, first_function), from)
  }

  found
}

fn undefined_on(
  document: Document,
  line: Int,
  everywhere: Set<Str>,
  variables: Variables,
) -> Occurrence? {
  proved require 0 <= line < document.lines.size and variables.are_before(document, line, line)
  proved require every name: Str {
    everywhere.has(name) == is_function_or_builtin(document, name)
  }

  claim (result is not none) == has_undefined(document, line)
  claim if result is some(found) { found.line == line and is_first_undefined(document, found) }

  uses = mentions.uses_on(document.lines[line].text)
  occurrence(line, try uses.first_where(use => {
    not everywhere.has(use.name) and not variables.know(document, line, use.name)
  }))
}

pub spec fn lists_undefined(found: [Occurrence], document: Document, from: Int, to: Int) -> Bool {
  (every at in 1..found.size { found[at - 1].line < found[at].line })
    and (every one in found { from <= one.line < to and is_first_undefined(document, one) })
    and every line in from..to {
      if has_undefined(document, line) { found.any(one => one.line == line) }
    }
}

pub spec fn has_undefined(document: Document, line: Int) -> Bool {
  0 <= line < document.lines.size and any use in mentions.uses_on(document.lines[line].text) {
    is_undefined(document, line, use.name)
  }
}

pub spec fn is_first_undefined(document: Document, found: Occurrence) -> Bool {
  if not (0 <= found.line < document.lines.size) { return false }
  uses = mentions.uses_on(document.lines[found.line].text)
  any at, use in uses {
    found == occurrence(found.line, use)
      and is_undefined(document, found.line, use.name)
      and every earlier in 0..at { not is_undefined(document, found.line, uses[earlier].name) }
  }
}

spec fn is_undefined(document: Document, line: Int, name: Str) -> Bool {
  not has_variable(document, 0, line, line, name) and not is_function_or_builtin(document, name)
}

spec fn is_function_or_builtin(document: Document, name: Str) -> Bool {
  document.builtins.any(builtin => builtin == name)
    or any line in 0..document.lines.size { function_on(document, line)?.name == name }
}

fn functions_and_builtins(document: Document) -> Set<Str> {
  claim every name: Str { result.has(name) == is_function_or_builtin(document, name) }

  var all = Set<Str>()
  for builtin in document.builtins { all.add(builtin) }
  for line in 0..document.lines.size {
    if function_on(document, line) is some(function) { all.add(function.name) }
  }

  all
}

// The reach of the variables so far. No block runs past a `fn` line, so those in blocks are dropped
// there. Otherwise nearly a million parameters could be kept.
type Variables { at_top: Map<Str, Reach> = Map(), in_blocks: Map<Str, Reach> = Map() }

// They are the variables above `line`, as far as any line from `from` on can tell.
spec fn Variables.are_before(self, document: Document, line: Int, from: Int) -> Bool {
  every later in max(max(from, line), 0)..document.lines.size {
    every name: Str {
      @know(document, later, name) == has_variable(document, 0, line, later, name)
    }
  }
}

spec fn Variables.stop_at_functions(self, document: Document, line: Int) -> Bool {
  every _, reach in @in_blocks { reach.stops_at_functions(document, line) }
}

spec fn Reach.stops_at_functions(self, document: Document, line: Int) -> Bool {
  every later in max(line, 0)..document.lines.size {
    if document.role(later) is :function { @in_functions < later and @outside < later }
  }
}

// Adds the next line's variables, unless no line from `from` on knows them.
fn Variables.add_line(edit self, document: Document, line: Int, reach: Reach, from: Int) {
  from document

  proved require 0 <= line < document.lines.size
  proved require reach == reach_of(document, line, first_function_of(document))
  proved require @are_before(document, line, from) and @stop_at_functions(document, line)
  claim @are_before(document, line + 1, from) and @stop_at_functions(document, line + 1)

  prove every later in line + 1..document.lines.size {
    reach.covers(document, later) == is_known(document, line, later)
  } by {
    reach_is_scope(document, line, later)
  }

  if document.role(line) is :function { @in_blocks = Map() }
  if reach.outside < max(from, line + 1) { return }
  variables = mentions.variables_on(document.lines[line].text)
  if block_of(document, line) is none {
    extend(edit @at_top, variables, reach)
  } else {
    proof block_stops_at_functions(document, line)
    extend(edit @in_blocks, variables, reach)
  }
}

fn extend(edit reaches: Map<Str, Reach>, variables: [Mention], reach: Reach) {
  from variables

  claim every name: Str {
    reaches.get(name)
      == if variables.any(one => one.name == name) {
        ((old reaches).get(name) else Reach {}).joined(reach)
      } else {
        (old reaches).get(name)
      }
  }

  for one in variables {
    edit known = reaches.get_or_insert(one.name, Reach {})
    known = known.joined(reach)
  }
}

fn Variables.know(self, document: Document, line: Int, name: Str) -> Bool {
  (@in_blocks.get(name) is some(inner) and inner.covers(document, line))
    or (@at_top.get(name) is some(outer) and outer.covers(document, line))
}

// A variable is known from the line after its own. These are the last lines that know it, among
// those in functions and among those outside any.
data Reach { in_functions: Int = -1, outside: Int = -1 }

fn Reach.covers(self, document: Document, line: Int) -> Bool {
  line <= if document.function_of(line) is none { @outside } else { @in_functions }
}

fn Reach.joined(self, other: Reach) -> Reach {
  Reach {
    in_functions: max(@in_functions, other.in_functions),
    outside: max(@outside, other.outside),
  }
}

// Returns the reach of any variable that the line defines.
fn reach_of(document: Document, line: Int, first_function: Int) -> Reach {
  if block_of(document, line) is some(head) {
    last = document.structure.last_line(head)
    return Reach { in_functions: last, outside: last }
  }

  end = document.lines.size - 1
  Reach { in_functions: if line < first_function { end } else { -1 }, outside: end }
}

// Returns the block that a line opens or is in.
fn block_of(document: Document, line: Int) -> Int? {
  if document.role(line).opens_block() { line } else { document.structure.parent(line) }
}

// Returns the document's size if it has no function.
fn first_function_of(document: Document) -> Int {
  document.lines.find_where(line => line.shape.role is :function) else document.lines.size
}
