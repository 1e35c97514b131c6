// What each name in a document means. Nothing is kept between questions, so edits pay nothing for
// it, and each question reads a line at most a few times, however the code nests.
import ./document { Document }
import ./mentions { Kind, Mention }
import ./refusal { Refusal }

// A name where it stands in a document.
pub data Occurrence { line: Int, name: Text, column: Int, kind: Kind }

pub fn occurrence(line: Int, mention: Mention) -> Occurrence {
  Occurrence { line, name: mention.name, column: mention.column, kind: mention.kind }
}

pub fn mentions_on(document: Document, line: Int) -> List<Mention> {
  mentions.on_line(document.lines[line].text)
}

pub type Meaning = defined(Occurrence) | built_in(Text) | undefined(Text)

// Follows the name that a column is in, or just after.
pub fn meaning_at(document: Document, line: Int, column: Int) -> Meaning fails Refusal {
  if not (1 <= column <= document.lines[line].text.char_count() + 1) { fail :out_of_range }
  all = mentions_on(document, line)
  meaning_of(document, line, all.first_where(one => one.is_at(column)) else fail :nothing_there)
}

// Follows a name's first occurrence on the line, or else a use of it there.
pub fn meaning_by_name(document: Document, line: Int, name: Str) -> Meaning {
  match mentions_on(document, line).first_where(one => one.name == name) {
    some(mention) => meaning_of(document, line, mention)
    none => meaning_of_use(document, line, name)
  }
}

fn meaning_of(document: Document, line: Int, mention: Mention) -> Meaning {
  if mention.kind is not :use { return :defined(occurrence(line, mention)) }
  meaning_of_use(document, line, mention.name)
}

fn meaning_of_use(document: Document, line: Int, name: Str) -> Meaning {
  if definition_of(document, line, name) is some(definition) { return :defined(definition) }
  if document.builtins.any(builtin => builtin == name) { :built_in(name) } else { :undefined(name) }
}

// Returns the line's names that have this spelling and kind, from the last to the first. There are
// several definitions only where a parameter is repeated.
pub fn namesakes(document: Document, line: Int, name: Str, kind: Kind) -> List<Occurrence> {
  alike = mentions_on(document, line).filter(one => one.name == name and one.kind == kind)
  alike.reversed().map(one => occurrence(line, one))
}

// Returns the definition that a use of the name on this line would mean.
pub fn definition_of(document: Document, line: Int, name: Str) -> Occurrence? {
  latest_variable(document, line, name) else last_function(document, name)
}

// Here and below, a parameter counts as a variable.
fn latest_variable(document: Document, line: Int, name: Str) -> Occurrence? {
  first_function = first_function_of(document)
  for earlier in reverse 0..line {
    if reach_of(document, earlier, first_function).covers(document, line)
        and variable_on(document, earlier, name) is some(found) {
      return found
    }
  }

  none
}

// Returns the last variable of that name that the line defines.
fn variable_on(document: Document, line: Int, name: Str) -> Occurrence? {
  variables = mentions.variables_on(document.lines[line].text)
  occurrence(line, try variables.last_where(one => one.name == name))
}

fn last_function(document: Document, name: Str) -> Occurrence? {
  for line in reverse 0..document.lines.size {
    if function_on(document, line) is some(found) and found.name == name {
      return occurrence(line, found)
    }
  }

  none
}

fn function_on(document: Document, line: Int) -> Mention? {
  if document.role(line) is not :function { return none }
  mentions.function_on(document.lines[line].text)
}

// A line that uses a name, and where it first does.
pub data Use { line: Int, column: Int }

// Returns the lines with a use that means this definition, in order.
pub fn uses_of(document: Document, definition: Occurrence) -> List<Use> {
  name = definition.name
  is_function = definition.kind is :function
  if is_function and last_function(document, name) != definition { return [] }

  // `hidden` is the reach of the variables so far that take this one's place.
  first_function = first_function_of(document)
  known = reach_of(document, definition.line, first_function)
  start = if is_function { 0 } else { definition.line }
  var hidden = Reach {}, uses = List<Use>()
  for line in start..document.lines.size {
    if (is_function or (line > definition.line and known.covers(document, line)))
        and not hidden.covers(document, line)
        and first_use(document, line, name) is some(column) {
      uses.push(Use { line, column })
    }

    if variable_on(document, line, name) is some(other) and other != definition {
      hidden = hidden.joined(reach_of(document, line, first_function))
    }
  }

  uses
}

// Returns the column where the line first uses the name.
fn first_use(document: Document, line: Int, name: Str) -> Int? {
  mentions.uses_on(document.lines[line].text).first_where(one => one.name == name)?.column
}

// Returns the first undefined name on each line in `from..to` that has one.
pub fn undefined_in(document: Document, from: Int, to: Int) -> List<Occurrence> {
  everywhere = functions_and_builtins(document)
  first_function = first_function_of(document)
  var variables = Variables {}, found = List<Occurrence>()
  for line in 0..to {
    text = document.lines[line].text[..]
    if line >= from {
      uses = mentions.uses_on(text)
      undefined = uses.first_where(use => {
        not everywhere.has(use.name) and not variables.know(document, line, use.name)
      })

      if undefined is some(first) { found.push(occurrence(line, first)) }
    }

    if document.role(line) is :function { variables.in_blocks = Map() }
    reach = reach_of(document, line, first_function)
    if reach.outside >= max(from, line + 1) {
      for one in mentions.variables_on(text) { variables.add(document, line, one.name, reach) }
    }
  }

  found
}

fn functions_and_builtins(document: Document) -> Set<Str> {
  var all = Set<Str>()
  for builtin in document.builtins { all.add(builtin) }
  for line in 0..document.lines.size {
    if function_on(document, line) is some(function) { all.add(function.name) }
  }

  all
}

// The reach of the variables so far. No block runs past a `fn` line, so those in blocks are dropped
// there. Otherwise nearly a million parameters could be kept.
type Variables { at_top: Map<Str, Reach> = Map(), in_blocks: Map<Str, Reach> = Map() }

fn Variables.add(edit self, document: Document, line: Int, name: Str, reach: Reach) {
  from name

  edit reaches = if block_of(document, line) is none { @at_top } else { @in_blocks }
  edit known = reaches.get_or_insert(name, Reach {})
  known = known.joined(reach)
}

fn Variables.know(self, document: Document, line: Int, name: Str) -> Bool {
  (@in_blocks.get(name) is some(inner) and inner.covers(document, line))
    or (@at_top.get(name) is some(outer) and outer.covers(document, line))
}

// A variable is known from the line after its own. These are the last lines that know it, among
// those in functions and among those outside any.
data Reach { in_functions: Int = -1, outside: Int = -1 }

fn Reach.covers(self, document: Document, line: Int) -> Bool {
  line <= if document.function_of(line) is none { @outside } else { @in_functions }
}

fn Reach.joined(self, other: Reach) -> Reach {
  Reach {
    in_functions: max(@in_functions, other.in_functions),
    outside: max(@outside, other.outside),
  }
}

// Returns the reach of any variable that the line defines.
fn reach_of(document: Document, line: Int, first_function: Int) -> Reach {
  if block_of(document, line) is some(head) {
    last = document.structure.last_line(head)
    return Reach { in_functions: last, outside: last }
  }

  end = document.lines.size - 1
  Reach { in_functions: if line < first_function { end } else { -1 }, outside: end }
}

// Returns the block that a line opens or is in.
fn block_of(document: Document, line: Int) -> Int? {
  if document.role(line).opens_block() { line } else { document.structure.parent(line) }
}

// Returns the document's size if it has no function.
fn first_function_of(document: Document) -> Int {
  document.lines.find_where(line => line.shape.role is :function) else document.lines.size
}
