// Finds the names that mean nothing, in one pass over a document.
import ./document { Document }
import ./mentions { Mention }
import ./names { Occurrence }
import ./scope { Reach }

// Returns the first undefined name on each line in `from..to` that has one.
pub fn in_lines(document: Document, from: Int, to: Int) -> List<Occurrence> {
  require 0 <= from <= to <= document.lines.size
  claim lists_undefined(result, document, from, to)

  everywhere = functions_and_builtins(document)
  first_function = scope.first_function_of(document)
  var variables = Variables {}, found = List<Occurrence>()
  for line in 0..to {
    invariant lists_undefined(found, document, from, line)
    invariant variables.are_before(document, line, from)
      and variables.stop_at_functions(document, line)

    if line >= from and first_on(document, line, everywhere, variables) is some(first) {
      found.push(first)
    }

    variables.add_line(document, line, first_function, from)
  }

  found
}

fn first_on(
  document: Document,
  line: Int,
  everywhere: Set<Str>,
  variables: Variables,
) -> Occurrence? {
  proved require 0 <= line < document.lines.size and variables.are_before(document, line, line)
  proved require every name: Str {
    everywhere.has(name) == names.is_function_or_builtin(document, name)
  }

  claim (result is not none) == has_undefined(document, line)
  claim if result is some(found) { found.line == line and is_first_undefined(document, found) }

  uses = mentions.uses_on(document.lines[line].text)
  names.occurrence(line, try uses.first_where(use => {
    not everywhere.has(use.name) and not variables.know(document, line, use.name)
  }))
}

pub spec fn lists_undefined(found: [Occurrence], document: Document, from: Int, to: Int) -> Bool {
  (every at in 1..found.size { found[at - 1].line < found[at].line })
    and (every one in found { from <= one.line < to and is_first_undefined(document, one) })
    and every line in from..to {
      if has_undefined(document, line) { found.any(one => one.line == line) }
    }
}

pub spec fn has_undefined(document: Document, line: Int) -> Bool {
  0 <= line < document.lines.size and any use in mentions.uses_on(document.lines[line].text) {
    names.is_undefined(document, line, use.name)
  }
}

pub spec fn is_first_undefined(document: Document, found: Occurrence) -> Bool {
  if not (0 <= found.line < document.lines.size) { return false }
  uses = mentions.uses_on(document.lines[found.line].text)
  any at, use in uses {
    found == names.occurrence(found.line, use)
      and names.is_undefined(document, found.line, use.name)
      and every earlier in 0..at {
        not names.is_undefined(document, found.line, uses[earlier].name)
      }
  }
}

fn functions_and_builtins(document: Document) -> Set<Str> {
  claim every name: Str {
    result.has(name) == names.is_function_or_builtin(document, name)
  }

  var all = Set<Str>()
  for builtin in document.builtins { all.add(builtin) }
  for line in 0..document.lines.size {
    if names.function_on(document, line) is some(function) { all.add(function.name) }
  }

  all
}

// The reach of the variables so far. No block runs past a `fn` line, so those in blocks are dropped
// there. Otherwise nearly a million parameters could be kept.
type Variables { at_top: Map<Str, Reach> = Map(), in_blocks: Map<Str, Reach> = Map() }

// They are the variables above `line`, as far as any line from `from` on can tell.
spec fn Variables.are_before(self, document: Document, line: Int, from: Int) -> Bool {
  every later in max(max(from, line), 0)..document.lines.size {
    every name: Str {
      @know(document, later, name) == names.has_variable(document, 0, line, later, name)
    }
  }
}

spec fn Variables.stop_at_functions(self, document: Document, line: Int) -> Bool {
  every _, reach in @in_blocks { reach.stops_at_functions(document, line) }
}

// Adds the next line's variables, unless no line from `from` on knows them.
fn Variables.add_line(edit self, document: Document, line: Int, first_function: Int, from: Int) {
  from document

  proved require 0 <= line < document.lines.size
  proved require first_function == scope.first_function_of(document)
  proved require @are_before(document, line, from) and @stop_at_functions(document, line)
  claim @are_before(document, line + 1, from) and @stop_at_functions(document, line + 1)

  if document.role(line) is :function { @in_blocks = Map() }
  reach = scope.reach_of(document, line, first_function)
  if reach.outside < max(from, line + 1) { return }
  variables = mentions.variables_on(document.lines[line].text)
  if document.block_of(line) is none {
    extend(edit @at_top, variables, reach)
  } else {
    extend(edit @in_blocks, variables, reach)
  }
}

fn extend(edit reaches: Map<Str, Reach>, variables: [Mention], reach: Reach) {
  from variables

  claim every name: Str {
    reaches.get(name)
      == if variables.any(one => one.name == name) {
        ((old reaches).get(name) else Reach {}).joined(reach)
      } else {
        (old reaches).get(name)
      }
  }

  for one in variables {
    edit known = reaches.get_or_insert(one.name, Reach {})
    known = known.joined(reach)
  }
}

fn Variables.know(self, document: Document, line: Int, name: Str) -> Bool {
  (@in_blocks.get(name) is some(inner) and inner.covers(document, line))
    or (@at_top.get(name) is some(outer) and outer.covers(document, line))
}
