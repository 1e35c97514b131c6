// Which lines know a variable. Here a parameter counts as one.
import ./document { Document }

// A variable that's defined on the line `source` is known on `line`.
pub spec fn is_known(document: Document, source: Int, line: Int) -> Bool {
  if not (0 <= source < line < document.lines.size) { return false }
  if document.role(source).opens_block() { return line <= document.structure.last_line(source) }
  if document.structure.parent(source) is some(block) {
    return line <= document.structure.last_line(block)
  }

  document.function_of(line) is none
    or every earlier in 0..source { document.role(earlier) is not :function }
}

// A variable is known from the line after its own. These are the last lines that know it, among
// those in functions and among those outside any.
pub data Reach { in_functions: Int = -1, outside: Int = -1 }

pub fn Reach.covers(self, document: Document, line: Int) -> Bool {
  line <= if document.function_of(line) is none { @outside } else { @in_functions }
}

pub fn Reach.joined(self, other: Reach) -> Reach {
  Reach {
    in_functions: max(@in_functions, other.in_functions),
    outside: max(@outside, other.outside),
  }
}

// It ends before each function that begins at `line` or later.
pub spec fn Reach.stops_at_functions(self, document: Document, line: Int) -> Bool {
  every later in max(line, 0)..document.lines.size {
    if document.role(later) is :function { @in_functions < later and @outside < later }
  }
}

// Returns the reach of any variable that the line defines.
pub fn reach_of(document: Document, line: Int, first_function: Int) -> Reach {
  proved require 0 <= line < document.lines.size and first_function == first_function_of(document)
  claim every later in line + 1..document.lines.size {
    result.covers(document, later) == is_known(document, line, later)
  }

  claim document.block_of(line) is none or result.stops_at_functions(document, line + 1)

  if document.block_of(line) is some(head) {
    last = document.structure.last_line(head)
    return Reach { in_functions: last, outside: last }
  }

  end = document.lines.size - 1
  Reach { in_functions: if line < first_function { end } else { -1 }, outside: end }
}

// Returns the document's size if it has no function.
pub fn first_function_of(document: Document) -> Int {
  document.lines.find_where(line => line.shape.role is :function) else document.lines.size
}
