// Moves through a document by its structure.
import json { Json }
import ./document { Document }
import ./undefined

pub type Move =
  | parent
  | first_child
  | next
  | previous
  | next_function
  | previous_function
  | next_mistake
  | previous_mistake
  | next_undefined
  | previous_undefined

pub Move is Json

pub fn Move.is_about_name(self) -> Bool { self is :next_undefined | :previous_undefined }

// Returns the line that a move leads to, or none if there's nothing that way. No move wraps around,
// since a listener wouldn't notice that it had.
pub fn destination(document: Document, line: Int, move: Move) -> Int? {
  // Going from function to function passes over none, whatever is between them.
  claim if move is :next_function {
    has_no_function(document, line + 1, result else document.lines.size)
  }

  claim if move is :previous_function { has_no_function(document, (result else -1) + 1, line) }
  claim if move is :next_function and result is some(there) {
    there > line and document.role(there) is :function
  }

  claim if move is :previous_function and result is some(there) {
    there < line and document.role(there) is :function
  }

  // Nor does going to an undefined name pass over one.
  claim if move is :next_undefined {
    has_no_undefined(document, line + 1, result else document.lines.size)
  }

  claim if move is :previous_undefined { has_no_undefined(document, (result else -1) + 1, line) }
  claim if move.is_about_name() and result is some(there) {
    undefined.has_undefined(document, there)
      and if move is :next_undefined { there > line } else { there < line }
  }

  match move {
    :parent => document.structure.parent(line)
    :first_child => document.structure.children(try document.structure.part_at(line)).first()
    :next | :previous => {
      // On a block's `end`, the neighbors are those of the block.
      here = if document.role(line) is :end { try document.structure.part_at(line) } else { line }
      siblings = document.structure.siblings(here)
      if move is :next {
        siblings.first_where(part => part > here)
      } else {
        siblings.last_where(part => part < here)
      }
    }
    :next_function => next_function(document, line)
    :previous_function => document.lines[..line].find_last_where(one => one.shape.role is :function)
    :next_mistake => {
      line + 1 + try document.structure.places[line + 1..].find_where(place => place.is_broken())
    }
    :previous_mistake =>
      document.structure.places[..line].find_last_where(place => place.is_broken())
    :next_undefined => undefined.in_lines(document, line + 1, document.lines.size).first()?.line
    :previous_undefined => undefined.in_lines(document, 0, line).last()?.line
  }
}

spec fn has_no_function(document: Document, from: Int, to: Int) -> Bool {
  every at, line in document.lines { not (from <= at < to and line.shape.role is :function) }
}

spec fn has_no_undefined(document: Document, from: Int, to: Int) -> Bool {
  every line in from..to { not undefined.has_undefined(document, line) }
}

fn next_function(document: Document, line: Int) -> Int? {
  line + 1 + try document.lines[line + 1..].find_where(one => one.shape.role is :function)
}
