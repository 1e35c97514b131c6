// Moves through a document by its structure.
import json { Json }
import ./document { Document }

pub type Move =
  | parent
  | first_child
  | next
  | previous
  | next_function
  | previous_function
  | next_mistake
  | previous_mistake

pub Move is Json

// Returns the line that a move leads to, or none if there's nothing that way. No move wraps around,
// since a listener wouldn't notice that it had.
pub fn destination(document: Document, line: Int, move: Move) -> Int? {
  // On a block's `end`, the neighbors are those of the block.
  here = if document.role(line) is :end { try document.structure.part_at(line) } else { line }
  match move {
    :parent => document.structure.parent(line)
    :first_child => document.structure.children(try document.structure.part_at(line)).first()
    :next => document.structure.siblings(here).first_where(part => part > here)
    :previous => document.structure.siblings(here).last_where(part => part < here)
    :next_function => next_function(document, line)
    :previous_function => document.lines[..line].find_last_where(one => one.shape.role is :function)
    :next_mistake => {
      line + 1 + try document.structure.places[line + 1..].find_where(place => place.is_broken())
    }
    :previous_mistake =>
      document.structure.places[..line].find_last_where(place => place.is_broken())
  }
}

fn next_function(document: Document, line: Int) -> Int? {
  line + 1 + try document.lines[line + 1..].find_where(one => one.shape.role is :function)
}
