// Notices when a change puts a document's parts in another order. Only the lines that have handles
// count, and a line has one from the time that it's first a part.
part specs/order, proofs/order

import ./source { Line, Span, has_distinct_ids }
import ./structure { Structure }

// It's kept beside a document's lines and structure, which its methods are given.
pub type Order {
  pub readonly changed_at: Int = 0,  // the latest version in which parts changed places

  // The ids of the `end` lines that had handles in the version before. No other kind of line can
  // stop being a part and keep its id, as an `end` does when its comment is deleted.
  earlier_ends: Set<Int> = Set(),
}

pub fn Order.new() -> Order { Order {} }

// Returns the order for that `version`, in which the `made` lines replace those in the span.
pub fn Order.after(
  self,
  lines: [Line],
  structure: Structure,
  span: Span,
  made: [Line],
  version: Int,
) -> Order {
  proved require span.first <= span.last < lines.size and structure.places.size == lines.size
  proved require has_distinct_ids(made)
  claim result.changed_at
    == if @is_kept(lines, structure, span.first, span.last + 1, made) {
      @changed_at
    } else {
      version
    }

  Order {
    changed_at: if @survives(lines, structure, span, made) { @changed_at } else { version },
    earlier_ends: @ends_with_handles(lines, structure),
  }
}

fn Order.has_handle(self, lines: [Line], structure: Structure, at: Int) -> Bool {
  structure.places[at].is_part or (lines[at].shape.role is :end and @earlier_ends.has(lines[at].id))
}

fn Order.ends_with_handles(self, lines: [Line], structure: Structure) -> Set<Int> {
  var ids = Set<Int>()
  for at, line in lines {
    if line.shape.role is :end and @has_handle(lines, structure, at) { ids.add(line.id) }
  }

  ids
}

// Returns whether the touched lines that have handles keep their order among the `made` ones.
fn Order.survives(self, lines: [Line], structure: Structure, span: Span, made: [Line]) -> Bool {
  proved require span.first <= span.last < lines.size and structure.places.size == lines.size
  proved require has_distinct_ids(made)
  claim result == @is_kept(lines, structure, span.first, span.last + 1, made)

  var indexes = Map<Int, Size>()
  indexes.reserve(made.size)
  for at, line in made {
    invariant every id, index in indexes { index < at and made[index].id == id }
    invariant every earlier in 0..at { indexes.get(made[earlier].id) == earlier }

    indexes[line.id] = at
  }

  var previous = -1
  spec var previous_line = -1
  for line in span.first..span.last + 1 {
    invariant @is_kept(lines, structure, span.first, line, made)
    invariant every earlier in span.first..line {
      if @has_handle(lines, structure, earlier) and indexes.get(lines[earlier].id) is some(at) {
        at <= previous
      }
    }

    invariant previous < 0
      or (span.first <= previous_line < line
        and @has_handle(lines, structure, previous_line)
        and indexes.get(lines[previous_line].id) == previous)

    if @has_handle(lines, structure, line) and indexes.get(lines[line].id) is some(at) {
      if at < previous { return false }
      previous = at
      spec previous_line = line
    }
  }

  true
}
