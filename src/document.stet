// The text of one open document, and its structure.
part proofs/document

import ./pairing { continues, has_every_id, keeps_ids, keeps_rewritten_ids, nonblank_content_of }
import ./refusal { Refusal }
import ./source {
  Change, Extent, Line, Replacement, Span, changed_text, fits, has_distinct_ids, has_range,
  offset_in_line, text_of,
}
import ./structure { Structure }
import ./syntax { Role, Shape }

pub type Document {
  pub readonly key: Int,  // tells this document from all others, in a handle
  pub readonly version: Int = 1,
  pub readonly lines: List<Line>,
  pub readonly structure: Structure,
  pub readonly builtins: List<Text>,   // names that need no defining line
  pub readonly reordered_at: Int = 0,  // the latest version in which parts changed their order
  byte_count: Int,
  next_id: Int,
  former_parts: Set<Int> = Set(),  // ids of `end` lines that were parts in an earlier version
}
  // The lines are what lies between the text's line feeds, and its size is counted right.
  claim every line in @lines { not line.text.has('\n') }
  claim @byte_count + 1 == text_of(@lines).size

  // What is described is always the present text.
  claim every line in @lines { line.shape == syntax.shape_of(line.text) }
  claim @structure == structure_of(@lines)

  // A handle can't mean two lines, or one that's yet to be written.
  claim has_distinct_ids(@lines)
  claim every line in @lines { line.id < @next_id }

// Fails if the document would be larger than `room`.
pub fn Document.new(key: Int, text: Str, room: Extent, builtins: [Text] = []) -> Document
    fails Refusal {
  claim if succeeds { text_of(result.lines) == text.bytes + ['\n'] }
  claim if succeeds { result.key == key and result.version == 1 }
  claim if fits(text.bytes + ['\n'], room) { succeeds }

  lines = source.split(text, room)
  Document {
    key,
    structure: structure_of(lines),
    builtins,
    next_id: lines.size,
    lines,
    byte_count: text.size,
  }
}

// Fails if a position doesn't exist, or the result would be larger than `room`.
pub fn Document.changed(self, change: Change, room: Extent) -> Document fails Refusal {
  // An accepted change gives exactly the editor's text, and a fair one is accepted.
  claim if succeeds { text_of(result.lines) == changed_text(@lines, change) }
  claim if succeeds { result.key == @key and result.version == @version + 1 }
  claim (fails :out_of_range) == not has_range(@lines, change)
  claim if has_range(@lines, change) and fits(changed_text(@lines, change), room) { succeeds }

  // The lines above and below the change keep their text and their handles.
  claim if succeeds {
    every at in 0..change.from.line - 1 { result.lines[at] == @lines[at] }
  }

  claim if succeeds {
    every at in change.to.line..@lines.size {
      result.lines[at + result.lines.size - @lines.size] == @lines[at]
    }
  }

  // So does a line that it touches, if its content is only moved, or its code edited in part.
  claim if succeeds {
    keeps_ids(
      @lines[change.from.line - 1..change.to.line],
      result.lines[change.from.line - 1..change.to.line + result.lines.size - @lines.size],
      offset_in_line(@lines, change.from),
      offset_in_line(@lines, change.to),
    )
  }

  // And so does one that it writes again straight after the same line.
  claim if succeeds {
    keeps_rewritten_ids(
      @lines[change.from.line - 1..change.to.line],
      result.lines[change.from.line - 1..change.to.line + result.lines.size - @lines.size],
    )
  }

  // A change of indentation and blank lines alone loses no handle.
  claim if succeeds and nonblank_content_of(result.lines) == nonblank_content_of(@lines) {
    has_every_id(result.lines, @lines)
  }

  // No handle leads to other code, and none that was gone comes back.
  claim if succeeds { result.next_id >= @next_id }
  claim if succeeds {
    every line in result.lines {
      line.id >= @next_id or any at in 0..@lines.size { continues(@lines, at, change, line) }
    }
  }

  // It's recorded just when the parts that keep their handles change their order.
  claim if succeeds {
    result.reordered_at
      == if @keeps_order_in(result.lines) { @reordered_at } else { result.version }
  }

  Replacement { span, made, byte_count } =
    source.replacement(@lines, @byte_count, change, room, @next_id)
  var lines = made
  spec fresh = lines
  new_structure = structure_between(span.above(@lines), lines, span.below(@lines))
  pairing.pass_on_ids(@lines, @structure, span, edit lines, new_structure)
  proof pairing.ids_continue(@lines, change, span, fresh, lines, @next_id)
  is_in_order = @keeps_order(span, lines)
  proof only_touched_lines_move(self, span, lines)

  Document {
    key: @key,
    version: @version + 1,
    structure: new_structure,
    builtins: @builtins,
    reordered_at: if is_in_order { @reordered_at } else { @version + 1 },
    byte_count,
    next_id: @next_id + lines.size,
    lines: source.spliced(@lines, span, lines),
    former_parts: @ends_with_handles(),
  }
}

// A bare `end` isn't a part, but it has a handle if it once was.
fn Document.has_handle(self, line: Int) -> Bool {
  @structure.places[line].is_part or (@role(line) is :end and @former_parts.has(@lines[line].id))
}

fn Document.ends_with_handles(self) -> Set<Int> {
  var ids = Set<Int>()
  for at, line in @lines {
    if line.shape.role is :end and @has_handle(at) { ids.add(line.id) }
  }

  ids
}

// The lines that have handles are in the same order among the `later` ones, if they're there.
spec fn Document.keeps_order_in(self, later: [Line]) -> Bool {
  @is_order_kept(0, @lines.size, later)
}

spec fn Document.is_order_kept(self, from: Int, to: Int, later: [Line]) -> Bool {
  every b in max(from, 0)..min(to, @lines.size) {
    every a in max(from, 0)..b {
      every new_a in 0..later.size {
        every new_b in 0..new_a {
          not (@has_handle(a)
            and @has_handle(b)
            and later[new_a].id == @lines[a].id
            and later[new_b].id == @lines[b].id)
        }
      }
    }
  }
}

// Returns whether the touched lines that have handles keep their order among the `made` ones.
fn Document.keeps_order(self, span: Span, made: [Line]) -> Bool {
  proved require span.first <= span.last < @lines.size and has_distinct_ids(made)
  claim result == @is_order_kept(span.first, span.last + 1, made)

  var indexes = Map<Int, Size>()
  indexes.reserve(made.size)
  for at, line in made {
    invariant every id, index in indexes { index < at and made[index].id == id }
    invariant every earlier in 0..at { indexes.get(made[earlier].id) == earlier }

    indexes[line.id] = at
  }

  var previous = -1
  spec var previous_line = -1
  for line in span.first..span.last + 1 {
    invariant @is_order_kept(span.first, line, made)
    invariant every earlier in span.first..line {
      if @has_handle(earlier) and indexes.get(@lines[earlier].id) is some(at) { at <= previous }
    }

    invariant previous < 0
      or (span.first <= previous_line < line
        and @has_handle(previous_line)
        and indexes.get(@lines[previous_line].id) == previous)

    if @has_handle(line) and indexes.get(@lines[line].id) is some(at) {
      if at < previous { return false }
      previous = at
      spec previous_line = line
    }
  }

  true
}

fn structure_of(lines: [Line]) -> Structure { structure.parse(lines.map(line => line.shape)) }

fn structure_between(above: [Line], lines: [Line], below: [Line]) -> Structure {
  claim result == structure.parse((above + lines + below).map(line => line.shape))

  var shapes = List<Shape>()
  shapes.reserve(above.size + lines.size + below.size)
  for line in above { shapes.push(line.shape) }
  for line in lines { shapes.push(line.shape) }
  for line in below { shapes.push(line.shape) }
  structure.parse(shapes)
}

pub fn Document.extent(self) -> Extent { Extent { bytes: @byte_count, lines: @lines.size } }

pub fn Document.role(self, line: Int) -> Role { @lines[line].shape.role }

// Returns the block that the line opens or is in.
pub fn Document.block_of(self, line: Int) -> Int? {
  if @role(line).opens_block() { line } else { @structure.parent(line) }
}

// Returns the function that the line begins or is in, however deeply.
pub fn Document.function_of(self, line: Int) -> Int? {
  top = line - @structure.places[line].lines_to_top
  if @role(top) is :function { top } else { none }
}

// Returns the index of the line with this id, or none if it's gone.
pub fn Document.find(self, id: Int) -> Int? {
  claim every at, line in @lines { (result == at) == (line.id == id) }
  claim if result is some(at) { 0 <= at < @lines.size }

  @lines.find_where(line => line.id == id)
}
