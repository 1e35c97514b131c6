// One open document. A change to it has three jobs, each with its own module: source edits the
// text, pairing passes handles on to the new lines, and order notices whether parts have changed
// places.
import ./order { Order }
import ./pairing { continues, has_every_id, keeps_ids, keeps_rewritten_ids, nonblank_content_of }
import ./refusal { Refusal }
import ./source {
  Change, Extent, Line, Span, changed_text, fits, has_distinct_ids, has_range, offset_in_line,
  text_of,
}
import ./structure { Structure }
import ./syntax { Role, Shape }

pub type Document {
  pub readonly key: Int,  // tells this document from all others, in a handle
  pub readonly version: Int = 1,
  pub readonly lines: List<Line>,
  pub readonly structure: Structure,
  pub readonly builtins: List<Text>,  // names that need no defining line
  pub readonly order: Order = Order(),
  byte_count: Int,
  next_id: Int,
}
  // The lines are what lies between the text's line feeds, and its size is counted right.
  claim every line in @lines { not line.text.has('\n') }
  claim @byte_count + 1 == text_of(@lines).size

  // What is described is always the present text.
  claim every line in @lines { line.shape == syntax.shape_of(line.text) }
  claim @structure == structure_of(@lines)

  // A handle can't mean two lines, or one that's yet to be written.
  claim has_distinct_ids(@lines)
  claim every line in @lines { line.id < @next_id }

// Fails if the document would be larger than `room`.
pub fn Document.new(key: Int, text: Str, room: Extent, builtins: [Text] = []) -> Document
    fails Refusal {
  claim if succeeds { text_of(result.lines) == text.bytes + ['\n'] }
  claim if succeeds { result.key == key and result.version == 1 }
  claim if fits(text.bytes + ['\n'], room) { succeeds }

  lines = source.split(text, room)
  Document {
    key,
    structure: structure_of(lines),
    builtins,
    next_id: lines.size,
    lines,
    byte_count: text.size,
  }
}

// Fails if a position doesn't exist, or the result would be larger than `room`.
pub fn Document.changed(self, change: Change, room: Extent) -> Document fails Refusal {
  // An accepted change gives exactly the editor's text, and a fair one is accepted.
  claim if succeeds { text_of(result.lines) == changed_text(@lines, change) }
  claim if succeeds { result.key == @key and result.version == @version + 1 }
  claim (fails :out_of_range) == not has_range(@lines, change)
  claim if has_range(@lines, change) and fits(changed_text(@lines, change), room) { succeeds }

  // The lines above and below the change keep their text and their handles.
  claim if succeeds {
    every at in 0..change.from.line - 1 { result.lines[at] == @lines[at] }
  }

  claim if succeeds {
    every at in change.to.line..@lines.size {
      result.lines[at + result.lines.size - @lines.size] == @lines[at]
    }
  }

  // So does a line that it touches, if its content is only moved, or its code edited in part.
  claim if succeeds {
    keeps_ids(
      @lines[change.from.line - 1..change.to.line],
      result.lines[change.from.line - 1..change.to.line + result.lines.size - @lines.size],
      offset_in_line(@lines, change.from),
      offset_in_line(@lines, change.to),
    )
  }

  // And so does one that it writes again straight after the same line.
  claim if succeeds {
    keeps_rewritten_ids(
      @lines[change.from.line - 1..change.to.line],
      result.lines[change.from.line - 1..change.to.line + result.lines.size - @lines.size],
    )
  }

  // A change of indentation and blank lines alone loses no handle.
  claim if succeeds and nonblank_content_of(result.lines) == nonblank_content_of(@lines) {
    has_every_id(result.lines, @lines)
  }

  // No handle leads to other code, and none that was gone comes back.
  claim if succeeds { result.next_id >= @next_id }
  claim if succeeds {
    every line in result.lines {
      line.id >= @next_id or any at in 0..@lines.size { continues(@lines, at, change, line) }
    }
  }

  // It's recorded just when the parts that keep their handles change their order.
  claim if succeeds {
    is_in_order = @order.is_kept(@lines, @structure, 0, @lines.size, result.lines)
    result.order.changed_at == if is_in_order { @order.changed_at } else { result.version }
  }

  var replacement = source.replacement(@lines, @byte_count, change, room, @next_id)
  span = replacement.span
  new_structure = structure_after(@lines, span, replacement.made)

  spec fresh = replacement.made
  pairing.pass_on_ids(@lines, @structure, span, edit replacement.made, new_structure)
  made = take replacement.made
  proof pairing.ids_continue(@lines, change, span, fresh, made, @next_id)
  proof order.only_touched_lines_move(@order, @lines, @structure, span, made, @next_id)

  Document {
    key: @key,
    version: @version + 1,
    structure: new_structure,
    builtins: @builtins,
    order: @order.after(@lines, @structure, span, made, @version + 1),
    byte_count: replacement.byte_count,
    next_id: @next_id + made.size,
    lines: source.spliced(@lines, span, made),
  }
}

fn structure_of(lines: [Line]) -> Structure { structure.parse(lines.map(line => line.shape)) }

// Returns the structure once the `made` lines replace those in the span.
fn structure_after(lines: [Line], span: Span, made: [Line]) -> Structure {
  claim result
    == structure.parse((span.above(lines) + made + span.below(lines)).map(line => line.shape))

  (above, below) = (span.above(lines), span.below(lines))
  var shapes = List<Shape>()
  shapes.reserve(above.size + made.size + below.size)
  for line in above { shapes.push(line.shape) }
  for line in made { shapes.push(line.shape) }
  for line in below { shapes.push(line.shape) }
  structure.parse(shapes)
}

pub fn Document.extent(self) -> Extent { Extent { bytes: @byte_count, lines: @lines.size } }

pub fn Document.role(self, line: Int) -> Role { @lines[line].shape.role }

// Returns the block that the line opens or is in.
pub fn Document.block_of(self, line: Int) -> Int? {
  if @role(line).opens_block() { line } else { @structure.parent(line) }
}

// Returns the function that the line begins or is in, however deeply.
pub fn Document.function_of(self, line: Int) -> Int? {
  top = line - @structure.places[line].lines_to_top
  if @role(top) is :function { top } else { none }
}

// Returns the index of the line with this id, or none if it's gone.
pub fn Document.find(self, id: Int) -> Int? {
  claim every at, line in @lines { (result == at) == (line.id == id) }
  claim if result is some(at) { 0 <= at < @lines.size }

  @lines.find_where(line => line.id == id)
}
