// The text of one open document, and its structure.
import ./refusal { Refusal }
import ./structure { Structure }
import ./syntax { Role, Shape }

const max_line_size = 64 << 10

// An amount of text. The bytes include the line feeds.
pub data Extent { bytes: Int, lines: Int }

// No other line of the document ever has the same id.
pub data Line { id: Int, text: Text, shape: Shape }

pub type Document {
  pub readonly key: Int,  // tells this document from all others, in a handle
  pub readonly version: Int = 1,
  pub readonly lines: List<Line>,
  pub readonly structure: Structure,
  byte_count: Int,
}

// Fails if the document would be larger than `room`.
pub fn Document.new(key: Int, text: Str, room: Extent) -> Document fails Refusal {
  check_size(text, Extent { bytes: 0, lines: 0 }, room)
  lines = new_lines(text, 0)
  Document { key, structure: structure_of(lines), lines, byte_count: text.size }
}

fn new_lines(text: Str, first_id: Int) -> List<Line> {
  var lines = List<Line>()
  for line in text.split('\n') {
    lines.push(Line { id: first_id + lines.size, text: line, shape: syntax.shape_of(line) })
  }

  lines
}

fn structure_of(lines: [Line]) -> Structure { structure.parse(lines.map(line => line.shape)) }

pub fn Document.extent(self) -> Extent { Extent { bytes: @byte_count, lines: @lines.size } }

pub fn Document.role(self, line: Int) -> Role { @lines[line].shape.role }

// Returns the index of the line with this id, or none if it's gone.
pub fn Document.find(self, id: Int) -> Int? { @lines.find_where(line => line.id == id) }

// Returns the index of the line that an editor calls `number`, counting from 1.
pub fn Document.line_index(self, number: Int) -> Size fails Refusal {
  if not (1 <= number <= @lines.size) { fail :out_of_range }
  number - 1
}

// Fails unless the lines of `text` fit in `room`, beside the text that is `kept`.
fn check_size(text: Str, kept: Extent, room: Extent) fails Refusal {
  if kept.bytes + text.size > room.bytes { fail :too_large }
  if kept.lines + text.count("\n") + 1 > room.lines { fail :too_large }
  if text.split('\n').any(line => line.size > max_line_size) { fail :too_large }
}
