// How the lines of a document nest, however broken the code is.
//
// A *part* is a function, a loop, a branch, a statement, a comment, or an `end` with a mistake or a
// comment. It's known by the index of its first line. A *block* is a part that can hold others.
// Nothing here recurses, so code may nest to any depth.
import ./syntax { Mistake, Role, Shape }

// Where one line stands. Distances are relative, so a function's places don't depend on where in
// the file it is.
pub data Place {
  lines_to_parent: Size?,
  lines_to_top: Size,  // to the outermost block that holds the line, or 0 at the top level
  depth: Size,
  is_part: Bool,  // false for a blank line, and for a bare `end` that closes a block
  mistake: Mistake?,
  lines_inside: Size = 0,       // how many of the following lines belong to this block
  is_unfinished: Bool = false,  // a block with no `end`
}

pub fn Place.is_broken(self) -> Bool { @mistake is not none or @is_unfinished }

pub type Structure { pub readonly places: List<Place> }

// Functions don't nest, so each `fn` line begins a new *section*, which is parsed by itself. That
// is what keeps a mistake from reaching the functions after it.
pub fn parse(shapes: [Shape]) -> Structure {
  claim result.places.size == shapes.size

  // A section's places come from its own lines alone.
  claim every from in 0..shapes.size {
    every to in from + 1..=shapes.size {
      if is_section(shapes, from, to) { result.places[from..to] == parse_section(shapes[from..to]) }
    }
  }

  // Nor do they refer to any line outside it.
  claim every from in 0..shapes.size {
    every to in from + 1..=shapes.size {
      if is_section(shapes, from, to) {
        every line in from..to { is_within(result.places[line], line - from, to - from) }
      }
    }
  }

  // Each function is a part at the top level, and no earlier block runs over it.
  claim shows_every_function(shapes, result.places)

  // The blocks that a line is in are in the document.
  claim every line, place in result.places { is_within(place, line, shapes.size) }

  // Only parts are read out, so a mistake anywhere else would go unheard.
  claim every place in result.places {
    if place.is_broken() { place.is_part }
  }

  // So would any code or comment.
  claim every line, place in result.places {
    if has_words(shapes[line]) { place.is_part }
  }

  var places = List<Place>(), start = 0
  places.reserve_exact(shapes.size)
  for at, shape in shapes {
    invariant places.size == start and start <= at
    invariant every line in start + 1..at { shapes[line].role is not :function }
    invariant every line, place in places { is_within(place, line, start) }
    invariant every from in 0..start {
      every to in from + 1..=shapes.size {
        if is_section(shapes, from, to) {
          to <= start and places[from..to] == parse_section(shapes[from..to])
        }
      }
    }

    if shape.role is :function {
      places.append(parse_section(shapes[start..at]))
      start = at
    }
  }

  places.append(parse_section(shapes[start..]))
  Structure { places }
}

// The line holds more than spaces and a bare `end`.
pub spec fn has_words(line: Shape) -> Bool {
  is_bare_end = line.role is :end and line.mistake is none and line.comment_size == 0
  line.role is not :blank and not is_bare_end
}

// The lines run from a `fn` or the start of the document, up to the next `fn` or its end.
pub spec fn is_section(shapes: [Shape], from: Int, to: Int) -> Bool {
  0 <= from < to <= shapes.size
    and (from == 0 or shapes[from].role is :function)
    and (to == shapes.size or shapes[to].role is :function)
    and every line in from + 1..to { shapes[line].role is not :function }
}

spec fn shows_every_function(shapes: [Shape], places: [Place]) -> Bool {
  places.size <= shapes.size and every line, place in places {
    if shapes[line].role is :function {
      is_at_top(place)
        and every earlier in 0..line { earlier + places[earlier].lines_inside < line }
    }
  }
}

// The place of `line` refers to none but the first `count` lines.
pub spec fn is_within(place: Place, line: Int, count: Int) -> Bool {
  line + place.lines_inside < count
    and place.lines_to_top <= line
    and (place.lines_to_parent else 0) <= line
}

spec fn is_at_top(place: Place) -> Bool {
  place.is_part and place.lines_to_parent is none and place.depth == 0
}

// Returns the block that holds the line, or none at the top level.
pub fn Structure.parent(self, line: Int) -> Int? { line - try @places[line].lines_to_parent }

pub fn Structure.last_line(self, part: Int) -> Int { part + @places[part].lines_inside }

// Returns the parts directly inside a block, or for none, those at the top level.
pub fn Structure.children(self, block: Int?) -> List<Int> {
  claim every child in result { 0 <= child < @places.size and @places[child].is_part }

  var children = List<Int>(), line = if block is some(head) { head + 1 } else { 0 }
  last = if block is some(head) { @last_line(head) } else { @places.size - 1 }
  while line <= last {
    if @places[line].is_part { children.push(line) }
    line = @last_line(line) + 1
  }

  children
}

// Returns the part that begins on the line, or else the block that the line is in.
pub fn Structure.part_at(self, line: Int) -> Int? {
  if @places[line].is_part { line } else { @parent(line) }
}

// Returns the part directly inside a block, or for none at the top level, that is or holds the
// line.
pub fn Structure.child_holding(self, block: Int?, line: Int) -> Int? {
  claim if result is some(child) { @places[child].is_part and @parent(child) == block }
  claim if @places.get(line)?.is_part == true and @parent(line) == block { result == line }

  var child = line
  while @parent(child) != block { child = try @parent(child) }
  if @places[child].is_part { child } else { none }
}

// Returns the parts in the same block as the line, which is among them if it's a part.
pub fn Structure.siblings(self, line: Int) -> List<Int> { @children(@parent(line)) }

// A section that is being parsed.
type Nesting {
  places: List<Place> = [],
  open: List<Size> = [],  // the blocks that haven't closed, with the innermost last
  missing_ends: Int,      // negative if there are too many
  sure_lines: Size,       // those of a correct function, where no `end` can be at fault
}
  claim every block in @open { block < @places.size and @places[block].is_part }
  claim every place in @places {
    if place.is_broken() { place.is_part }
  }
  claim every line, place in @places { is_within(place, line, @places.size) }

// Indentation is consulted only when the `end` lines don't add up, to guess which one is at fault.
// So correct code means the same however it's indented, and so does a correct function that has
// broken code after it.
fn parse_section(shapes: [Shape]) -> List<Place> {
  claim result.size == shapes.size
  claim every line, place in result { is_within(place, line, shapes.size) }
  claim if shapes.size > 0 and shapes[0].role is :function { is_at_top(result[0]) }
  claim every place in result {
    if place.is_broken() { place.is_part }
  }

  claim every line, place in result {
    if has_words(shapes[line]) { place.is_part }
  }

  needed = shapes.count(shape => shape.role is :function | :loop_head | :first_branch)
  missing_ends = needed - shapes.count(shape => shape.role is :end)

  sure_lines = if missing_ends == 0 { 0 } else { correct_function_size(shapes) else 0 }
  var nesting = Nesting { missing_ends, sure_lines }
  for at, shape in shapes {
    invariant nesting.places.size == at
    invariant if at > 0 and shapes[0].role is :function { is_at_top(nesting.places[0]) }

    while nesting.missing_ends > 0 and nesting.is_left_by(shape, shapes) {
      nesting.close(is_unfinished: true)
      nesting.missing_ends -= 1
    }

    match shape.role {
      :end => nesting.add_end(shape, shapes)
      :next_branch | :last_branch => nesting.add_else(shape, shapes)
      :function | :loop_head | :first_branch => nesting.add_block(shape.mistake)
      :comment | :statement => nesting.add(true, shape.mistake)
      :blank => nesting.add(false, none)
    }
  }

  while not nesting.open.is_empty() { nesting.close(is_unfinished: true) }
  nesting.places
}

// Returns how many lines the section's function has, if its blocks nest correctly up to its `end`.
// An `end` that's indented further than the `fn` may be an extra one, so it settles nothing.
fn correct_function_size(shapes: [Shape]) -> Size? {
  function = try shapes.first()
  if function.role is not :function { return none }

  var open = List<Role>()
  for at, shape in shapes {
    match shape.role {
      :loop_head | :first_branch => open.push(shape.role)
      :next_branch | :last_branch => {
        if open.pop() is not some(:first_branch | :next_branch) { return none }
        open.push(shape.role)
      }
      :end => if open.pop() is none {
        return if shape.indent <= function.indent { at + 1 } else { none }
      }
      :function | :statement | :comment | :blank => {}
    }
  }

  none
}

fn Nesting.is_sure(self) -> Bool { @places.size < @sure_lines }

// Returns whether the line's indentation shows that it's outside the innermost block.
fn Nesting.is_left_by(self, line: Shape, shapes: [Shape]) -> Bool {
  if @is_sure() or @open.size < 2 or line.role is :blank | :comment { return false }
  block = shapes[@open[@open.size - 1]]
  if block.indent <= shapes[@open[@open.size - 2]].indent { return false }  // It isn't indented.

  can_close =
    line.role is :end or (line.role is :next_branch | :last_branch and block.role.is_branch())
  line.indent < block.indent or (line.indent == block.indent and not can_close)
}

// Returns whether an `end` or an `else` may close the block. If there are too many `end` lines, one
// that's indented deeper belongs to a block whose first line is lost.
fn Nesting.is_reached_by(self, line: Shape, block: Shape) -> Bool {
  @is_sure() or @missing_ends >= 0 or line.indent <= block.indent
}

fn Nesting.add_end(edit self, line: Shape, shapes: [Shape]) {
  if @open.last() is some(block) and @is_reached_by(line, shapes[block]) {
    @add(line.mistake is not none or line.comment_size > 0, line.mistake)
    @close(is_unfinished: false)
  } else {
    @add(true, :nothing_to_end)
    @missing_ends += 1
  }
}

fn Nesting.add_else(edit self, line: Shape, shapes: [Shape]) {
  if @open.last() is some(block)
      and shapes[block].role.is_branch()
      and @is_reached_by(line, shapes[block]) {
    @close(is_unfinished: false)
    @add_block(if shapes[block].role is :last_branch { :else_after_else } else { line.mistake })
  } else {
    // Its `if` was probably mistyped or deleted, so it takes the `end` that was meant for that.
    @add_block(:else_without_if)
    @missing_ends += 1
  }
}

fn Nesting.add_block(edit self, mistake: Mistake?) {
  line = @places.size
  @add(true, mistake)
  @open.push(line)
}

fn Nesting.add(edit self, is_part: Bool, mistake: Mistake?) {
  proved require is_part or mistake is none

  lines_to_parent = @open.last().map(block => Size(@places.size - block))
  lines_to_top = @places.size - (@open.first() else @places.size)
  @places.push(Place { lines_to_parent, lines_to_top, depth: @open.size, is_part, mistake })
}

// Ends the innermost block with the line that was added last.
fn Nesting.close(edit self, is_unfinished: Bool) {
  block = @open.pop() else panic("no block is open")
  @places[block].lines_inside = @places.size - 1 - block
  @places[block].is_unfinished = is_unfinished
}
