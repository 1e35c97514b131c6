// The text of one open document, and its structure.
part proofs/document

import ./pairing { Side, repeats }
import ./refusal { Refusal }
import ./source {
  Change, Extent, Line, Replacement, Span, changed_text, fits, has_range, is_replaced_by,
  is_span_of, offset_in_line, text_of,
}
import ./structure { Structure }
import ./syntax { Role, Shape }
import ./tokens {
  content_of, has_content, is_blank, is_padded_after, is_padded_before, padding_is_not_content,
}

pub type Document {
  pub readonly key: Int,  // tells this document from all others, in a handle
  pub readonly version: Int = 1,
  pub readonly lines: List<Line>,
  pub readonly structure: Structure,
  pub readonly builtins: List<Text>,   // names that need no defining line
  pub readonly reordered_at: Int = 0,  // the latest version in which parts changed their order
  byte_count: Int,
  next_id: Int,
  former_parts: Set<Int> = Set(),  // ids of `end` lines that were parts in an earlier version
}
  // The lines are what lies between the text's line feeds, and its size is counted right.
  claim every line in @lines { not line.text.has('\n') }
  claim @byte_count + 1 == text_of(@lines).size

  // What is described is always the present text.
  claim every line in @lines { line.shape == syntax.shape_of(line.text) }
  claim @structure == structure_of(@lines)

  // A handle can't mean two lines, or one that's yet to be written.
  claim has_distinct_ids(@lines)
  claim every line in @lines { line.id < @next_id }

spec fn has_distinct_ids(lines: [Line]) -> Bool {
  every a in 0..lines.size {
    every b in 0..a { lines[a].id != lines[b].id }
  }
}

// Fails if the document would be larger than `room`.
pub fn Document.new(key: Int, text: Str, room: Extent, builtins: [Text] = []) -> Document
    fails Refusal {
  claim if succeeds { text_of(result.lines) == text.bytes + ['\n'] }
  claim if succeeds { result.key == key and result.version == 1 }
  claim if fits(text.bytes + ['\n'], room) { succeeds }

  lines = source.split(text, room)
  Document {
    key,
    structure: structure_of(lines),
    builtins,
    next_id: lines.size,
    lines,
    byte_count: text.size,
  }
}

// Fails if a position doesn't exist, or the result would be larger than `room`.
pub fn Document.changed(self, change: Change, room: Extent) -> Document fails Refusal {
  // An accepted change gives exactly the editor's text, and a fair one is accepted.
  claim if succeeds { text_of(result.lines) == changed_text(@lines, change) }
  claim if succeeds { result.key == @key and result.version == @version + 1 }
  claim (fails :out_of_range) == not has_range(@lines, change)
  claim if has_range(@lines, change) and fits(changed_text(@lines, change), room) { succeeds }

  // The lines above and below the change keep their text and their handles.
  claim if succeeds {
    every at in 0..change.from.line - 1 { result.lines[at] == @lines[at] }
  }

  claim if succeeds {
    every at in change.to.line..@lines.size {
      result.lines[at + result.lines.size - @lines.size] == @lines[at]
    }
  }

  // So does a line that it touches, if its content is only moved, or its code edited in part.
  claim if succeeds {
    keeps_ids(
      @lines[change.from.line - 1..change.to.line],
      result.lines[change.from.line - 1..change.to.line + result.lines.size - @lines.size],
      offset_in_line(@lines, change.from),
      offset_in_line(@lines, change.to),
    )
  }

  // And so does one that it writes again straight after the same line.
  claim if succeeds {
    keeps_rewritten_ids(
      @lines[change.from.line - 1..change.to.line],
      result.lines[change.from.line - 1..change.to.line + result.lines.size - @lines.size],
    )
  }

  // A change of indentation and blank lines alone loses no handle.
  claim if succeeds and nonblank_content_of(result.lines) == nonblank_content_of(@lines) {
    has_every_id(result.lines, @lines)
  }

  // No handle leads to other code, and none that was gone comes back.
  claim if succeeds { result.next_id >= @next_id }
  claim if succeeds {
    every line in result.lines {
      line.id >= @next_id or any at in 0..@lines.size { continues(@lines, at, change, line) }
    }
  }

  // It's recorded just when the parts that keep their handles change their order.
  claim if succeeds {
    result.reordered_at
      == if @keeps_order_in(result.lines) { @reordered_at } else { result.version }
  }

  Replacement { span, made, byte_count } =
    source.replacement(@lines, @byte_count, change, room, @next_id)
  Span { first, last, start, end } = span
  touched = span.touched(@lines)
  var lines = made
  spec fresh = lines
  new_structure = structure_between(@lines[..first], lines, @lines[last + 1..])
  (old_functions, new_functions) =
    pairing.functions_of(@lines[..first], touched, @structure, lines, new_structure)
  pass_on_ids(touched, start, end, edit lines)
  spec passed = lines
  proof passed_ids_are_at_ends(touched, fresh, passed, start, end, @next_id)
  pass_on_rewritten_ids(touched, old_functions, edit lines, new_functions)
  proof still_keeps_ids(touched, passed, lines, start, end)
  proof ids_continue(@lines, change, span, fresh, passed, lines, @next_id)
  proof loses_no_id(@lines[..first], touched, lines, @lines[last + 1..])
  prove @lines == @lines[..first] + touched + @lines[last + 1..]
  proof source.same_text(lines, fresh)
  prove text_of(@lines[..first] + lines + @lines[last + 1..]) == changed_text(@lines, change)
  is_in_order = @keeps_order(span, lines)
  proof only_touched_lines_move(self, span, lines)

  Document {
    key: @key,
    version: @version + 1,
    structure: new_structure,
    builtins: @builtins,
    reordered_at: if is_in_order { @reordered_at } else { @version + 1 },
    byte_count,
    next_id: @next_id + lines.size,
    lines: source.spliced(@lines, span, lines),
    former_parts: @ends_with_handles(),
  }
}

// Says when `line` may have the id of the one that was at index `at`. It has the same content,
// unless that line alone was edited, has some of its code left and is still the same kind of thing.
spec fn continues(lines: [Line], at: Int, change: Change, line: Line) -> Bool {
  if not (0 <= at < lines.size) or line.id != lines[at].id { return false }
  if not (change.from.line <= at + 1 <= change.to.line) { return line == lines[at] }

  repeats(lines[at], line)
    or (change.from.line == change.to.line
      and not change.text.has('\n')
      and leaves_code(
        lines[at],
        offset_in_line(lines, change.from),
        offset_in_line(lines, change.to),
        line,
      )
      and line.shape.role == lines[at].shape.role)
}

// The exception is for the last line, which keeps its own id if the change leaves it whole.
spec fn keeps_rewritten_ids(touched: [Line], made: [Line]) -> Bool {
  every from, was in touched {
    every to, now in made {
      if repeats(was, now) and id_above(touched, from) == id_above(made, to) {
        was.id == now.id
          or (keeps_last(touched, made) and (from == touched.size - 1 or to == made.size - 1))
      }
    }
  }
}

spec fn keeps_last(touched: [Line], made: [Line]) -> Bool {
  touched.last() is some(was)
    and made.last() is some(now)
    and was.id == now.id
    and repeats(was, now)
}

// It's none for the line above them all, which the change doesn't touch.
spec fn id_above(lines: [Line], at: Int) -> Int? { lines.get(pairing.line_above(lines, at))?.id }

// The text without its blank lines, and without the spaces at the ends of the others.
spec fn nonblank_content_of(lines: [Line]) -> [[Int]] {
  lines.map(line => content_of(line.text.bytes)).filter(content => not content.is_empty())
}

// A blank line isn't a part, so it has no handle to lose.
spec fn has_every_id(lines: [Line], earlier: [Line]) -> Bool {
  every was in earlier {
    is_blank(was.text.bytes) or lines.any(line => line.id == was.id)
  }
}

// Says which ids have to be kept when the `touched` lines become the `made` ones, by a change from
// the offset `start` in the first to `end` in the last.
spec fn keeps_ids(touched: [Line], made: [Line], start: Int, end: Int) -> Bool {
  if touched.is_empty() or made.is_empty() { return false }
  (first, last) = (touched[0], touched[touched.size - 1])
  (new_first, new_last) = (made[0], made[made.size - 1])
  before = first.text.bytes.first_items(start)
  after = last.text.bytes.last_items(last.text.size - end)
  if touched.size == 1 and made.size == 1 {
    return if leaves_code(first, start, end, new_first)
        and new_first.shape.role == first.shape.role {
      new_first.id == first.id
    } else {
      true
    }
  }

  is_first_whole = not is_blank(before)
    and is_padded_after(first.text.bytes, before)
    and is_padded_after(new_first.text.bytes, before)
  is_last_whole = not is_blank(after)
    and is_padded_before(last.text.bytes, after)
    and is_padded_before(new_last.text.bytes, after)
  (not is_first_whole or new_first.id == first.id) and (not is_last_whole or new_last.id == last.id)
}

// An edit within a line, from the offset `start` to `end`, leaves some of its code as code.
spec fn leaves_code(was: Line, start: Int, end: Int, now: Line) -> Bool {
  after = was.text.bytes.last_items(was.text.size - end)
  not is_blank(was.text.bytes.first_items(start))
    or (not is_blank(after)
      and after.size > was.shape.comment_size
      and after.size > now.shape.comment_size)
}

// A bare `end` isn't a part, but it has a handle if it once was.
fn Document.has_handle(self, line: Int) -> Bool {
  @structure.places[line].is_part or (@role(line) is :end and @former_parts.has(@lines[line].id))
}

fn Document.ends_with_handles(self) -> Set<Int> {
  var ids = Set<Int>()
  for at, line in @lines {
    if line.shape.role is :end and @has_handle(at) { ids.add(line.id) }
  }

  ids
}

// The lines that have handles are in the same order among the `later` ones, if they're there.
spec fn Document.keeps_order_in(self, later: [Line]) -> Bool {
  @is_order_kept(0, @lines.size, later)
}

spec fn Document.is_order_kept(self, from: Int, to: Int, later: [Line]) -> Bool {
  every b in max(from, 0)..min(to, @lines.size) {
    every a in max(from, 0)..b {
      every new_a in 0..later.size {
        every new_b in 0..new_a {
          not (@has_handle(a)
            and @has_handle(b)
            and later[new_a].id == @lines[a].id
            and later[new_b].id == @lines[b].id)
        }
      }
    }
  }
}

// Returns whether the touched lines that have handles keep their order among the `made` ones.
fn Document.keeps_order(self, span: Span, made: [Line]) -> Bool {
  proved require span.first <= span.last < @lines.size and has_distinct_ids(made)
  claim result == @is_order_kept(span.first, span.last + 1, made)

  var indexes = Map<Int, Size>()
  indexes.reserve(made.size)
  for at, line in made {
    invariant every id, index in indexes { index < at and made[index].id == id }
    invariant every earlier in 0..at { indexes.get(made[earlier].id) == earlier }

    indexes[line.id] = at
  }

  var previous = -1
  spec var previous_line = -1
  for line in span.first..span.last + 1 {
    invariant @is_order_kept(span.first, line, made)
    invariant every earlier in span.first..line {
      if @has_handle(earlier) and indexes.get(@lines[earlier].id) is some(at) { at <= previous }
    }

    invariant previous < 0
      or (span.first <= previous_line < line
        and @has_handle(previous_line)
        and indexes.get(@lines[previous_line].id) == previous)

    if @has_handle(line) and indexes.get(@lines[line].id) is some(at) {
      if at < previous { return false }
      previous = at
      spec previous_line = line
    }
  }

  true
}

// Gives new lines the ids of the `touched` ones that they continue. The change ran from the offset
// `start` in the first of those to `end` in the last.
//
// Where lines are joined or split, an id only stays with content that is whole. Otherwise,
// deleting from the name of one function to the name of the next would hand the first's id to the
// second.
fn pass_on_ids(touched: [Line], start: Size, end: Size, edit lines: [Line]) {
  proved require is_replaced_by(touched, lines, start, end)
  claim keeps_ids(touched, lines, start, end)
  claim only_passes_ids(touched, old lines, lines, start, end)

  first = touched[0]
  last = touched[touched.size - 1]
  before = first.text[..start]
  after = last.text[end..]
  if touched.size == 1 and lines.size == 1 {
    keeps_some_code =
      has_content(before) or (has_content(after) and reaches_code(after, first, lines[0]))
    if keeps_some_code and lines[0].shape.role == first.shape.role { lines[0].id = first.id }
    return
  }

  // A line that is `before` or `after` with spaces beside it has just that content.
  proof {
    padding_is_not_content(first.text, before.bytes)
    padding_is_not_content(lines[0].text, before.bytes)
    padding_is_not_content(last.text, after.bytes)
    padding_is_not_content(lines[lines.size - 1].text, after.bytes)
  }

  // The two tests below can't both pass for one line, whether it's split or made by a join.
  prove if touched.size == 1 and is_padded_after(first.text.bytes, before.bytes) {
    is_blank(after.bytes)
  } by {
    later_is_blank(first.text, start, end)
  }

  prove if lines.size == 1 and is_padded_after(lines[0].text.bytes, before.bytes) {
    is_blank(after.bytes)
  } by {
    later_is_blank(lines[0].text, start, lines[0].text.size - after.size)
  }

  if has_content(before) and has_none_after(first, before) and has_none_after(lines[0], before) {
    lines[0].id = first.id
  }

  edit new_last = lines[lines.size - 1]
  if has_content(after) and has_none_before(last, after) and has_none_before(new_last, after) {
    new_last.id = last.id
  }
}

// Gives each line that's written again the id that it had, if `pairing` can tell which it is.
fn pass_on_rewritten_ids(
  touched: [Line],
  old_functions: [Int],
  edit lines: [Line],
  new_functions: [Int],
) {
  proved require has_distinct_ids(touched) and has_distinct_ids(lines)
  proved require only_shares_ends(touched, lines)
  proved require old_functions.size == touched.size and new_functions.size == lines.size
  claim keeps_rewritten_ids(touched, lines)
  claim only_adds_rewritten_ids(touched, old lines, lines)

  // A handle passes to an identical line in just the two ways.
  claim every from, was in touched {
    every to, now in lines {
      if now.id == was.id and (old lines)[to].id != was.id {
        id_above(touched, from) == id_above(lines, to)
          or is_only_copy(touched, old_functions, old lines, new_functions, from, to)
      }
    }
  }

  // A first or last line that `pass_on_ids` has kept isn't one that the edit replaces.
  top = if touched[0].id == lines[0].id { 1 } else { 0 }
  bottom = if touched[top..].last()?.id is some(id) and lines[top..].last()?.id == id {
    1
  } else {
    0
  }

  (end, new_end) = (touched.size - bottom, lines.size - bottom)
  destinations = pairing.destinations(
    Side { lines: touched[top..end], functions: old_functions[top..end] },
    Side { lines: lines[top..new_end], functions: new_functions[top..new_end] },
  )

  for from, destination in destinations {
    invariant has_ids_from(touched, old lines, lines, top, destinations[..from])

    if destination is some(to) { lines[top + to].id = touched[top + from].id }
  }

  proof ids_follow(touched, old lines, lines, top, end, new_end, destinations)
  proof only_copies_count(touched, old_functions, old lines, new_functions, top, end, new_end)
}

// No other line that the change replaces or writes is the same, and in the same function. A line
// that has passed its id on already doesn't count.
spec fn is_only_copy(
  touched: [Line],
  old_functions: [Int],
  passed: [Line],
  new_functions: [Int],
  from: Int,
  to: Int,
) -> Bool {
  line = touched.get(from) else return false
  function = old_functions.get(from)
  new_functions.get(to) == function
    and (every at, was in touched {
      if at != from and repeats(line, was) and old_functions.get(at) == function {
        passed.any(now => now.id == was.id)
      }
    })
    and every at, now in passed {
      if at != to and repeats(line, now) and new_functions.get(at) == function {
        touched.any(was => was.id == now.id)
      }
    }
}

// Returns whether the `ending` that two lines share is more than just a comment in each.
fn reaches_code(ending: [u8], was: Line, now: Line) -> Bool {
  ending.size > max(was.shape.comment_size, now.shape.comment_size)
}

// Returns whether the line is `content`, and then only spaces.
fn has_none_after(line: Line, content: Str) -> Bool {
  claim result == is_padded_after(line.text.bytes, content.bytes)

  line.text.strip_prefix(content) is some(rest) and not has_content(rest)
}

// Returns whether the line is only spaces, and then `content`.
fn has_none_before(line: Line, content: Str) -> Bool {
  claim result == is_padded_before(line.text.bytes, content.bytes)

  line.text.strip_suffix(content) is some(rest) and not has_content(rest)
}

fn structure_of(lines: [Line]) -> Structure { structure.parse(lines.map(line => line.shape)) }

fn structure_between(above: [Line], lines: [Line], below: [Line]) -> Structure {
  claim result == structure.parse((above + lines + below).map(line => line.shape))

  var shapes = List<Shape>()
  shapes.reserve(above.size + lines.size + below.size)
  for line in above { shapes.push(line.shape) }
  for line in lines { shapes.push(line.shape) }
  for line in below { shapes.push(line.shape) }
  structure.parse(shapes)
}

pub fn Document.extent(self) -> Extent { Extent { bytes: @byte_count, lines: @lines.size } }

pub fn Document.role(self, line: Int) -> Role { @lines[line].shape.role }

// Returns the block that the line opens or is in.
pub fn Document.block_of(self, line: Int) -> Int? {
  if @role(line).opens_block() { line } else { @structure.parent(line) }
}

// Returns the function that the line begins or is in, however deeply.
pub fn Document.function_of(self, line: Int) -> Int? {
  top = line - @structure.places[line].lines_to_top
  if @role(top) is :function { top } else { none }
}

// Returns the index of the line with this id, or none if it's gone.
pub fn Document.find(self, id: Int) -> Int? {
  claim every at, line in @lines { (result == at) == (line.id == id) }
  claim if result is some(at) { 0 <= at < @lines.size }

  @lines.find_where(line => line.id == id)
}
