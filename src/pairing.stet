// Decides which of the lines that a change makes keep the ids, and so the handles, of those that it
// touches. The whole rule is here, and has two steps.
//
// First, the line at either end of the change keeps its id if its content is left whole, or if it's
// the only line and some of its code is left.
//
// Then any other line keeps its id if the change writes it again. A change doesn't say which of
// several identical lines went where, and a wrong guess is worse than a lost handle. So such a line
// is only paired in two ways, of which the first has priority:
// - It *follows* the same line as before, blank lines aside.
// - It's the *only copy* that the change replaces in its function, and that it writes there.
part specs/pairing, proofs/pairing

import ./source {
  Change, Line, Span, are_new, has_distinct_ids, is_replaced_by, is_span_of, offset_in_line,
}
import ./structure { Structure }
import ./syntax
import ./tokens {
  content_of, has_content, is_blank, is_padded_after, is_padded_before, padding_is_not_content,
}

// Gives the `made` lines the ids of those in the span that they continue. The structures are the
// whole document's, before and after the change.
pub fn pass_on_ids(lines: [Line], was: Structure, span: Span, edit made: [Line], now: Structure) {
  proved require span.first <= span.last < lines.size and has_distinct_ids(lines)
  proved require is_replaced_by(span.touched(lines), made, span.start, span.end)
  proved require has_distinct_ids(made) and have_no_id_in_common(lines, made)
  claim keeps_ids(span.touched(lines), made, span.start, span.end)
  claim keeps_rewritten_ids(span.touched(lines), made)
  claim only_continues(span.touched(lines), old made, made, span.start, span.end)

  touched = span.touched(lines)
  (old_functions, new_functions) = functions_of(span.above(lines), touched, was, made, now)
  ends = pass_on_end_ids(touched, span.start, span.end, edit made)
  pass_on_rewritten_ids(touched, old_functions, edit made, new_functions, ends)
}

// How many lines kept their ids at the top of a change, and at its bottom. Each is 0 or 1.
data Ends { top: Size = 0, bottom: Size = 0 }

// Passes on the ids of the first and the last `touched` lines. The change ran from the offset
// `start` in the first to `end` in the last.
//
// Where lines are joined or split, an id only stays with content that is whole. Otherwise,
// deleting from the name of one function to the name of the next would hand the first's id to the
// second.
fn pass_on_end_ids(touched: [Line], start: Size, end: Size, edit lines: [Line]) -> Ends {
  proved require is_replaced_by(touched, lines, start, end)
  proved require has_distinct_ids(touched) and has_distinct_ids(lines)
  proved require have_no_id_in_common(touched, lines)
  claim keeps_ids(touched, lines, start, end)
  claim only_passes_ids(touched, old lines, lines, start, end)
  claim has_distinct_ids(lines)
  claim result.are_just_those_kept(touched, lines)

  first = touched[0]
  last = touched[touched.size - 1]
  before = first.text[..start]
  after = last.text[end..]
  if touched.size == 1 and lines.size == 1 {
    keeps_some_code =
      has_content(before) or (has_content(after) and reaches_code(after, first, lines[0]))
    if not keeps_some_code or lines[0].shape.role != first.shape.role { return Ends {} }
    lines[0].id = first.id
    return Ends { top: 1 }
  }

  // A line that is `before` or `after` with spaces beside it has just that content.
  proof {
    padding_is_not_content(first.text, before.bytes)
    padding_is_not_content(lines[0].text, before.bytes)
    padding_is_not_content(last.text, after.bytes)
    padding_is_not_content(lines[lines.size - 1].text, after.bytes)
  }

  // The two tests below can't both pass for one line, whether it's split or made by a join.
  prove if touched.size == 1 and is_padded_after(first.text.bytes, before.bytes) {
    is_blank(after.bytes)
  } by {
    later_is_blank(first.text, start, end)
  }

  prove if lines.size == 1 and is_padded_after(lines[0].text.bytes, before.bytes) {
    is_blank(after.bytes)
  } by {
    later_is_blank(lines[0].text, start, lines[0].text.size - after.size)
  }

  var ends = Ends {}
  if has_content(before) and has_none_after(first, before) and has_none_after(lines[0], before) {
    lines[0].id = first.id
    ends.top = 1
  }

  edit new_last = lines[lines.size - 1]
  if has_content(after) and has_none_before(last, after) and has_none_before(new_last, after) {
    new_last.id = last.id
    ends.bottom = 1
  }

  ends
}

// Returns whether the `ending` that two lines share is more than just a comment in each.
fn reaches_code(ending: [u8], was: Line, now: Line) -> Bool {
  ending.size > max(was.shape.comment_size, now.shape.comment_size)
}

// Returns whether the line is `content`, and then only spaces.
fn has_none_after(line: Line, content: Str) -> Bool {
  claim result == is_padded_after(line.text.bytes, content.bytes)

  line.text.strip_prefix(content) is some(rest) and not has_content(rest)
}

// Returns whether the line is only spaces, and then `content`.
fn has_none_before(line: Line, content: Str) -> Bool {
  claim result == is_padded_before(line.text.bytes, content.bytes)

  line.text.strip_suffix(content) is some(rest) and not has_content(rest)
}

// Gives each line between the `ends` that's written again the id that it had, if it can be told
// which line that was.
fn pass_on_rewritten_ids(
  touched: [Line],
  old_functions: [Function],
  edit lines: [Line],
  new_functions: [Function],
  ends: Ends,
) {
  proved require has_distinct_ids(touched) and has_distinct_ids(lines)
  proved require ends.are_just_those_kept(touched, lines)
  proved require old_functions.size == touched.size and new_functions.size == lines.size
  claim keeps_rewritten_ids(touched, lines)
  claim only_adds_rewritten_ids(touched, old lines, lines)

  // A handle passes to an identical line in just the two ways.
  claim every from, was in touched {
    every to, now in lines {
      if now.id == was.id and (old lines)[to].id != was.id {
        id_above(touched, from) == id_above(lines, to)
          or is_only_copy_left(touched, old_functions, old lines, new_functions, from, to)
      }
    }
  }

  (top, end, new_end) = (ends.top, touched.size - ends.bottom, lines.size - ends.bottom)
  pairs = destinations(
    Side { lines: touched[top..end], functions: old_functions[top..end] },
    Side { lines: lines[top..new_end], functions: new_functions[top..new_end] },
  )

  for from, destination in pairs {
    invariant has_ids_from(touched, old lines, lines, top, pairs[..from])

    if destination is some(to) { lines[top + to].id = touched[top + from].id }
  }

  proof ids_follow(touched, old lines, lines, top, end, new_end, pairs)
  proof only_copies_count(touched, old_functions, old lines, new_functions, top, end, new_end)
}

// The lines that a change replaces, or those that it writes, and the function that each is in.
data Side { lines: [Line], functions: [Function] } where lines.size == functions.size

// Returns the index of the written line that each replaced one has become.
fn destinations(was: Side, now: Side) -> List<u32?> {
  claim result.size == was.lines.size and is_one_to_one(result)
  claim every from, destination in result {
    if destination is some(to) {
      follows(was.lines, now.lines, result, from, to) or is_only_copy(was, now, from, to)
    }
  }

  claim pairs_followers(was.lines, now.lines, result)

  // An only copy can lose its place to nothing but an identical line in another function.
  claim every from in 0..was.lines.size {
    every to in 0..now.lines.size {
      if is_only_copy(was, now, from, to)
          and has_no_twin(was.lines, from)
          and has_no_twin(now.lines, to) {
        is_at(result[from], to)
      }
    }
  }

  // A line that follows an `end` may enter or leave a function, and so take the place of an only
  // copy there. The lines that followed that copy then lose theirs, which takes a second pass.
  only = only_copies(was, now)
  wanted = follow_into_place(was.lines, now.lines, only)
  is_contested = find_shared(wanted, now.lines.size)
  uncontested = List.filled_by(only.size, from => {
    if only[from] is some(to) and wanted[from] == to and not is_contested[to] {
      some(to)
    } else {
      none
    }
  })

  pairs = follow_into_place(was.lines, now.lines, uncontested)
  proof stays_one_to_one(was.lines, now.lines, wanted, uncontested, pairs, pairs.size)
  pairs
}

// Pairs each line with the one that it follows into place, or else with its `fallback`.
fn follow_into_place(replaced: [Line], written: [Line], fallback: [u32?]) -> List<u32?> {
  proved require fallback.size == replaced.size and pairs_repeats(replaced, written, fallback)
  claim result.size == replaced.size and is_followed(replaced, written, fallback, result)

  var pairs = List<u32?>(), start: Size? = 0  // just after where the line above went
  pairs.reserve(replaced.size)
  for from, line in replaced {
    invariant pairs.size == from and is_followed(replaced, written, fallback, pairs)
    invariant start
      == if line_above(replaced, from) < 0 {
        some(0)
      } else {
        after(pairs[line_above(replaced, from)])
      }

    if has_content(line.text) {
      destination = follower(line, written, start) else fallback[from]
      pairs.push(destination)
      start = after(destination)
    } else {
      pairs.push(none)
    }
  }

  pairs
}

fn after(index: u32?) -> Size? { Size(try index) + 1 }

// Returns the first line from `start` on that isn't blank, if it's the same as `line`.
fn follower(line: Line, written: [Line], start: Size?) -> u32? {
  proved require not is_blank(line.text.bytes)
  proved require if start is some(at) {
    at == 0 or (at <= written.size and not is_blank(written[at - 1].text.bytes))
  }

  claim if result is some(to) { to < written.size }
  claim every to, now in written {
    is_at(result, to)
      == (repeats(line, now) and start is some(at) and at == line_above(written, to) + 1)
  }

  from = try start
  to = from + try written[from..].find_where(next => has_content(next.text))
  proof same_content(line, written[to])
  if tokens.trim(written[to].text) == tokens.trim(line.text) { u32(to) } else { none }
}

fn only_copies(was: Side, now: Side) -> List<u32?> {
  claim result.size == was.lines.size
  claim every from, copied in result {
    if copied is some(to) { is_only_copy(was, now, from, to) }
  }

  claim every from, copied in result {
    every to in 0..now.lines.size {
      if is_only_copy(was, now, from, to) { is_at(copied, to) }
    }
  }

  (replaced, written) = first_copies(was, now)
  is_replaced_twice = find_shared(replaced, written.size)
  is_written_twice = find_shared(written, written.size)
  replaced.map(first => {
    if first is some(to) and not is_replaced_twice[to] and not is_written_twice[to] {
      first
    } else {
      none
    }
  })
}

// Returns, for each replaced line and each written one, the first written line that's the same and
// in the same function.
fn first_copies(was: Side, now: Side) -> (List<u32?>, List<u32?>) {
  claim result.0.size == was.lines.size and result.1.size == now.lines.size
  claim every from, first in result.0 {
    every to, other in result.1 {
      is_copy(was, now, from, to) == (first is not none and first == other)
    }
  }

  claim every first in result.0 {
    if first is some(to) { to < now.lines.size and result.1[to] == first }
  }

  var firsts = Map<(Function, Str), u32>(), written = List<u32?>()
  firsts.reserve(now.lines.size)
  written.reserve(now.lines.size)
  for to in 0..now.lines.size {
    invariant written.size == to
    invariant every key, first in firsts { first < to and key == now.key(first) }
    invariant every earlier, first in written {
      first is not none and first == firsts.get(now.key(earlier))
    }

    written.push(firsts.get_or_insert(now.key(to), u32(to)))
  }

  prove every a in was.lines {
    every b in now.lines {
      (tokens.trim(a.text) == tokens.trim(b.text))
        == (content_of(a.text.bytes) == content_of(b.text.bytes))
    }
  } by {
    same_content(a, b)
  }

  replaced = List.filled_by(was.lines.size, from => {
    key = was.key(from)
    if key.1.is_empty() { none } else { firsts.get(key) }
  })

  (replaced, written)
}

fn Side.key(self, at: Int) -> (Function, Str) { (@functions[at], tokens.trim(@lines[at].text)) }

// Returns whether each index below `count` is listed more than once.
fn find_shared(indexes: [u32?], count: Size) -> List<Bool> {
  claim result.size == count
    and every at, is_shared in result { is_shared == is_listed_twice(indexes, at) }

  var is_seen = List.filled(count, false), is_shared = List.filled(count, false)
  for done, index in indexes {
    invariant every at in 0..count {
      is_seen[at] == any a in 0..done { is_at(indexes[a], at) }
    }

    at = index else continue
    if is_seen[at] { is_shared[at] = true }
    is_seen[at] = true
  }

  is_shared
}

// Which function a line is in. All functions of one name count as one.
type Function =
  | outside_any
  | named(u32)  // by the first `fn` line with that name that the written lines are in
  | unwritten   // by a name that no written line is under, so no line there has a copy

// Returns the function of each of the `replaced` and the `written` lines.
fn functions_of(
  above: [Line],
  replaced: [Line],
  was: Structure,
  written: [Line],
  now: Structure,
) -> (List<Function>, List<Function>) {
  claim result.0.size == replaced.size and result.1.size == written.size

  var by_name = Map<Str, Function>()
  by_name.reserve(written.count(line => line.shape.role is :function))
  new_functions = assign_functions(above, written, now, head => {
    by_name.get_or_insert(name_on(above, written, head), :named(u32(head)))
  })

  old_functions = assign_functions(above, replaced, was, head => {
    by_name.get(name_on(above, replaced, head)) else :unwritten
  })

  (old_functions, new_functions)
}

// Functions with no name share the empty one.
fn name_on(above: [Line], lines: [Line], head: Int) -> Str {
  line = if head < above.size { above[head] } else { lines[head - above.size] }
  syntax.function_name(line.text) else ""
}

// Calls `identify` once for each function, with its `fn` line, since a name may be very long.
fn assign_functions(
  above: [Line],
  lines: [Line],
  structure: Structure,
  identify: fn(Int) -> Function,
) -> List<Function> {
  var head = above.find_last_where(line => line.shape.role is :function)
  var function: Function = if head is some(line) { identify(line) } else { :outside_any }
  List.filled_by(lines.size, at => {
    line = above.size + at
    if lines[at].shape.role is :function {
      head = line
      function = identify(line)
    }

    if head is some(first) and line <= structure.last_line(first) { function } else { :outside_any }
  })
}
