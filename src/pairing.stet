// Finds the lines that an edit replaces and writes again. Spaces at a line's ends don't count.
//
// An edit doesn't say which of several identical lines went where, and a wrong guess is worse than
// a lost handle. So a line is only paired in two ways, of which the first has priority:
// - It *follows* the same line as before, blank lines aside.
// - It's the *only copy* that the edit replaces in its function, and that it writes there.
part proofs/pairing

import ./source { Line }
import ./structure { Structure }
import ./syntax
import ./tokens { content_of, is_blank }

// The lines that an edit replaces, or those that it writes, with numbers from `functions_of`.
pub data Side { lines: [Line], functions: [Int] } where lines.size == functions.size

// Returns the index of the written line that each replaced one has become.
pub fn destinations(was: Side, now: Side) -> List<u32?> {
  claim result.size == was.lines.size and is_one_to_one(result)
  claim every from, destination in result {
    if destination is some(to) {
      follows(was.lines, now.lines, result, from, to) or is_only_copy(was, now, from, to)
    }
  }

  claim pairs_followers(was.lines, now.lines, result)

  // An only copy can lose its place to nothing but an identical line in another function.
  claim every from in 0..was.lines.size {
    every to in 0..now.lines.size {
      if is_only_copy(was, now, from, to)
          and has_no_twin(was.lines, from)
          and has_no_twin(now.lines, to) {
        is_at(result[from], to)
      }
    }
  }

  // A line that follows an `end` may enter or leave a function, and so take the place of an only
  // copy there. The lines that followed that copy then lose theirs, which takes a second pass.
  only = only_copies(was, now)
  wanted = follow_into_place(was.lines, now.lines, only)
  is_contested = find_shared(wanted, now.lines.size)
  uncontested = List.filled_by(only.size, from => {
    if only[from] is some(to) and wanted[from] == to and not is_contested[to] {
      some(to)
    } else {
      none
    }
  })

  pairs = follow_into_place(was.lines, now.lines, uncontested)
  proof stays_one_to_one(was.lines, now.lines, wanted, uncontested, pairs, pairs.size)
  pairs
}

// The lines aren't blank, and only differ in the spaces at their ends.
pub spec fn repeats(was: Line, now: Line) -> Bool {
  not content_of(was.text.bytes).is_empty()
    and content_of(was.text.bytes) == content_of(now.text.bytes)
}

pub spec fn is_at(index: u32?, at: Int) -> Bool { index is some(value) and value == at }

spec fn is_one_to_one(indexes: [u32?]) -> Bool {
  every a in 0..indexes.size {
    every b in 0..a { indexes[a] is none or indexes[a] != indexes[b] }
  }
}

spec fn has_no_twin(lines: [Line], at: Int) -> Bool {
  0 <= at < lines.size
    and every other, line in lines { other == at or not repeats(lines[at], line) }
}

// The nearest earlier line that isn't blank, or -1 for the line above them all.
pub spec fn line_above(lines: [Line], at: Int) -> Int {
  claim -1 <= result < max(at, 0) and result < lines.size
  claim result == -1 or not is_blank(lines[result].text.bytes)
  claim every between, line in lines {
    if result < between < at { is_blank(line.text.bytes) }
  }

  if at <= 0 { return -1 }
  if at <= lines.size and not is_blank(lines[at - 1].text.bytes) { return at - 1 }
  line_above(lines, at - 1)
}

// The two lines are the same, and the lines above them are paired or outside the edit.
pub spec fn follows(replaced: [Line], written: [Line], pairs: [u32?], from: Int, to: Int) -> Bool {
  if not (0 <= from < replaced.size and 0 <= to < written.size) { return false }
  (above, new_above) = (line_above(replaced, from), line_above(written, to))
  repeats(replaced[from], written[to])
    and if above < 0 {
      new_above < 0
    } else {
      above < pairs.size and is_at(pairs[above], new_above)
    }
}

spec fn pairs_followers(replaced: [Line], written: [Line], pairs: [u32?]) -> Bool {
  every from, destination in pairs {
    every to in 0..written.size {
      if follows(replaced, written, pairs, from, to) { is_at(destination, to) }
    }
  }
}

pub spec fn is_only_copy(was: Side, now: Side, from: Int, to: Int) -> Bool {
  is_copy(was, now, from, to)
    and (every other in 0..was.lines.size { other == from or not is_copy(was, now, other, to) })
    and every other in 0..now.lines.size { other == to or not is_copy(was, now, from, other) }
}

spec fn is_copy(was: Side, now: Side, from: Int, to: Int) -> Bool {
  0 <= from < was.lines.size
    and 0 <= to < now.lines.size
    and repeats(was.lines[from], now.lines[to])
    and was.functions.get(from) == now.functions.get(to)
}

// Pairs each line with the one that it follows into place, or else with its `fallback`.
fn follow_into_place(replaced: [Line], written: [Line], fallback: [u32?]) -> List<u32?> {
  proved require fallback.size == replaced.size and pairs_repeats(replaced, written, fallback)
  claim result.size == replaced.size and is_followed(replaced, written, fallback, result)

  var pairs = List<u32?>(), start: Size? = 0  // just after where the line above went
  pairs.reserve(replaced.size)
  for from, line in replaced {
    invariant pairs.size == from and is_followed(replaced, written, fallback, pairs)
    invariant start
      == if line_above(replaced, from) < 0 {
        some(0)
      } else {
        after(pairs[line_above(replaced, from)])
      }

    if tokens.has_content(line.text) {
      destination = follower(line, written, start) else fallback[from]
      pairs.push(destination)
      start = after(destination)
    } else {
      pairs.push(none)
    }
  }

  pairs
}

fn after(index: u32?) -> Size? { Size(try index) + 1 }

spec fn is_followed(replaced: [Line], written: [Line], fallback: [u32?], pairs: [u32?]) -> Bool {
  pairs_repeats(replaced, written, pairs)
    and pairs_followers(replaced, written, pairs)
    and every from, pair in pairs {
      fallback.get(from) == some(pair)
        or (pair is some(to) and follows(replaced, written, pairs, from, to))
    }
}

spec fn pairs_repeats(replaced: [Line], written: [Line], pairs: [u32?]) -> Bool {
  pairs.size <= replaced.size and every from, pair in pairs {
    if pair is some(to) { to < written.size and repeats(replaced[from], written[to]) }
  }
}

// Returns the first line from `start` on that isn't blank, if it's the same as `line`.
fn follower(line: Line, written: [Line], start: Size?) -> u32? {
  proved require not is_blank(line.text.bytes)
  proved require if start is some(at) {
    at == 0 or (at <= written.size and not is_blank(written[at - 1].text.bytes))
  }

  claim if result is some(to) { to < written.size }
  claim every to, now in written {
    is_at(result, to)
      == (repeats(line, now) and start is some(at) and at == line_above(written, to) + 1)
  }

  from = try start
  to = from + try written[from..].find_where(next => tokens.has_content(next.text))
  proof same_content(line, written[to])
  if tokens.trim(written[to].text) == tokens.trim(line.text) { u32(to) } else { none }
}

fn only_copies(was: Side, now: Side) -> List<u32?> {
  claim result.size == was.lines.size
  claim every from, copied in result {
    if copied is some(to) { is_only_copy(was, now, from, to) }
  }

  claim every from, copied in result {
    every to in 0..now.lines.size {
      if is_only_copy(was, now, from, to) { is_at(copied, to) }
    }
  }

  (replaced, written) = first_copies(was, now)
  is_replaced_twice = find_shared(replaced, written.size)
  is_written_twice = find_shared(written, written.size)
  replaced.map(first => {
    if first is some(to) and not is_replaced_twice[to] and not is_written_twice[to] {
      first
    } else {
      none
    }
  })
}

// Returns, for each replaced line and each written one, the first written line that's the same and
// in the same function.
fn first_copies(was: Side, now: Side) -> (List<u32?>, List<u32?>) {
  claim result.0.size == was.lines.size and result.1.size == now.lines.size
  claim every from, first in result.0 {
    every to, other in result.1 {
      is_copy(was, now, from, to) == (first is not none and first == other)
    }
  }

  claim every first in result.0 {
    if first is some(to) { to < now.lines.size and result.1[to] == first }
  }

  var firsts = Map<(Int, Str), u32>(), written = List<u32?>()
  firsts.reserve(now.lines.size)
  written.reserve(now.lines.size)
  for to in 0..now.lines.size {
    invariant written.size == to
    invariant every key, first in firsts { first < to and key == now.key(first) }
    invariant every earlier, first in written {
      first is not none and first == firsts.get(now.key(earlier))
    }

    written.push(firsts.get_or_insert(now.key(to), u32(to)))
  }

  prove every a in was.lines {
    every b in now.lines {
      (tokens.trim(a.text) == tokens.trim(b.text))
        == (content_of(a.text.bytes) == content_of(b.text.bytes))
    }
  } by {
    same_content(a, b)
  }

  replaced = List.filled_by(was.lines.size, from => {
    key = was.key(from)
    if key.1.is_empty() { none } else { firsts.get(key) }
  })

  (replaced, written)
}

fn Side.key(self, at: Int) -> (Int, Str) { (@functions[at], tokens.trim(@lines[at].text)) }

// Returns whether each index below `count` is listed more than once.
fn find_shared(indexes: [u32?], count: Size) -> List<Bool> {
  claim result.size == count
    and every at, is_shared in result { is_shared == is_listed_twice(indexes, at) }

  var is_seen = List.filled(count, false), is_shared = List.filled(count, false)
  for done, index in indexes {
    invariant every at in 0..count {
      is_seen[at] == any a in 0..done { is_at(indexes[a], at) }
    }

    at = index else continue
    if is_seen[at] { is_shared[at] = true }
    is_seen[at] = true
  }

  is_shared
}

spec fn is_listed_twice(indexes: [u32?], at: Int) -> Bool {
  any a in 0..indexes.size {
    any b in 0..a { is_at(indexes[a], at) and is_at(indexes[b], at) }
  }
}

// Gives a number to each of the `replaced` and the `written` lines. It's the same for all functions
// of one name, and 0 outside any. The structures are the whole document's.
pub fn functions_of(
  above: [Line],
  replaced: [Line],
  was: Structure,
  written: [Line],
  now: Structure,
) -> (List<Int>, List<Int>) {
  claim result.0.size == replaced.size and result.1.size == written.size

  var numbers = Map<Str, Int>()
  numbers.reserve(written.count(line => line.shape.role is :function))
  new_numbers = number_lines(above, written, now, head => {
    numbers.get_or_insert(name_on(above, written, head), head + 1)
  })

  old_numbers =
    number_lines(above, replaced, was, head => numbers.get(name_on(above, replaced, head)) else -1)
  (old_numbers, new_numbers)
}

fn name_on(above: [Line], lines: [Line], head: Int) -> Str {
  line = if head < above.size { above[head] } else { lines[head - above.size] }
  syntax.function_name(line.text) else ""
}

// Calls `number_of` once for each function, with its `fn` line, since a name may be very long.
fn number_lines(
  above: [Line],
  lines: [Line],
  structure: Structure,
  number_of: fn(Int) -> Int,
) -> List<Int> {
  var head = above.find_last_where(line => line.shape.role is :function)
  var number = if head is some(line) { number_of(line) } else { 0 }
  List.filled_by(lines.size, at => {
    line = above.size + at
    if lines[at].shape.role is :function {
      head = line
      number = number_of(line)
    }

    if head is some(function) and line <= structure.last_line(function) { number } else { 0 }
  })
}
