// The terms for the claims in pairing.stet, which state the rule apart from its code.
part of pairing

// Says when `line` may have the id of the one that was at index `at`. It has the same content,
// unless that line alone was edited, has some of its code left and is still the same kind of thing.
pub spec fn continues(lines: [Line], at: Int, change: Change, line: Line) -> Bool {
  if not (0 <= at < lines.size) or line.id != lines[at].id { return false }
  if not (change.from.line <= at + 1 <= change.to.line) { return line == lines[at] }

  repeats(lines[at], line)
    or (change.from.line == change.to.line
      and not change.text.has('\n')
      and leaves_code(
        lines[at],
        offset_in_line(lines, change.from),
        offset_in_line(lines, change.to),
        line,
      )
      and line.shape.role == lines[at].shape.role)
}

// The `made` lines are the `fresh` ones, of which some have the id of a line that they continue.
pub spec fn only_continues(
  touched: [Line],
  fresh: [Line],
  made: [Line],
  start: Int,
  end: Int,
) -> Bool {
  made.size == fresh.size and has_distinct_ids(made) and every at, line in made {
    line.text == fresh[at].text
      and line.shape == fresh[at].shape
      and (line.id == fresh[at].id
        or touched.any(was => was.id == line.id and repeats(was, line))
        or (touched.size == 1
          and made.size == 1
          and line.id == touched[0].id
          and leaves_code(touched[0], start, end, line)
          and line.shape.role == touched[0].shape.role))
  }
}

pub spec fn have_no_id_in_common(a: [Line], b: [Line]) -> Bool {
  every one in a {
    every other in b { one.id != other.id }
  }
}

// The exception is for the last line, which keeps its own id if the change leaves it whole.
pub spec fn keeps_rewritten_ids(touched: [Line], made: [Line]) -> Bool {
  every from, was in touched {
    every to, now in made {
      if repeats(was, now) and id_above(touched, from) == id_above(made, to) {
        was.id == now.id
          or (keeps_last(touched, made) and (from == touched.size - 1 or to == made.size - 1))
      }
    }
  }
}

spec fn keeps_last(touched: [Line], made: [Line]) -> Bool {
  touched.last() is some(was)
    and made.last() is some(now)
    and was.id == now.id
    and repeats(was, now)
}

// It's none for the line above them all, which the change doesn't touch.
spec fn id_above(lines: [Line], at: Int) -> Int? { lines.get(line_above(lines, at))?.id }

// The text without its blank lines, and without the spaces at the ends of the others.
pub spec fn nonblank_content_of(lines: [Line]) -> [[Int]] {
  lines.map(line => content_of(line.text.bytes)).filter(content => not content.is_empty())
}

// A blank line isn't a part, so it has no handle to lose.
pub spec fn has_every_id(lines: [Line], earlier: [Line]) -> Bool {
  every was in earlier {
    is_blank(was.text.bytes) or lines.any(line => line.id == was.id)
  }
}

// Says which ids have to be kept when the `touched` lines become the `made` ones, by a change from
// the offset `start` in the first to `end` in the last.
pub spec fn keeps_ids(touched: [Line], made: [Line], start: Int, end: Int) -> Bool {
  if touched.is_empty() or made.is_empty() { return false }
  (first, last) = (touched[0], touched[touched.size - 1])
  (new_first, new_last) = (made[0], made[made.size - 1])
  before = first.text.bytes.first_items(start)
  after = last.text.bytes.last_items(last.text.size - end)
  if touched.size == 1 and made.size == 1 {
    return if leaves_code(first, start, end, new_first)
        and new_first.shape.role == first.shape.role {
      new_first.id == first.id
    } else {
      true
    }
  }

  is_first_whole = not is_blank(before)
    and is_padded_after(first.text.bytes, before)
    and is_padded_after(new_first.text.bytes, before)
  is_last_whole = not is_blank(after)
    and is_padded_before(last.text.bytes, after)
    and is_padded_before(new_last.text.bytes, after)
  (not is_first_whole or new_first.id == first.id) and (not is_last_whole or new_last.id == last.id)
}

// An edit within a line, from the offset `start` to `end`, leaves some of its code as code.
spec fn leaves_code(was: Line, start: Int, end: Int, now: Line) -> Bool {
  after = was.text.bytes.last_items(was.text.size - end)
  not is_blank(was.text.bytes.first_items(start))
    or (not is_blank(after)
      and after.size > was.shape.comment_size
      and after.size > now.shape.comment_size)
}

// No other line that the change replaces or writes is the same, and in the same function. A line
// that has passed its id on already doesn't count.
spec fn is_only_copy_left(
  touched: [Line],
  old_functions: [Function],
  passed: [Line],
  new_functions: [Function],
  from: Int,
  to: Int,
) -> Bool {
  line = touched.get(from) else return false
  function = old_functions.get(from)
  new_functions.get(to) == function
    and (every at, was in touched {
      if at != from and repeats(line, was) and old_functions.get(at) == function {
        passed.any(now => now.id == was.id)
      }
    })
    and every at, now in passed {
      if at != to and repeats(line, now) and new_functions.get(at) == function {
        touched.any(was => was.id == now.id)
      }
    }
}

// The lines aren't blank, and only differ in the spaces at their ends.
spec fn repeats(was: Line, now: Line) -> Bool {
  not content_of(was.text.bytes).is_empty()
    and content_of(was.text.bytes) == content_of(now.text.bytes)
}

spec fn is_at(index: u32?, at: Int) -> Bool { index is some(value) and value == at }

spec fn is_one_to_one(indexes: [u32?]) -> Bool {
  every a in 0..indexes.size {
    every b in 0..a { indexes[a] is none or indexes[a] != indexes[b] }
  }
}

spec fn has_no_twin(lines: [Line], at: Int) -> Bool {
  0 <= at < lines.size
    and every other, line in lines { other == at or not repeats(lines[at], line) }
}

// The nearest earlier line that isn't blank, or -1 for the line above them all.
spec fn line_above(lines: [Line], at: Int) -> Int {
  claim -1 <= result < max(at, 0) and result < lines.size
  claim result == -1 or not is_blank(lines[result].text.bytes)
  claim every between, line in lines {
    if result < between < at { is_blank(line.text.bytes) }
  }

  if at <= 0 { return -1 }
  if at <= lines.size and not is_blank(lines[at - 1].text.bytes) { return at - 1 }
  line_above(lines, at - 1)
}

// The two lines are the same, and the lines above them are paired or outside the edit.
spec fn follows(replaced: [Line], written: [Line], pairs: [u32?], from: Int, to: Int) -> Bool {
  if not (0 <= from < replaced.size and 0 <= to < written.size) { return false }
  (above, new_above) = (line_above(replaced, from), line_above(written, to))
  repeats(replaced[from], written[to])
    and if above < 0 {
      new_above < 0
    } else {
      above < pairs.size and is_at(pairs[above], new_above)
    }
}

spec fn pairs_followers(replaced: [Line], written: [Line], pairs: [u32?]) -> Bool {
  every from, destination in pairs {
    every to in 0..written.size {
      if follows(replaced, written, pairs, from, to) { is_at(destination, to) }
    }
  }
}

spec fn is_only_copy(was: Side, now: Side, from: Int, to: Int) -> Bool {
  is_copy(was, now, from, to)
    and (every other in 0..was.lines.size { other == from or not is_copy(was, now, other, to) })
    and every other in 0..now.lines.size { other == to or not is_copy(was, now, from, other) }
}

spec fn is_copy(was: Side, now: Side, from: Int, to: Int) -> Bool {
  0 <= from < was.lines.size
    and 0 <= to < now.lines.size
    and repeats(was.lines[from], now.lines[to])
    and was.functions.get(from) == now.functions.get(to)
}

spec fn is_followed(replaced: [Line], written: [Line], fallback: [u32?], pairs: [u32?]) -> Bool {
  pairs_repeats(replaced, written, pairs)
    and pairs_followers(replaced, written, pairs)
    and every from, pair in pairs {
      fallback.get(from) == some(pair)
        or (pair is some(to) and follows(replaced, written, pairs, from, to))
    }
}

spec fn pairs_repeats(replaced: [Line], written: [Line], pairs: [u32?]) -> Bool {
  pairs.size <= replaced.size and every from, pair in pairs {
    if pair is some(to) { to < written.size and repeats(replaced[from], written[to]) }
  }
}

spec fn is_listed_twice(indexes: [u32?], at: Int) -> Bool {
  any a in 0..indexes.size {
    any b in 0..a { is_at(indexes[a], at) and is_at(indexes[b], at) }
  }
}
