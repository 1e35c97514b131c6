// Lemmas for the claims in pairing.stet.
part of pairing

// Only the first and last lines get another id, and never the same one.
spec fn only_passes_ids(
  touched: [Line],
  fresh: [Line],
  made: [Line],
  start: Int,
  end: Int,
) -> Bool {
  if touched.is_empty() or made.size != fresh.size or made.is_empty() { return false }
  (first, last) = (touched[0], touched[touched.size - 1])
  (touched.size > 1
      or made.size == 1
      or made[0].id == fresh[0].id
      or made[made.size - 1].id == fresh[made.size - 1].id)
    and every at, line in made {
      line.text == fresh[at].text
        and line.shape == fresh[at].shape
        and (line.id == fresh[at].id
          or (touched.size == 1
            and made.size == 1
            and line.id == first.id
            and leaves_code(first, start, end, line)
            and line.shape.role == first.shape.role)
          or (at == 0 and line.id == first.id and repeats(first, line))
          or (at == made.size - 1 and line.id == last.id and repeats(last, line)))
    }
}

// Only a line with a new id gets another, which is that of a line that it repeats.
spec fn only_adds_rewritten_ids(touched: [Line], passed: [Line], made: [Line]) -> Bool {
  made.size == passed.size and has_distinct_ids(made) and every at, line in made {
    line.text == passed[at].text
      and line.shape == passed[at].shape
      and (line.id == passed[at].id
        or (touched.all(was => was.id != passed[at].id)
          and touched.any(was => was.id == line.id and repeats(was, line))))
  }
}

// What `pass_on_ids` claims of the `made` lines holds of the whole document after the change.
pub proof fn ids_continue(
  lines: [Line],
  change: Change,
  span: Span,
  fresh: [Line],
  made: [Line],
  next_id: Int,
) {
  require is_span_of(span, lines, change)
  require has_distinct_ids(lines), every line in lines { line.id < next_id }
  require are_new(fresh, next_id), made.size > 1 or not change.text.has('\n')
  require only_continues(span.touched(lines), fresh, made, span.start, span.end)
  require keeps_rewritten_ids(span.touched(lines), made)

  spec all = span.above(lines) + made + span.below(lines)
  claim source.text_of(made) == source.text_of(fresh)
  claim has_distinct_ids(all)
  claim every line in all { line.id < next_id + made.size }
  claim every line in all {
    line.id >= next_id or any at in 0..lines.size { continues(lines, at, change, line) }
  }

  claim if nonblank_content_of(all) == nonblank_content_of(lines) { has_every_id(all, lines) }

  source.same_text(made, fresh)
  loses_no_id(span.above(lines), span.touched(lines), made, span.below(lines))
}

// The `made` lines are the `passed` ones, with the ids that `pairs` has given from `top` on.
spec fn has_ids_from(
  touched: [Line],
  passed: [Line],
  made: [Line],
  top: Int,
  pairs: [u32?],
) -> Bool {
  made.size == passed.size
    and (every at, line in made {
      line.text == passed[at].text
        and line.shape == passed[at].shape
        and (line.id == passed[at].id or pairs.any(pair => is_at(pair, at - top)))
    })
    and every from, pair in pairs {
      if pair is some(to) { made.get(top + to)?.id == touched.get(top + from)?.id }
    }
}

spec fn Ends.are_just_those_kept(self, touched: [Line], passed: [Line]) -> Bool {
  is_middle(touched, passed, @top, touched.size - @bottom, passed.size - @bottom)
}

// The lines from `top` up to `end` and `new_end` are just those that haven't passed on their ids.
spec fn is_middle(touched: [Line], passed: [Line], top: Int, end: Int, new_end: Int) -> Bool {
  0 <= top <= 1
    and top <= end <= touched.size
    and top <= new_end <= passed.size
    and touched.size - end == passed.size - new_end
    and end >= touched.size - 1
    and (top == 0 or touched[0].id == passed[0].id)
    and (top == 0 or touched.size + passed.size == 2 or repeats(touched[0], passed[0]))
    and (end == touched.size or keeps_last(touched, passed))
    and every from, was in touched {
      every to, now in passed {
        was.id != now.id or (from < top and to < top) or (from >= end and to >= new_end)
      }
    }
}

proof fn line_above_in_slice(lines: [Line], same: [Line], top: Int, end: Int, at: Int) {
  require 0 <= top <= 1,
    top <= at < end <= lines.size,
    top == 0 or not is_blank(lines[0].text.bytes)
  require same.size == lines.size and every index, line in same { line.text == lines[index].text }
  claim line_above(lines[top..end], at - top) + top == line_above(same, at)
}

// Following a line that's paired is following one that has the same id.
proof fn ids_follow(
  touched: [Line],
  passed: [Line],
  made: [Line],
  top: Int,
  end: Int,
  new_end: Int,
  pairs: [u32?],
) {
  require is_middle(touched, passed, top, end, new_end), pairs.size == end - top
  require has_distinct_ids(touched), has_distinct_ids(made)
  require has_ids_from(touched, passed, made, top, pairs)
  require every pair in pairs {
    if pair is some(to) { to < new_end - top }
  }

  claim every from in top..end {
    every to in top..new_end {
      follows(touched[top..end], passed[top..new_end], pairs, from - top, to - top)
        == (repeats(touched[from], made[to]) and id_above(touched, from) == id_above(made, to))
    }
  } by {
    line_above_in_slice(touched, touched, top, end, from)
    line_above_in_slice(passed, made, top, new_end, to)
  }

  claim every from in 0..touched.size {
    every to in 0..made.size {
      if top == 1 and id_above(touched, from) == id_above(made, to) { (from == 0) == (to == 0) }
    }
  }

  claim every from in top..end {
    every to in top..new_end {
      (made[to].id == touched[from].id) == is_at(pairs[from - top], to - top)
    }
  }
}

proof fn only_copies_count(
  touched: [Line],
  old_functions: [Function],
  passed: [Line],
  new_functions: [Function],
  top: Int,
  end: Int,
  new_end: Int,
) {
  require is_middle(touched, passed, top, end, new_end)
  require old_functions.size == touched.size, new_functions.size == passed.size

  spec was = Side { lines: touched[top..end], functions: old_functions[top..end] }
  spec now = Side { lines: passed[top..new_end], functions: new_functions[top..new_end] }
  claim every from in top..end {
    every to in top..new_end {
      if is_only_copy(was, now, from - top, to - top) {
        is_only_copy_left(touched, old_functions, passed, new_functions, from, to)
      }
    }
  }
}

proof fn loses_no_id(above: [Line], touched: [Line], made: [Line], below: [Line]) {
  require keeps_rewritten_ids(touched, made)
  claim if nonblank_content_of(above + made + below)
      == nonblank_content_of(above + touched + below) {
    has_every_id(above + made + below, above + touched + below)
  }

  if nonblank_content_of(above + made + below) == nonblank_content_of(above + touched + below) {
    // The lines above and below cancel out.
    prove nonblank_content_of(made) == nonblank_content_of(touched)
    follows_from_the_top(touched, made, touched.size, made.size)
  }
}

// While the content is the same, each line follows the one above it into place.
proof fn follows_from_the_top(touched: [Line], made: [Line], from: Int, to: Int) {
  require keeps_rewritten_ids(touched, made), 0 <= from <= touched.size, 0 <= to <= made.size
  require nonblank_content_of(touched[..from]) == nonblank_content_of(made[..to])
  require if keeps_last(touched, made) { (from == touched.size) == (to == made.size) }
  claim id_above(touched, from) == id_above(made, to)
  claim has_every_id(made, touched[..from])
  decreases from + to

  // The last line on each side is either blank, or has the last of the content.
  if from > 0 { last_content(touched, from - 1) }
  if to > 0 { last_content(made, to - 1) }
  if from > 0 and is_blank(touched[from - 1].text.bytes) {
    follows_from_the_top(touched, made, from - 1, to)
  } else if to > 0 and is_blank(made[to - 1].text.bytes) {
    follows_from_the_top(touched, made, from, to - 1)
  } else if from > 0 and to > 0 {
    follows_from_the_top(touched, made, from - 1, to - 1)
  }
}

proof fn last_content(lines: [Line], at: Int) {
  require 0 <= at < lines.size

  spec text = lines[at].text.bytes
  claim nonblank_content_of(lines[..at + 1])
    == nonblank_content_of(lines[..at]) + if is_blank(text) { [] } else { [content_of(text)] }
}

proof fn later_is_blank(line: Str, from: Int, to: Int) {
  require 0 <= from <= to <= line.size, line.is_boundary(from), is_utf8(line.bytes[to..])
  claim if is_blank(line.bytes[from..]) { is_blank(line.bytes[to..]) }

  utf8_chars_cut(line.bytes[from..], to - from)
}

proof fn same_content(a: Line, b: Line) {
  claim (tokens.trim(a.text) == tokens.trim(b.text))
    == (content_of(a.text.bytes) == content_of(b.text.bytes))

  utf8_back(tokens.trim(a.text).bytes, tokens.trim(b.text).bytes)
}

// The second pass makes only pairs that the first one wanted. Two lines can't follow into one place
// unless those above them did, and no other line wanted the place of an uncontested one.
proof fn stays_one_to_one(
  replaced: [Line],
  written: [Line],
  wanted: [u32?],
  uncontested: [u32?],
  pairs: [u32?],
  count: Int,
) {
  require wanted.size == pairs.size, uncontested.size == pairs.size, 0 <= count <= pairs.size
  require pairs_followers(replaced, written, wanted)
  require is_followed(replaced, written, uncontested, pairs)
  require every from, pair in uncontested {
    if pair is some(to) { wanted[from] == pair and not is_listed_twice(wanted, to) }
  }

  claim every from in 0..count { pairs[from] is none or pairs[from] == wanted[from] }
  claim every a in 0..count {
    every b in 0..a { pairs[a] is none or pairs[a] != pairs[b] }
  }

  if count > 0 {
    stays_one_to_one(replaced, written, wanted, uncontested, pairs, count - 1)
  }
}
