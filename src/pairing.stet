// Finds the lines that an edit replaces and writes again. Spaces at a line's ends don't count.
//
// An edit doesn't say which of several identical lines went where. They're told apart by their
// function's name, then by the lines around them, and last by their order.
import ./document { Line }
import ./mentions
import ./syntax { Role }
import ./tokens { code_of }

// Returns, for each of the `made` lines, the index of the `touched` one that it repeats. The first
// two stay together if they have one id already, and so do the last two.
pub fn origins(touched: [Line], made: [Line]) -> List<u32?> {
  claim result.size == made.size
  claim every to, origin in result {
    if origin is some(from) { from < touched.size and repeats(touched[from], made[to]) }
  }

  // No line is used twice, and none is left over if it could have been used.
  claim every a in 0..result.size {
    every b in 0..a { result[a] is none or result[a] != result[b] }
  }

  claim every from, was in touched {
    every to, now in made {
      if repeats(was, now) {
        result[to] is not none or result.any(origin => is_at(origin, from))
      }
    }
  }

  claim if is_kept(touched, made, 0, 0) { is_at(result[0], 0) }
  claim if is_kept(touched, made, touched.size - 1, made.size - 1)
      and not (is_kept(touched, made, 0, 0) and (touched.size == 1 or made.size == 1)) {
    is_at(result[made.size - 1], touched.size - 1)
  }

  var pairing = Pairing(touched, made)
  if touched[0].id == made[0].id { pairing.pair(0, 0) }
  (last, new_last) = (touched.size - 1, made.size - 1)
  if touched[last].id == made[new_last].id { pairing.pair(last, new_last) }

  if pairing.may_pair_more() { pairing.pair_within(by_function(touched, made)) }
  if pairing.may_pair_more() { pairing.pair_within(pairing.one_group()) }
  pairing.now.map(row => row.partner)
}

// The lines aren't blank, and only differ in the spaces at their ends.
pub spec fn repeats(was: Line, now: Line) -> Bool {
  not code_of(was.text.bytes).is_empty() and code_of(was.text.bytes) == code_of(now.text.bytes)
}

spec fn is_kept(touched: [Line], made: [Line], from: Int, to: Int) -> Bool {
  0 <= from < touched.size
    and 0 <= to < made.size
    and touched[from].id == made[to].id
    and repeats(touched[from], made[to])
}

spec fn is_at(index: u32?, at: Int) -> Bool { index is some(value) and value == at }

// Lines with the same code have the same number, so that each text is read only once.
type Code = blank | dropped | written(u32)

// One line. `partner` is the index of the line that it's paired with, on the edit's other side. The
// numbers are narrow so that the largest edit fits in the memory that's kept spare for it.
data Row { code: Code, role: Role, partner: u32? = none }

fn Row.is_free(self) -> Bool { @code is :written(_) and @partner is none }

// The lines before and after the edit.
type Pairing { was: List<Row>, now: List<Row> }
  claim points_back(@was, @now) and points_back(@now, @was)
  claim has_codes_below(@was, @now.size) and has_codes_below(@now, @now.size)

// Each line's partner has the same code, and has that line as its own partner.
spec fn points_back(rows: [Row], others: [Row]) -> Bool {
  every at, row in rows {
    if row.partner is some(other) {
      other < others.size and is_at(others[other].partner, at) and are_twins(row, others[other])
    }
  }
}

spec fn are_twins(a: Row, b: Row) -> Bool { a.code is :written(_) and a.code == b.code }

spec fn has_codes_below(rows: [Row], count: Int) -> Bool {
  every row in rows {
    if row.code is :written(code) { code < count }
  }
}

// Pairs have only been added since the `earlier` one.
spec fn Pairing.extends(self, earlier: Pairing) -> Bool {
  keeps_rows(earlier.was, @was) and keeps_rows(earlier.now, @now)
}

spec fn keeps_rows(earlier: [Row], later: [Row]) -> Bool {
  later.size == earlier.size and every at, row in earlier {
    later[at].code == row.code and (row.partner is none or later[at].partner == row.partner)
  }
}

// No more lines can be paired within a group.
spec fn Pairing.exhausts(self, groups: Groups) -> Bool {
  every from, was in @was {
    every to, now in @now {
      if was.is_free() and now.is_free() and are_twins(was, now) {
        groups.was.get(from) != groups.now.get(to)
      }
    }
  }
}

fn Pairing.new(touched: [Line], made: [Line]) -> Pairing {
  claim result.was.size == touched.size and result.now.size == made.size
  claim every row in result.was { row.partner is none }
  claim every row in result.now { row.partner is none }
  claim every from, was in touched {
    every to, now in made {
      are_twins(result.was[from], result.now[to]) == repeats(was, now)
    }
  }

  var numbers = Map<Str, u32>()
  numbers.reserve(made.size)
  for at, line in made {
    invariant every code, number in numbers {
      number < at and code == tokens.trim(made[number].text)
    }

    invariant every earlier in 0..at { numbers.has(tokens.trim(made[earlier].text)) }

    numbers[tokens.trim(line.text)] = u32(at)
  }

  prove every was in touched {
    every now in made {
      (tokens.trim(was.text) == tokens.trim(now.text))
        == (code_of(was.text.bytes) == code_of(now.text.bytes))
    }
  } by {
    utf8_back(tokens.trim(was.text).bytes, tokens.trim(now.text).bytes)
  }

  Pairing { was: rows_of(touched, numbers), now: rows_of(made, numbers) }
}

fn rows_of(lines: [Line], numbers: Map<Str, u32>) -> List<Row> {
  lines.map(line => Row { code: number_code(line, numbers), role: line.shape.role })
}

fn number_code(line: Line, numbers: Map<Str, u32>) -> Code {
  code = tokens.trim(line.text)
  if code.is_empty() { return :blank }
  :written(numbers.get(code) else return :dropped)
}

// Does nothing unless both lines are free, and have the same code.
fn Pairing.pair(edit self, from: Int, to: Int) {
  claim @extends(old self)

  if @was[from].is_free() and @now[to].is_free() and @was[from].code == @now[to].code {
    @was[from].partner = u32(to)
    @now[to].partner = u32(from)
  }
}

fn Pairing.may_pair_more(self) -> Bool {
  @was.any(row => row.is_free()) and @now.any(row => row.is_free())
}

// A number for each line on each side. Lines are only paired if they have the same one.
data Groups { was: List<Int>, now: List<Int> }

fn by_function(touched: [Line], made: [Line]) -> Groups {
  var numbers = Map<Str, Size>()
  now = functions_of(made, at => numbers.get_or_insert(name_on(made[at]), at + 1))
  was = functions_of(touched, at => numbers.get(name_on(touched[at])) else made.size + 1)
  Groups { was, now }
}

fn name_on(function: Line) -> Str { mentions.function_on(function.text)?.name else "" }

// Gives each line the number of the latest `fn` line, or 0 before the first.
fn functions_of(lines: [Line], number_of: fn(Size) -> Int) -> List<Int> {
  var number = 0
  List.filled_by(lines.size, at => {
    if lines[at].shape.role is :function { number = number_of(at) }
    number
  })
}

fn Pairing.one_group(self) -> Groups {
  Groups { was: List.filled(@was.size, 0), now: List.filled(@now.size, 0) }
}

// Makes every pair that can be made within a group, beginning with the surest.
fn Pairing.pair_within(edit self, groups: Groups) {
  claim @extends(old self) and @exhausts(groups)

  @pair_in_order(groups, only_unique: true)

  // A line belongs with the rest of its block, more than with the block beside it.
  for stays_in_block in [true, false] {
    @pair_neighbors(groups, :down, stays_in_block)
    @pair_neighbors(groups, :up, stays_in_block)
  }

  @pair_in_order(@split_at_pairs(groups))
  @pair_in_order(groups)
}

type Direction = down | up

fn Direction.enters_block(self, role: Role) -> Bool {
  if self is :down { role.opens_block() } else { role is :end }
}

// Pairs the lines next to each pair, then those next to them, for as long as they're the same.
fn Pairing.pair_neighbors(edit self, groups: Groups, direction: Direction, stays_in_block: Bool) {
  claim @extends(old self)

  for count in -1..@was.size {
    // The walk begins just outside the edit, where nothing has changed.
    at = if direction is :down { count } else { @was.size - 1 - count }
    outside = if direction is :down { -1 } else { @now.size }
    partner = if count < 0 { outside } else { Int(@was[at].partner else continue) }
    from = neighbor(@was, at, direction) else continue
    to = neighbor(@now, partner, direction) else continue
    if stays_in_block and direction.enters_block(@was[from].role) { continue }
    if groups.was[from] == groups.now[to] { @pair(from, to) }
  }
}

// Returns the nearest line that isn't blank.
fn neighbor(rows: [Row], at: Int, direction: Direction) -> Int? {
  match direction {
    :down => at + 1 + try rows[at + 1..].find_where(row => row.code is not :blank)
    :up => rows[..at].find_last_where(row => row.code is not :blank)
  }
}

// Begins a new group at each pair, so that lines stay under the one that they were under.
fn Pairing.split_at_pairs(self, groups: Groups) -> Groups {
  Groups {
    was: split_at(groups.was, at => if @was[at].partner is none { none } else { at }),
    now: split_at(groups.now, at => @now[at].partner),
  }
}

// A pair is known by its old line's index. The groups that it begins get negative numbers.
fn split_at(groups: [Int], pair_at: fn(Size) -> Size?) -> List<Int> {
  var split = copy groups
  for at, group in groups {
    if pair_at(at) is some(pair) {
      split[at] = -1 - pair
    } else if groups.get(at - 1) == group {
      split[at] = split[at - 1]
    }
  }

  split
}

// Pairs the first free lines that have the same group and code, then the second ones, and so on.
// With `only_unique`, it leaves those that have a free twin on either side.
fn Pairing.pair_in_order(edit self, groups: Groups, only_unique: Bool = false) {
  claim @extends(old self)
  claim only_unique or @exhausts(groups)

  was = free_lines(@was, groups.was, @now.size)
  now = free_lines(@now, groups.now, @now.size)
  var from = 0, to = 0
  while from < was.size and to < now.size {
    invariant only_unique or every a in 0..was.size {
      every b in 0..now.size {
        if (a < from or b < to) and was[a].key == now[b].key {
          not @was[was[a].at].is_free() or not @now[now[b].at].is_free()
        }
      }
    }

    invariant every a in from..was.size { @was[was[a].at].is_free() }
    invariant every b in to..now.size { @now[now[b].at].is_free() }

    if was[from].key < now[to].key {
      from += 1
    } else if was[from].key > now[to].key {
      to += 1
    } else {
      if not (only_unique and (has_twin(was, from) or has_twin(now, to))) {
        @pair(was[from].at, now[to].at)
      }

      from += 1
      to += 1
    }
  }
}

// `key` stands for a group and a code.
data FreeLine { key: Int, at: Size }

// Sorts them by key, and then by line. A Map would take several times the memory.
fn free_lines(rows: [Row], groups: [Int], code_count: Size) -> List<FreeLine> {
  claim every line in result { is_free_line(line, rows, groups, code_count) }
  claim every at, row in rows {
    if row.is_free() { result.any(line => line.at == at) }
  }

  claim every a in 0..result.size {
    every b in 0..a {
      result[b].key <= result[a].key and result[b].at != result[a].at
    }
  }

  var free = List<FreeLine>()
  free.reserve(rows.count(row => row.is_free()))
  for at, row in rows {
    invariant every line in free {
      line.at < at and is_free_line(line, rows, groups, code_count)
    }

    invariant every earlier in 0..at {
      if rows[earlier].is_free() { free.any(line => line.at == earlier) }
    }

    invariant free.all_distinct(line => line.at)

    if row.code is :written(code) and row.partner is none {
      free.push(FreeLine { key: groups[at] * code_count + code, at })
    }
  }

  free.sort_by_int(line => line.key)
  free
}

spec fn is_free_line(line: FreeLine, rows: [Row], groups: [Int], code_count: Int) -> Bool {
  line.at < rows.size
    and line.at < groups.size
    and rows[line.at].is_free()
    and rows[line.at].code is :written(code)
    and line.key == groups[line.at] * code_count + code
}

fn has_twin(sorted: [FreeLine], at: Size) -> Bool {
  sorted.get(at - 1)?.key == sorted[at].key or sorted.get(at + 1)?.key == sorted[at].key
}
