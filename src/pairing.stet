// Finds the lines that an edit replaces and writes again. Spaces at a line's ends don't count.
//
// An edit doesn't say which of several identical lines went where. They're told apart by their
// function's name, then by the lines around them, and last by their order.
import ./document { Line }
import ./mentions
import ./syntax { Role }
import ./tokens

// Returns, for each of the `made` lines, the index of the `touched` one that it repeats. The first
// two stay together if they have one id already, and so do the last two.
pub fn origins(touched: [Line], made: [Line]) -> List<Size?> {
  var pairing = Pairing(touched, made)
  for (from, to) in [(0, 0), (touched.size - 1, made.size - 1)] {
    if touched[from].id == made[to].id { pairing.pair(from, to) }
  }

  if pairing.may_pair_more() { pairing.pair_within(by_function(touched, made)) }
  if pairing.may_pair_more() { pairing.pair_within(pairing.one_group()) }
  pairing.now.map(row => row.partner)
}

// Lines with the same code have the same number, so that each text is read only once.
type Code = blank | dropped | written(Size)

// One line. `partner` is the index of the line that it's paired with, on the edit's other side.
data Row { code: Code, role: Role, partner: Size? = none }

fn Row.is_free(self) -> Bool { @code is :written(_) and @partner is none }

// The lines before and after the edit.
type Pairing { was: List<Row>, now: List<Row> }

fn Pairing.new(touched: [Line], made: [Line]) -> Pairing {
  var numbers = Map<Str, Size>()
  for at, line in made { numbers[tokens.trim(line.text)] = at }
  Pairing { was: rows_of(touched, numbers), now: rows_of(made, numbers) }
}

fn rows_of(lines: [Line], numbers: Map<Str, Size>) -> List<Row> {
  lines.map(line => Row { code: number_code(line, numbers), role: line.shape.role })
}

fn number_code(line: Line, numbers: Map<Str, Size>) -> Code {
  code = tokens.trim(line.text)
  if code.is_empty() { return :blank }
  :written(numbers.get(code) else return :dropped)
}

// Does nothing unless both lines are free, and have the same code.
fn Pairing.pair(edit self, from: Int, to: Int) {
  if @was[from].is_free() and @now[to].is_free() and @was[from].code == @now[to].code {
    @was[from].partner = to
    @now[to].partner = from
  }
}

fn Pairing.may_pair_more(self) -> Bool {
  @was.any(row => row.is_free()) and @now.any(row => row.is_free())
}

// A number for each line on each side. Lines are only paired if they have the same one.
data Groups { was: List<Int>, now: List<Int> }

fn by_function(touched: [Line], made: [Line]) -> Groups {
  var numbers = Map<Str, Int>()
  Groups { was: functions_of(touched, edit numbers), now: functions_of(made, edit numbers) }
}

// Numbers the name on the latest `fn` line, or gives 0 before the first.
fn functions_of(lines: [Line], edit numbers: Map<Str, Int>) -> List<Int> {
  from lines

  var functions = List<Int>(), number = 0
  for line in lines {
    if line.shape.role is :function {
      number = numbers.position_or_insert(mentions.function_on(line.text)?.name else "", 0) + 1
    }

    functions.push(number)
  }

  functions
}

fn Pairing.one_group(self) -> Groups {
  Groups { was: List.filled(@was.size, 0), now: List.filled(@now.size, 0) }
}

// Makes every pair that can be made within a group, beginning with the surest.
fn Pairing.pair_within(edit self, groups: Groups) {
  @pair_unique(groups)

  // A line belongs with the rest of its block, more than with the block beside it.
  for stays_in_block in [true, false] {
    @pair_neighbors(groups, :down, stays_in_block)
    @pair_neighbors(groups, :up, stays_in_block)
  }

  @pair_in_order(@split_at_pairs(groups))
  @pair_in_order(groups)
}

// Pairs the free lines that have no free twin in their group, on either side.
fn Pairing.pair_unique(edit self, groups: Groups) {
  (was, now) = (Queues(@was, groups.was), Queues(@now, groups.now))
  for key, _ in now.first {
    if was.only(key) is some(from) and now.only(key) is some(to) { @pair(from, to) }
  }
}

type Direction = down | up

fn Direction.enters_block(self, role: Role) -> Bool {
  if self is :down { role.opens_block() } else { role is :end }
}

// Pairs the lines next to each pair, then those next to them, for as long as they're the same.
fn Pairing.pair_neighbors(edit self, groups: Groups, direction: Direction, stays_in_block: Bool) {
  for count in -1..@was.size {
    // The walk begins just outside the edit, where nothing has changed.
    at = if direction is :down { count } else { @was.size - 1 - count }
    outside = if direction is :down { -1 } else { @now.size }
    partner = if count < 0 { outside } else { @was[at].partner else continue }
    from = neighbor(@was, at, direction) else continue
    to = neighbor(@now, partner, direction) else continue
    if stays_in_block and direction.enters_block(@was[from].role) { continue }
    if groups.was[from] == groups.now[to] { @pair(from, to) }
  }
}

// Returns the nearest line that isn't blank.
fn neighbor(rows: [Row], at: Int, direction: Direction) -> Int? {
  match direction {
    :down => at + 1 + try rows[at + 1..].find_where(row => row.code is not :blank)
    :up => rows[..at].find_last_where(row => row.code is not :blank)
  }
}

// Begins a new group at each pair, so that lines stay under the one that they were under.
fn Pairing.split_at_pairs(self, groups: Groups) -> Groups {
  Groups {
    was: split_at(groups.was, at => if @was[at].partner is none { none } else { at }),
    now: split_at(groups.now, at => @now[at].partner),
  }
}

// A pair is known by its old line's index. The groups that it begins get negative numbers.
fn split_at(groups: [Int], pair_at: fn(Size) -> Size?) -> List<Int> {
  var split = List<Int>()
  for at, group in groups {
    if pair_at(at) is some(pair) {
      split.push(-1 - pair)
    } else {
      split.push(if at > 0 and groups[at - 1] == group { split[at - 1] } else { group })
    }
  }

  split
}

// Pairs the first free lines that have the same group and code, then the second ones, and so on.
fn Pairing.pair_in_order(edit self, groups: Groups) {
  var waiting = Queues(@was, groups.was)
  for to in 0..@now.size {
    if @now[to].key(groups.now[to]) is some(key) and waiting.pop(key) is some(from) {
      @pair(from, to)
    }
  }
}

data Twins { group: Int, code: Size }

fn Row.key(self, group: Int) -> Twins? {
  if @code is :written(code) and @partner is none { Twins { group, code } } else { none }
}

// The free lines that have each key, in order. They're chained, since a list for each key would
// take several times the memory.
type Queues { first: Map<Twins, Size?>, next: List<Size?> }

fn Queues.new(rows: [Row], groups: [Int]) -> Queues {
  var first = Map<Twins, Size?>(), next = List<Size?>.filled(rows.size, none)
  for at in reverse 0..rows.size {
    if rows[at].key(groups[at]) is some(key) {
      next[at] = replace(edit first.get_or_insert(key, none), at)
    }
  }

  Queues { first, next }
}

fn Queues.only(self, key: Twins) -> Size? {
  first = try try @first.get(key)
  if @next[first] is none { first } else { none }
}

fn Queues.pop(edit self, key: Twins) -> Size? {
  edit first = try @first.get(key)
  replace(edit first, @next[try first])
}
