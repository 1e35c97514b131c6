// Finds the lines that an edit replaces and writes again. Spaces at a line's ends don't count.
import ./document { Line }
import ./tokens

// Returns, for each of the `made` lines, the index of the `touched` one that it repeats. The first
// two stay together if they have one id already, and so do the last two.
pub fn origins(touched: [Line], made: [Line]) -> List<Size?> {
  var pairing = Pairing(touched, made)
  for (from, to) in [(0, 0), (touched.size - 1, made.size - 1)] {
    if touched[from].id == made[to].id { pairing.pair(from, to) }
  }

  pairing.pair_in_order()
  pairing.now.map(row => row.partner)
}

// Lines with the same code have the same number, so that each text is read only once.
type Code = blank | dropped | written(Size)

// One line. `partner` is the index of the line that it's paired with, on the edit's other side.
data Row { code: Code, partner: Size? = none }

fn Row.is_free(self) -> Bool { @code is :written(_) and @partner is none }

// The lines before and after the edit.
type Pairing { was: List<Row>, now: List<Row> }

fn Pairing.new(touched: [Line], made: [Line]) -> Pairing {
  var numbers = Map<Str, Size>()
  for at, line in made { numbers[tokens.trim(line.text)] = at }
  Pairing { was: rows_of(touched, numbers), now: rows_of(made, numbers) }
}

fn rows_of(lines: [Line], numbers: Map<Str, Size>) -> List<Row> {
  lines.map(line => Row { code: number_code(line, numbers) })
}

fn number_code(line: Line, numbers: Map<Str, Size>) -> Code {
  code = tokens.trim(line.text)
  if code.is_empty() { return :blank }
  :written(numbers.get(code) else return :dropped)
}

// Does nothing unless both lines are free, and have the same code.
fn Pairing.pair(edit self, from: Int, to: Int) {
  if @was[from].is_free() and @now[to].is_free() and @was[from].code == @now[to].code {
    @was[from].partner = to
    @now[to].partner = from
  }
}

// Pairs the first free lines that have the same code, then the second ones, and so on.
fn Pairing.pair_in_order(edit self) {
  var waiting = Queues(@was.map(row => if row.is_free() { row.code } else { none }))
  for to in 0..@now.size {
    if @now[to].is_free() and waiting.pop(@now[to].code) is some(from) { @pair(from, to) }
  }
}

// The indexes that have each key, in order. They're chained, since a list for each key would take
// several times the memory.
type Queues { first: Map<Code, Size?>, next: List<Size?> }

fn Queues.new(keys: [Code?]) -> Queues {
  var first = Map<Code, Size?>(), next = List<Size?>.filled(keys.size, none)
  for at in reverse 0..keys.size {
    if keys[at] is some(key) { next[at] = replace(edit first.get_or_insert(key, none), at) }
  }

  Queues { first, next }
}

fn Queues.pop(edit self, key: Code) -> Size? {
  edit first = try @first.get(key)
  replace(edit first, @next[try first])
}
