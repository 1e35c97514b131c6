import ./samples { SampleLine, document_of }

// Returns the lines that repeating a move visits.
fn walk(code: Str, start: Int, move: Move) -> List<Int> {
  document = document_of(code)
  var visited = List<Int>()
  while destination(document, visited.last() else start, move) is some(line) { visited.push(line) }
  visited
}

test "moves follow the structure" {
  expect walk(samples.total, 6, :parent) == [5, 2, 0]
  expect walk(samples.total, 2, :first_child) == [3, 4]
  expect walk(samples.total, 1, :next) == [2, 9]
  expect walk(samples.total, 9, :previous) == [2, 1]
  expect walk(samples.total, 3, :next) == [5]
  expect walk(samples.total, 13, :previous_function) == [12, 0]
}

test "a move can start on a blank line or an end" {
  expect walk(samples.total, 11, :next) == [12]
  expect walk(samples.total, 11, :previous) == [0]
  expect walk(samples.total, 11, :first_child) == []
  expect walk(samples.total, 8, :next) == [9]
  expect walk(samples.total, 8, :previous) == [1]
  expect walk(samples.total, 8, :parent) == [2, 0]
}

test "mistakes are visited in order" {
  code = "fn a()|x +|end x|fn b()|while y|x"
  expect walk(code, 0, :next_mistake) == [1, 2, 3, 4]
  expect walk(code, 5, :previous_mistake) == [4, 3, 2, 1]
  expect walk(samples.total, 0, :next_mistake) == []
}

test "every function can be reached, whatever is between them" (lines: List<SampleLine>) {
  var functions = List<Int>()
  for at, line in lines {
    if line.code is :function | :half_function { functions.push(at + 1) }
  }

  expect walk("\n" + samples.program(lines), 0, :next_function) == functions
}
