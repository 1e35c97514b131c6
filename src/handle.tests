test "a handle reads back" (
  key: Size,
  line_id: Size,
  view: View?,
  words_said: Size,
  version: Size,
  expanded: Size?,
  defined: (Size, Kind, Size)?,
) {
  definition = defined.map(((line, kind, rank)) => {
    Subject.definition(Definition { line_id: line, name: "é_2", kind, rank })
  })

  subject = definition else expanded.map(line => Subject.expanded(line))
  handle = Handle {
    key,
    line_id,
    resume: view.map(one => Resume { view: one, words_said, version, subject }),
  }

  expect Handle.read("{handle}") == handle
}

expect Handle.read(
  each("", "1", "1-", "x-1", "1-1-", "1-1-nearby-0-1", "1-1-onward-0-1-x", "1-1-onward-0-1-1-1")
) is none

expect Handle.read("1-1-definition-0-1-" + each("1-x-variable", "1-x-verb-0", "1-x-variable-0-0"))
  is none
