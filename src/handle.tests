test "a handle reads back" (
  key: Size,
  line_id: Size,
  view: View?,
  words_said: Size,
  version: Size,
) {
  handle = Handle {
    key,
    line_id,
    resume: view.map(one => Resume { view: one, words_said, version }),
  }

  expect Handle.read("{handle}") == handle
}

expect Handle.read(each("", "1", "1-", "x-1", "1-1-", "1-1-nearby-0-1", "1-1-around-0-1-1")) is none
