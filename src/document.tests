const plenty = Extent { bytes: 1 << 20, lines: 1000 }

test "a document has to fit in its room" {
  room = Extent { bytes: 5, lines: 2 }
  expect Document(0, "ab\ncd", room).extent() == room
  expect Document(0, "ab\ncde", room) fails :too_large
  expect Document(0, "\n\n", room) fails :too_large
}

test "a line can hold 64 KiB" {
  expect Document(0, "a".repeat(65_536), plenty).lines.size == 1
  expect Document(0, "a".repeat(65_537), plenty) fails :too_large
}
