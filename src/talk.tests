import clock { FakeClock }

fn session_with_long_outline() -> Session {
  var session = Session()
  _ = answer_line(
    edit session,
    (`{"id":1,"op":"open","doc":"a","text":"` + `x\n`.repeat(1000) + `"}`).bytes,
  )
  _ = answer_line(edit session, `{"id":2,"op":"outline","doc":"a","count":1000}`)
  session
}

test "a batch ends with the entry that takes it to 4 KiB" with Clock = FakeClock { frozen: true } {
  var session = session_with_long_outline()
  batch = next_batch(edit session)
  last_entry = batch.lines().last() else panic("the batch is empty")
  expect batch.size - last_entry.size - 1 < 4096 <= batch.size
}

// The clock moves on by a millisecond whenever it's read.
test "a batch of slow entries ends after 2 ms" with Clock = FakeClock { step: 1 } {
  var session = session_with_long_outline()
  expect next_batch(edit session).lines().size == 2
}
