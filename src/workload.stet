// Keeps one editor's large text from holding up the other editors' questions.
import cores
import server/listener

// Parsing less than this takes a few milliseconds at most.
const large_size = 64 << 10

// Runs `work`, which reads `size` bytes, on a helper thread if that's a lot. Fails with `:aborted`
// if the connection is canceled first.
pub inline fn run<R: Copy + Owned, E: Copy>(size: Size, work: pure fn() -> R fails E) -> R
    fails E | listener.EndReason {
  if size < large_size { return work() }
  cores.compute(work) else fail listener.EndReason.aborted
}

// Does the same for a question, which is answered even if the connection is canceled meanwhile.
pub inline fn search<R: Copy + Owned, E: Copy>(size: Int, work: pure fn() -> R fails E) -> R
    fails E {
  if size < large_size { return work() }
  cores.compute(work) else work()
}
