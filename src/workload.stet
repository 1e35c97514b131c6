// Keeps one editor's large text from holding up the other editors, or ending their connections.
import cores
import tasks
import server/listener
import ./refusal { Refusal }

// Parsing less than this takes a few milliseconds at most.
pub const large_size = 64 << 10

// Runs `work`, which reads `size` bytes, on a helper thread if that's a lot. Fails with `:aborted`
// if the connection is canceled first.
//
// A check for room can't foresee what other editors will take meanwhile. So if memory runs out,
// only the work is stopped, and this fails with `:server_full`.
pub inline fn run<R: Copy + Owned, E: Copy>(size: Size, work: pure fn() -> R fails E) -> R
    fails E | Refusal | listener.EndReason {
  tasks.isolated(() => {
    if size < large_size { return work() }
    cores.compute(work) else fail listener.EndReason.aborted
  }) catch tasks.StopReport(report) {
    if report.reason is :memory { fail Refusal.server_full }
    fail listener.EndReason.stopped(report.reason)
  }
}

// Uses a helper thread in the same way for a question, which is answered even if the connection is
// canceled meanwhile.
pub inline fn search<R: Copy + Owned, E: Copy>(size: Int, work: pure fn() -> R fails E) -> R
    fails E {
  if size < large_size { return work() }
  cores.compute(work) else work()
}
