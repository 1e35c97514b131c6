// Keeps one editor's large text from holding up the other editors, or ending their connections.
import cores
import tasks
import server/listener
import ./refusal { Refusal }

// Parsing anything smaller takes a few milliseconds at most, so it needs no helper thread.
pub fn is_large(size: Int) -> Bool { size >= 64 << 10 }

// Runs `work` that takes in a text of `size` bytes, and so may be refused. It's on a helper thread
// if the text is large, and fails with `:aborted` if the connection is canceled first.
//
// A check for room can't foresee what other editors will take meanwhile. So if memory runs out,
// only the work is stopped, and this fails with `:server_full`.
pub inline fn run_or_refuse<R: Copy + Owned, E: Copy>(size: Size, work: pure fn() -> R fails E) -> R
    fails E | Refusal | listener.EndReason {
  tasks.isolated(() => {
    if not is_large(size) { return work() }
    cores.compute(work) else fail listener.EndReason.aborted
  }) catch tasks.StopReport(report) {
    if report.reason is :memory { fail Refusal.server_full }
    fail listener.EndReason.stopped(report.reason)
  }
}

// Runs `work` that answers a question by reading `size` bytes, and is never refused. It uses a
// helper thread in the same way, but starts again on this one if the connection is canceled
// meanwhile.
pub inline fn run_to_the_end<R: Copy + Owned, E: Copy>(size: Int, work: pure fn() -> R fails E) -> R
    fails E {
  if not is_large(size) { return work() }
  cores.compute(work) else work()
}
