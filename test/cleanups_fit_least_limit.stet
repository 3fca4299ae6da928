// Under the least limit on memory that README.md gives, work may be stopped anywhere, and its
// cleanups still have to fit, however many stripes they go round.

import phasegate { Gate, Gates, ReadPass }
import tasks
import phasegate/fairness
import ../tests/helpers { reopen_and_take_trace }
import ../tests/uses { Use }

// `sixteenths` of the limit are used up before the visit. If that's odd, the rest goes during it.
data Trial { use: Use, limit: Int, sixteenths: Int, timeout: Duration = 50us, reads_after: Int = 2 }

fn main() {
  for (stripes, kilobytes) in [
    (1, 6),
    (64, 6),
    (65, 6),
    (256, 8),
    (1000, 6),
    (1000, 16),
    (5000, 6),
  ] {
    with Gates = phasegate.new_locks(stripes) {
      for use in Use.all {
        for sixteenths in 0..=16 {
          trial = Trial { use, limit: kilobytes << 10, sixteenths }
          for is_traced in [false, true] {
            for is_busy in [false, true] { trial.check(stripes, is_traced, is_busy) }
          }
        }
      }
    }
  }

  // With this many stripes, there's only time for the plainest trial.
  trial = Trial { use: :write, limit: 6 << 10, sixteenths: 0, timeout: forever, reads_after: 100 }
  for stripes in [2000, 4096, 10_000] {
    with Gates = phasegate.new_locks(stripes) {
      trial.check(stripes, is_traced: true, is_busy: false)
    }
  }
}

// A round needs the most memory when every stripe has a trace to carry or a reader inside.
fn Trial.check(self, stripes: Int, is_traced: Bool, is_busy: Bool) {
  gate = Gate.new(is_traced)
  var readers = List<ReadPass>()
  for thread in 0..stripes {
    for _ in 0..2 { gate.read(thread).leave() }
    if is_busy { readers.push(gate.read(thread)) }
  }

  tasks.isolated(limits: tasks.Limits { memory: @limit }, () => {
    var ballast = List.filled(@limit * @sixteenths / 16, u8(1))
    @use.visit(gate, @timeout, () => @stay(edit ballast)) catch :timed_out {}
  }) catch tasks.StopReport(_) {
    if @sixteenths == 0 and @should_fit() { panic("{@use} didn't fit by itself") }
  }

  // Nobody is still inside, in line or closing the stripes.
  readers.clear()
  gate.write(0s).leave()
  trace = reopen_and_take_trace(gate, thread: 0, reads: @reads_after) else return
  if @use is not :take_trace and fairness.check(trace).admitted < 2 * stripes + 1 + @reads_after {
    panic("the trace lost visits")
  }
}

// `take_trace` also needs memory for the events, and `enter_all` for its lists.
fn Trial.should_fit(self) -> Bool {
  match @use {
    :take_trace => false
    :enter_all => @limit >= 8 << 10
    else => true
  }
}

fn Trial.stay(self, edit ballast: List<u8>) {
  if @sixteenths % 2 == 1 {
    for _ in 0..4 * @limit { ballast.push(1) }
  }
}
