// The least limit on memory that README.md calls safe is the same for any number of stripes.

import phasegate { Gate, Gates }
import tasks
import phasegate/fairness

const least = tasks.Limits { memory: 6 << 10 }

fn main() {
  for stripes in [2000, 4096, 10_000] {
    with Gates = phasegate.new_locks(stripes) {
      gate = Gate.new(is_traced: true)
      for thread in 0..2 * stripes { gate.read(thread).leave() }
      tasks.isolated(least, () => gate.write().leave()) catch tasks.StopReport(_) {}

      gate.write(0s).leave()
      for _ in 0..100 { gate.read(0).leave() }
      trace = gate.take_trace() else panic("it's traced")
      if trace.last()?.visit.stripe != 1 { panic("the stripe didn't open again") }
      if fairness.check(trace).admitted < 2 * stripes + 101 { panic("the trace lost visits") }
    }
  }
}
