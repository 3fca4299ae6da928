// Times a visit to the gate, with an empty stay, as the threads and the share of writes vary.

import cores
import phasegate { Gate, Gates }

// Each thread writes on one visit in `write_every`, or never if that's none.
data Load { threads: Int, stripes: Int, write_every: Int? = none, visits: Int = 2_000_000 }

fn main() {
  threads = cores.count()
  report(Load { threads: 1, stripes: 1 })
  report(Load { threads: 1, stripes: 1, write_every: 1 })
  report(Load { threads, stripes: 1 })
  report(Load { threads, stripes: threads })
  report(Load { threads, stripes: threads, write_every: 1000 })
  report(Load { threads, stripes: threads, write_every: 100 })
  report(Load { threads, stripes: threads, write_every: 1, visits: 50_000 })
}

fn report(load: Load) {
  with Gates = phasegate.new_locks(load.stripes) {
    gate = Gate.new()
    start = Clock.monotonic()
    cores.each(load.threads, thread => {
      for visit in 0..load.visits {
        if load.write_every is some(period) and visit % period == 0 {
          gate.write().leave()
        } else {
          gate.read(thread).leave()
        }
      }
    })

    nanoseconds = (Clock.monotonic() - start).micros() * 1000 / load.visits
    writes = if load.write_every is some(period) { "1 write in {period}" } else { "no writes" }
    Console.print("{load.threads} threads, {load.stripes} stripes, {writes}: {nanoseconds} ns")
  }
}
