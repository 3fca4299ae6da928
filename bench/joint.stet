// Times reading two gates by `enter_all` and by nested calls, and then a call on many idle gates.

import cores
import phasegate { Gate, Gates }

const visits = 2_000_000

type Way = nested | together | together_with_timeout

fn main() {
  for threads in [1, cores.count()] {
    for way in Way.all { report_two_gates(threads, way) }
  }

  for count in [10_000, 1_000_000] { report_many_gates(count) }
}

fn report_two_gates(threads: Int, way: Way) {
  with Gates = phasegate.new_locks(stripes: threads) {
    (a, b) = (Gate.new(), Gate.new())
    start = Clock.monotonic()
    cores.each(threads, thread => {
      for _ in 0..visits {
        match way {
          :nested => {
            _outer = a.read(thread) catch why { panic("{why}") }
            _inner = b.read(thread) catch why { panic("{why}") }
          }
          :together => phasegate.enter_all([b.to_read(), a.to_read()], thread).leave()
          :together_with_timeout =>
            phasegate.enter_all([b.to_read(), a.to_read()], thread, 1s).leave()
        }
      }
    })

    nanoseconds = (Clock.monotonic() - start).micros() * 1000 / visits
    Console.print("{threads} threads, two gates, {way}: {nanoseconds} ns")
  }
}

fn report_many_gates(count: Size) {
  with Gates = phasegate.new_locks(stripes: cores.count()) {
    gates = List.filled_by(count, _ => Gate.new())
    list = gates.map(gate => gate.to_write()).reversed()
    start = Clock.monotonic()
    phasegate.enter_all(list, 0, 0s).leave()
    Console.print("writing {count} idle gates: {Clock.monotonic() - start}")
  }
}
