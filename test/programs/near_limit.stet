// Work at traced gates, in a process that's near its limit on memory. near_limit.sh runs this with
// the kind of work, and how many MiB of other data to hold.

import phasegate { Gate, Gates }
import tasks
import phasegate/events { Event, Visit }
import phasegate/fairness { Summary }

type Work = writes | overlapping_reads | upgrades | joint_writes

fn main() {
  [name, size] = Env.args() else panic("give the work and a size")
  work = Work.from_name("{name}") else panic("there's no such work")
  bytes = (size.to_int() else panic("the size isn't a number")) << 20
  with Gates = phasegate.new_locks(stripes: 4) {
    gates = List.filled_by(2, _ => Gate.new(is_traced: true))
    var data = List.filled(bytes, u8(1))
    tasks.isolated(() => {
      for _ in 0..2_000_000 { work.do_round(gates) }
    }) catch tasks.StopReport(_) {
      Console.print("stopped beside {data.size} bytes of {data[0]}")
    }

    data = []
    for gate in gates {
      summary = check_all_have_left(gate)
      if work is :writes | :joint_writes and summary.writing_turns_ended != summary.admitted {
        panic("a writing turn never ended")
      }
    }
  }
}

fn Work.do_round(self, gates: [Gate]) {
  match self {
    :writes => gates[0].write().leave()
    :overlapping_reads => { _both = (gates[0].read(0), gates[0].read(0)) }
    :upgrades => if gates[0].read(0).upgrade() is :upgraded(writing) { writing.downgrade().leave() }
    :joint_writes => phasegate.enter_all(gates.map(gate => gate.to_write()), 0).leave()
  }
}

fn check_all_have_left(gate: Gate) -> Summary {
  trace = gate.take_trace() else []
  if not still_inside(trace).is_empty() { panic("a visit never left") }
  gate.read(0, 0s).leave()
  gate.write(0s).leave()
  fairness.check(trace)
}

fn still_inside(trace: [Event]) -> Set<Visit> {
  var inside = Set<Visit>()
  for event in trace {
    if event.action is :admitted { _ = inside.add(event.visit) }
    if event.action is :left { _ = inside.swap_remove(event.visit) }
  }

  inside
}
