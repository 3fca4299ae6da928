// Work at gates, in a process that's near its limit on memory. test/full_process_leaves_gates.sh
// runs this with the kind of work, and a size in MiB.

import phasegate { Gate, Gates }
import runtime
import tasks { Notify }
import phasegate/events { Event, Visit }
import phasegate/fairness { Summary }

// These go round and round beside that much other data, until the trace has filled the process.
type Loop = writes | overlapping_reads | upgrades | joint_writes | reads_and_writes

// These get into place first. Then the process is filled to that size, and they all have to leave.
type Crowd = on_stripes | handed_over | waiters | own_gates | many_stripes

fn main() {
  [name, size] = Env.args() else panic("give the work and a size")
  bytes = (size.to_int() else panic("the size isn't a number")) << 20
  if Loop.from_name("{name}") is some(work) { return work.run(bytes) }

  crowd = Crowd.from_name("{name}") else panic("there's no such work")
  crowd.run(bytes)
}

fn Loop.run(self, bytes: Size) {
  with Gates = phasegate.new_locks(stripes: 4) {
    gates = List.filled_by(2, _ => Gate.new(is_traced: true))
    var data = List.filled(bytes, u8(1))
    tasks.isolated(() => {
      for _ in 0..2_000_000 { @do_round(gates) }
    }) catch tasks.StopReport(_) {
      Console.print("stopped beside {data.size} bytes of {data[0]}")
    }

    data = []
    for gate in gates {
      summary = check_all_have_left(gate)
      if self is :writes | :joint_writes and summary.writing_turns_ended != summary.admitted {
        panic("a writing turn never ended")
      }
    }
  }
}

fn Loop.do_round(self, gates: [Gate]) {
  match self {
    :writes => gates[0].write().leave()
    :overlapping_reads => { _both = (gates[0].read(0), gates[0].read(0)) }
    :upgrades => if gates[0].read(0).upgrade() is :upgraded(writing) { writing.downgrade().leave() }
    :joint_writes => phasegate.enter_all(gates.map(gate => gate.to_write()), 0).leave()
    :reads_and_writes => {
      for thread in 0..8 { gates[0].read(thread).leave() }
      gates[0].write().leave()
    }
  }
}

fn Crowd.run(self, bytes: Size) {
  stripes = if self is :many_stripes { 20_000 } else { 4 }
  with Gates = phasegate.new_locks(stripes) {
    gates = [Gate.new(is_traced: true), Gate.new()]
    is_in_place = Notify.new()
    _ = tasks.cancel_when(
      () => tasks.isolated(() => @visit(gates, stripes, is_in_place)) catch tasks.StopReport(_) {},
      () => fill_process(bytes, is_in_place),
    )
    for gate in gates { _ = check_all_have_left(gate) }
  }
}

fn Crowd.visit(self, gates: [Gate], stripes: Int, is_in_place: Notify) {
  match self {
    :on_stripes | :handed_over => {
      _passes = List.filled_by(130_000, at => gates[Int(at % 10 == 0)].read(at))
      if self is :handed_over {
        for gate in gates {
          gate.write(0s).leave() catch :timed_out {}
        }
      }

      wait_for_filling(is_in_place)
    }
    :waiters => {
      var writing = some(gates[0].write())
      _ = tasks.all(
        () => {
          _ = tasks.sleep(1ms)
          wait_for_filling(is_in_place)
          writing = none
        },
        () => tasks.each_index(20_000, at => gates[0].read(at).leave() catch _ {}),
      )
    }
    :own_gates => {
      _own = List.filled_by(100_000, _ => Gate.new())
      wait_for_filling(is_in_place)
    }
    :many_stripes => {
      _passes = List.filled_by(4 * stripes, at => gates[at % 2].read(at / 2))
      wait_for_filling(is_in_place)
      for gate in gates {
        gate.write(1ms).leave() catch :timed_out {}
      }
    }
  }
}

fn wait_for_filling(is_in_place: Notify) {
  is_in_place.wake_all()
  _ = tasks.sleep(300ms)
}

// Holds the memory until it's canceled.
fn fill_process(bytes: Size, is_in_place: Notify) {
  if is_in_place.wait(forever) is not :woke { panic("the crowd was stopped too soon") }
  _ = tasks.sleep(30ms)  // The figure is from a sample.
  in_use = runtime.read(:memory) else panic("the runtime doesn't know its memory")
  data = List.filled(bytes - in_use, u8(1))
  _ = tasks.sleep(forever)
  Console.print("held {data.size} bytes of {data[0]}")
}

fn check_all_have_left(gate: Gate) -> Summary {
  trace = gate.take_trace() else []
  if not still_inside(trace).is_empty() { panic("a visit never left") }
  gate.read(0, 0s).leave()
  gate.write(0s).leave()
  fairness.check(trace)
}

fn still_inside(trace: [Event]) -> Set<Visit> {
  var inside = Set<Visit>()
  for event in trace {
    if event.action is :admitted { _ = inside.add(event.visit) }
    if event.action is :left { _ = inside.swap_remove(event.visit) }
  }

  inside
}
