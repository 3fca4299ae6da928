// Runs every kind of visit on real threads, with timeouts, while another thread checks the trace.

import cores
import phasegate { Gate, Gates }
import random
import tasks
import phasegate/fairness
import ../tests/helpers { trace_of }

const visitors = 6
const visits = 20_000

// A write takes two calls, so only the gate keeps a reader from seeing half of one.
type Pair { first: Int = 0, second: Int = 0, finished: Int = 0 }

locked port Shared = Pair { first_now, second_now, set_first, set_second, finish, is_finished }

fn Pair.first_now(self) -> Int { @first }
fn Pair.second_now(self) -> Int { @second }
fn Pair.set_first(edit self, value: Int) { @first = value }
fn Pair.set_second(edit self, value: Int) { @second = value }
fn Pair.finish(edit self) { @finished += 1 }
fn Pair.is_finished(self) -> Bool { @finished == visitors }

fn main() {
  // With 300 stripes, some share a lock in the runtime.
  for stripes in [1, 4, 300] {
    for is_traced in [false, true] { run(stripes, is_traced) }
  }
}

fn run(stripes: phasegate.StripeCount, is_traced: Bool) {
  with Gates = phasegate.new_locks(stripes), Shared = Pair {} {
    gate = Gate.new(is_traced)
    cores.each(visitors + Int(is_traced), thread => {
      if thread == visitors { audit(gate) } else { visit_often(gate, thread) }
    })

    gate.write(0s).leave()
  }
}

fn visit_often(gate: Gate, thread: Int) {
  var rng = random.new(thread)
  for _ in 0..visits {
    timeout = [forever, forever, 0s, 20us][rng.below(4)]
    visit(gate, thread, rng.below(20), timeout) catch why {
      if timeout == forever { panic("a wait with no limit ended: {why}") }
    }
  }

  Shared.finish()
}

fn visit(gate: Gate, thread: Int, kind: Int, timeout: Duration) {
  match kind {
    0 => {
      writing = gate.write(timeout)
      written = write_after(look())
      _reading = writing.downgrade()
      if look() != written { panic("a writer got in during a downgrade") }
    }
    1 => {
      reading = gate.read_upgradable(timeout)
      seen = look()
      if reading.upgrade(timeout) is :upgraded(_writing) { _ = write_after(seen) }
    }
    2 => {
      reading = gate.read(thread, timeout)
      seen = look()
      match reading.upgrade(timeout) {
        :upgraded(_writing) => _ = write_after(seen)
        :gave_up(_reading, _) => if look() != seen { panic("a writer got in beside a reader") }
      }
    }
    else => {
      _reading = gate.read(thread, timeout)
      _ = look()
    }
  }
}

fn look() -> Int {
  first = Shared.first_now()
  if Shared.second_now() != first { panic("a reader saw half of a write") }
  first
}

fn write_after(seen: Int) -> Int {
  if look() != seen { panic("two writers were inside") }
  Shared.set_first(seen + 1)
  Shared.set_second(seen + 1)
  seen + 1
}

fn audit(gate: Gate) {
  var checker = fairness.Checker.new()
  loop {
    is_last_piece = Shared.is_finished()
    checker.add(trace_of(gate))
    if is_last_piece { break }
    if tasks.sleep(1ms) is not :woke { panic("the check was canceled") }
  }

  summary = checker.finish()
  if summary.writing_turns_ended != look() { panic("a write was lost") }
  if summary.admitted + summary.gave_up < visitors * visits { panic("the trace lost visits") }
  Console.print("{summary}")
}
