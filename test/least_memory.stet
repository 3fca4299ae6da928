// Under the least limit on memory that README.md gives, work may be stopped anywhere, and its
// cleanups still have to fit, however many stripes they go round.

import phasegate { Gate, Gates, ReadPass }
import tasks
import phasegate/fairness

type Use =
  | read
  | write
  | try_write
  | upgrade
  | try_upgrade
  | upgrade_reader
  | try_upgrade_reader
  | downgrade
  | own_gate
  | take_trace
  | enter_all

// `sixteenths` of the limit are used up before the visit. If that's odd, the rest goes during it.
data Trial { use: Use, limit: Int, sixteenths: Int }

fn main() {
  for (stripes, kilobytes) in [
    (1, 6),
    (64, 6),
    (65, 6),
    (256, 8),
    (1000, 6),
    (1000, 16),
    (5000, 6),
  ] {
    with Gates = phasegate.new_locks(stripes) {
      for use in Use.all {
        for sixteenths in 0..=16 {
          trial = Trial { use, limit: kilobytes << 10, sixteenths }
          for is_traced in [false, true] {
            for is_busy in [false, true] { trial.check(stripes, is_traced, is_busy) }
          }
        }
      }
    }
  }
}

// A round needs the most memory when every stripe has a trace to carry or a reader inside.
fn Trial.check(self, stripes: Int, is_traced: Bool, is_busy: Bool) {
  gate = Gate.new(is_traced)
  var readers = List<ReadPass>()
  for thread in 0..stripes {
    for _ in 0..2 { gate.read(thread).leave() }
    if is_busy { readers.push(gate.read(thread)) }
  }

  tasks.isolated(limits: tasks.Limits { memory: @limit }, () => {
    var ballast = List.filled(@limit * @sixteenths / 16, u8(1))
    @visit(gate, edit ballast) catch :timed_out {}
  }) catch tasks.StopReport(_) {
    if @sixteenths == 0 and @should_fit() { panic("{@use} didn't fit by itself") }
  }

  // Nobody is still inside, in line or closing the stripes.
  readers.clear()
  gate.write(0s).leave()
  for _ in 0..2 { gate.read(0, 0s).leave() }
  trace = gate.take_trace() else return
  if trace.last()?.visit.stripe != 1 { panic("the stripe didn't open again") }
  if @use is not :take_trace { _ = fairness.check(trace) }
}

// `take_trace` also needs memory for the events, and `enter_all` for its lists.
fn Trial.should_fit(self) -> Bool {
  match @use {
    :take_trace => false
    :enter_all => @limit >= 8 << 10
    else => true
  }
}

fn Trial.visit(self, gate: Gate, edit ballast: List<u8>) {
  match @use {
    :read => @stay(gate.read(0), edit ballast)
    :write => @stay(gate.write(50us), edit ballast)
    :try_write => @stay(gate.write(0s), edit ballast)
    :upgrade => @stay(gate.read_upgradable().upgrade(50us), edit ballast)
    :try_upgrade => @stay(gate.read_upgradable().upgrade(0s), edit ballast)
    :upgrade_reader => @stay(gate.read(0).upgrade(50us), edit ballast)
    :try_upgrade_reader => @stay(gate.read(0).upgrade(0s), edit ballast)
    :downgrade => @stay(gate.write(50us).downgrade(), edit ballast)
    :own_gate => @stay(Gate.new(is_traced: true), edit ballast)
    :enter_all => {
      own = Gate.new(is_traced: true)
      pass = phasegate.enter_all([own.to_read(), gate.to_write()], 0, 50us) catch e { fail e.why }
      @stay(pass, edit ballast)
    }
    :take_trace => {
      _pass = gate.read_upgradable()
      @stay(gate.take_trace(), edit ballast)
    }
  }
}

fn Trial.stay<T>(self, _held: T, edit ballast: List<u8>) {
  if @sixteenths % 2 == 1 {
    for _ in 0..4 * @limit { ballast.push(1) }
  }
}
