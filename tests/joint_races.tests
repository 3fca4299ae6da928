// Threads that race for several gates, which the simulator interleaves at every lock.

import cores
import phasegate { Gate, Gates }
import tasks
import phasegate/fairness
import ./helpers { Span }

const gate_count = 3

type Number = Int where 0 <= it < gate_count

// Who is inside a gate, as the threads themselves see it.
data Room { readers: Int = 0, writers: Int = 0 }

type House { rooms: List<Room> = List.filled(gate_count, Room {}) }

locked port Inside = House { add }

fn House.add(edit self, gate: Number, is_write: Bool, count: Int) {
  edit room = @rooms[gate]
  if is_write { room.writers += count } else { room.readers += count }
  expect room.writers == 0 or room.readers + room.writers == 1
}

with Gates = phasegate.new_locks(stripes: 2), Inside = House {}

data Want { gate: Number, is_write: Bool }

type Wants = List<Want> where it.size <= 4

// A joint pass may leave or downgrade one gate halfway through its stay.
type Change = leave(Number) | downgrade(Number)
type Deed = joint(Wants, Change?) | single(Want) | upgrade(Number) | read_then_write(Number)

data Plan { deed: Deed, stays: Span = :short, waits: Span? = none }

type Plans = List<Plan> where it.size <= 3

// Runs each list on a thread. A deadlock would leave some of them waiting forever.
fn race(threads: [List<Plan>], is_traced: [Bool]) {
  gates = is_traced.map(Gate.new)
  for gate in gates { gate.read(0).leave() }  // One stripe starts out open.
  numbers = List.filled_by(threads.size, thread => thread)
  _ = simulate(only: [], () => cores.map(numbers, thread => {
    for plan in threads[thread] {
      run(gates, thread, plan) catch why { expect why == :timed_out and plan.waits is not none }
    }

    true
  }))

  // Nobody is still counted as inside or in line.
  for gate in gates {
    expect gate.write(0s) succeeds
    expect gate.read(0, 0s) succeeds
    if gate.take_trace() is some(events) { expect fairness.check(events) succeeds }
  }
}

fn run(gates: [Gate], thread: Int, plan: Plan) fails phasegate.GaveUp {
  timeout = plan.waits?.time else forever
  match plan.deed {
    :joint(wants, change) => {
      list = wants.map(want => mark(gates[want.gate], want.is_write))
      var pass = phasegate.enter_all(list, thread, timeout) catch held_up {
        place = held_up.place else panic("an empty list was held up")
        expect wants.find_where(want => want.gate == wants[place].gate) == place
        fail held_up.why
      }

      stay(plan, wants)
      match change {
        some(:leave(gate)) => {
          expect pass.leave_gate(gates[gate]) == wants.any(want => want.gate == gate)
          stay(plan, wants.filter(want => want.gate != gate))
        }
        some(:downgrade(gate)) => {
          expect pass.downgrade(gates[gate]) == wants.any(want => want.gate == gate)
          stay(plan, wants.map(want => Want {
            ..want,
            is_write: want.is_write and want.gate != gate,
          }))
        }
        none => {}
      }
    }
    :single(want) if want.is_write => {
      _pass = gates[want.gate].write(timeout)
      stay(plan, [want])
    }
    :single(want) => {
      _pass = gates[want.gate].read(thread, timeout)
      stay(plan, [want])
    }
    :upgrade(gate) => {
      reading = gates[gate].read_upgradable(timeout)
      stay(plan, [Want { gate, is_write: false }])
      match reading.upgrade(timeout) {
        :upgraded(_writing) => stay(plan, [Want { gate, is_write: true }])
        :gave_up(_reading, why) => fail why
      }
    }
    :read_then_write(gate) => {
      reading = gates[gate].read(thread, timeout)
      stay(plan, [Want { gate, is_write: false }])
      outcome = reading.upgrade(timeout)
      stay(plan, [Want { gate, is_write: outcome is :upgraded(_) }])
    }
  }
}

fn mark(gate: Gate, is_write: Bool) -> phasegate.Request {
  if is_write { gate.to_write() } else { gate.to_read() }
}

// Spends some time in each room that's listed.
fn stay(plan: Plan, wants: [Want]) {
  count_in(wants, 1)
  if plan.stays is not :instant { _ = tasks.sleep(plan.stays.time) }
  count_in(wants, -1)
}

fn count_in(wants: [Want], count: Int) {
  for gate in 0..gate_count {
    if wants.any(want => want.gate == gate) {
      Inside.add(gate, wants.has(Want { gate, is_write: true }), count)
    }
  }
}

fn joint(order: [Number], is_write: Bool) -> Plan {
  Plan { deed: :joint(order.map(gate => Want { gate, is_write }), none) }
}

test "threads on any errands at several gates finish, and keep each gate's rules" (
  a: Plans,
  b: Plans,
  c: Plans,
  d: Plans,
  is_traced: [Bool; gate_count],
) {
  race([a, b, c, d], is_traced)
}

test "callers list the gates in opposite orders, among writers or upgraders of one" {
  is_write = each(false, true)
  is_upgrading = each(false, true)
  singles = List.filled_by(2, gate => Plan {
    deed: if is_upgrading { :upgrade(gate) } else { :single(Want { gate, is_write: true }) },
  })

  race(
    [
      List.filled(2, joint([0, 1, 2], is_write)),
      List.filled(2, joint([2, 1, 0], is_write)),
      singles,
      singles.reversed(),
    ],
    [false, each(false, true), false],
  )
}

test "callers give up partway while others wait behind them" {
  impatient = Plan { ..joint([2, 1, 0], each(false, true)), waits: each(:instant, :short) }
  holder = Plan { deed: :single(Want { gate: 2, is_write: true }) }
  race(
    [[holder, holder], [impatient, impatient], [joint([1, 0], false)], [joint([0, 1], true)]],
    [each(false, true), false, false],
  )
}
