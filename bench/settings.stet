// Threads share settings behind one gate. One visit in 1,000 changes them, and the rest read them.
//
// By default the settings are one locked value. With the argument `copies`, each thread has a copy,
// and a change goes to all of them. An argument from 1 to 3 runs just that part of the load.

import cores
import phasegate { Gate, Gates }
import tasks
import phasegate/fairness

const timeout = 1s
const visits_per_change = 1000

type Version { number: Int = 0 }

locked port Settings = Version { get, set }

fn Version.get(self, _copy: Int) -> Int { @number }
fn Version.set(edit self, _copy: Int, number: Int) { @number = number }

data Load { threads: Int, visits: Int, is_traced: Bool = false }

const loads = [
  Load { threads: 4, visits: 20_000_000 },
  Load { threads: 16, visits: 1_000_000 },
  Load { threads: 4, visits: 2_000_000, is_traced: true },
]

fn main() {
  has_copies = Env.args().any(argument => argument == "copies")
  chosen = Env.args().filter_map(argument => argument.to_int())
  for index, load in loads {
    if chosen.is_empty() or chosen.has(index + 1) { run(load, has_copies) }
  }
}

fn run(load: Load, has_copies: Bool) {
  copies = if has_copies { load.threads } else { 1 }
  start = Clock.monotonic()
  with Gates = phasegate.new_locks(load.threads), Settings = List.filled(copies, Version {}) {
    gate = Gate.new(load.is_traced)
    cores.each(load.threads + Int(load.is_traced), thread => {
      if thread == load.threads { return audit(gate, load) }
      for visit in 1..=load.visits { visit_once(gate, thread, visit, copies) }
    })

    Console.print("{load.threads} threads made {Settings.get(0)} changes")
  }

  Log.line("that took {(Clock.monotonic() - start).ms()} ms")
}

fn visit_once(gate: Gate, thread: Int, visit: Int, copies: Int) {
  if visit % visits_per_change != 0 {
    _reading = gate.read(thread, timeout)
    if Settings.get(thread) < visit / visits_per_change { panic("a change was lost") }
  } else if visit / visits_per_change % 2 == 0 {
    _writing = gate.write(timeout)
    publish(Settings.get(thread) + 1, copies)
  } else {
    looking = gate.read_upgradable(timeout)
    next = Settings.get(thread) + 1
    match looking.upgrade(timeout) {
      :upgraded(writing) => {
        publish(next, copies)
        _reading = writing.downgrade()
        if Settings.get(thread) != next { panic("a writer got in during a downgrade") }
      }
      :gave_up(_still_looking, why) => fail why
    }
  }
}

fn publish(number: Int, copies: Int) {
  for at in 0..copies { Settings.set(at, number) }
}

// Checks the trace in pieces, until it has seen every request get in.
fn audit(gate: Gate, load: Load) {
  upgrades = load.visits / visits_per_change / 2
  var checker = fairness.Checker.new()
  while checker.finish().admitted < load.threads * (load.visits + upgrades) {
    if tasks.sleep(1ms) is not :woke { return }
    checker.add(gate.take_trace() else panic("it's traced"))
  }

  Console.print("{checker.finish()}")
}
