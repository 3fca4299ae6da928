// Three threads keep reading a range of ports, while a fourth moves it now and then. A move takes
// two calls with a pause between them, so only the gate keeps a reader from seeing half of one.

import cores
import phasegate { Gate, Gates }
import tasks
import phasegate/fairness

const threads = 4

type PortRange { low: Int = 8000, high: Int = 8010 }

locked port Settings = PortRange { get_low, get_high, set_low, set_high }

fn PortRange.get_low(self) -> Int { @low }
fn PortRange.get_high(self) -> Int { @high }
fn PortRange.set_low(edit self, low: Int) { @low = low }
fn PortRange.set_high(edit self, high: Int) { @high = high }

fn main() {
  with Gates = phasegate.new_locks(stripes: threads), Settings = PortRange {} {
    gate = Gate.new(is_traced: true)
    cores.each(threads, thread => {
      if thread == 0 { keep_moving(gate) } else { keep_reading(gate, thread) }
    })

    summary = fairness.check(gate.take_trace() else panic("it's traced"))
    Console.print(
      "fair: {summary.admitted} admissions and {summary.writing_turns_ended} writing turns"
    )
  }
}

fn keep_reading(gate: Gate, thread: Int) {
  loop {
    _pass = gate.read(thread, 10s)  // This thread is inside until the end of the block.
    low = Settings.get_low()
    if Settings.get_high() != low + 10 { panic("saw half of a move") }
    if low >= 8300 { return }
    pause()
  }
}

fn keep_moving(gate: Gate) {
  for _ in 0..3 {
    // The readers carry on while this looks, but no other writer can change what it sees.
    looking = gate.read_upgradable(10s)
    low = Settings.get_low() + 100
    pause()

    match looking.upgrade(10s) {
      :upgraded(writing) => {
        Settings.set_low(low)
        pause()
        Settings.set_high(low + 10)

        // The readers are let back in, and the range stays as it was written.
        _reading = writing.downgrade()
        Console.print("moved to {Settings.get_low()}-{Settings.get_high()}")
      }
      :gave_up(_still_looking, why) => fail why
    }
  }
}

fn pause() { _ = tasks.sleep(1ms) }
