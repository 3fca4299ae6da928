// Locks that aren't provided as `new_locks` returned them have to be refused. That ends the
// process, so this runs itself once for each program.

import exec
import phasegate { Gate, Gates, Lock }
import unix

const refusal = "the locks aren't as `new_locks` returned them"

type Program = split | swap | mix | move

fn main() {
  if Env.args() is [number] {
    run(Program.all[number.to_int() else panic("it isn't a number")])
    return
  }

  :ok(path) = unix.Process.program_path() else panic("it can't find itself")
  for program in Program.all {
    ran = exec.run("{exec.any_program(path)} {Int(program)}", timeout: 60s)
    is_right = if program is :move {
      ran.code() == 0 and ran.error.contains("got in")
    } else {
      ran.code() != 0 and ran.error.contains(refusal) and not ran.error.contains("got in")
    }

    if not is_right { panic("{program} went wrong: {ran.error.utf8_lossy()}") }
  }
}

fn run(program: Program) {
  var locks = phasegate.new_locks(stripes: 4), others = phasegate.new_locks(stripes: 4)
  match program {
    :split => return write_under_halves(locks)
    :swap => locks.swap(2, 3)
    :mix => swap(edit locks[3], edit others[3])
    :move => {}
  }

  with Gates = take locks {
    gate = Gate.new()
    for thread in 0..8 { gate.read(thread).leave() }
    gate.write().leave()
    Log.line("got in")
  }
}

fn write_under_halves(take locks: List<Lock>) {
  second_half = List.filled_by(3, _ => locks.pop() else panic("there are six"))
  with Gates = take locks {
    gate = Gate.new()
    _writer = gate.write()
    with Gates = take second_half {
      _neighbor = Gate.new()
      _second_writer = gate.write(0s)
      Log.line("got in")
    }
  }
}
