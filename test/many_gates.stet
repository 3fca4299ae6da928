// What a gate costs mustn't depend on how many were made before it.

import phasegate { Gate, Gates }
import runtime
import tasks

fn main() {
  for (count, stripes) in [(100_000, 64), (1_000_000, 4)] {
    with Gates = phasegate.new_locks(stripes) {
      gates = List.filled_by(count, _ => Gate.new())
      with_first = memory_after_using(gates[0])
      if memory_after_using(gates[count - 1]) > with_first + with_first / 4 {
        panic("the last gate took more memory than the first")
      }
    }
  }
}

fn memory_after_using(gate: Gate) -> Int {
  gate.read(0).leave()
  tasks.isolated(() => gate.write(0s).leave())
  _ = tasks.sleep(50ms)  // The figure is from a sample.
  runtime.read(:memory) else panic("the runtime doesn't know its memory")
}
