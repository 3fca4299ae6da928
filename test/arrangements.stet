// Locks that aren't provided as `new_locks` returned them have to be refused. This tries every
// short list that can be made from the locks of two such calls, and every small change to a longer
// one.
//
// An arrangement lists its locks by number. Those of the second call follow those of the first.

import phasegate { Gate, Gates, Lock, WritePass }
import ../tests/rerun

const refusal = "the locks aren't as `new_locks` returned them"
const refusal_of_older_gate = "its locks were mixed"

// The locks are arranged before there's a gate, or once a gate has a writer inside.
type Timing = early | late

fn main() {
  if rerun.numbers() is some(numbers) {
    (timing, size, order) = (numbers[0], numbers[1], numbers[2..])
    if Timing.all[timing] is :early { make_gate(size, order) } else { write_twice(size, order) }
    return
  }

  for order in all_orders(size: 3) { check(3, order) }
  for order in small_changes(size: 6) { check(6, order) }
}

fn check(size: Int, order: [Int]) {
  // A new gate needs all of one call's locks in order, and no others.
  is_whole = [0, size].any(first => order == List.filled_by(size, at => first + at))
  expect_outcome(:early, size, order, if is_whole { "made a gate" } else { none })

  // An older one may go on only if it still reaches its own desk and stripes.
  is_harmless = List.filled_by(size - 1, at => at + 1).all(key => order[key % order.size] == key)
  expect_outcome(:late, size, order, if is_harmless { "kept out" } else { none })
}

// `output` is none if the locks have to be refused.
fn expect_outcome(timing: Timing, size: Int, order: [Int], output: Str?) {
  ran = rerun.with_numbers([Int(timing), size] + order)
  is_right = if output is some(line) {
    ran.code() == 0 and ran.unchecked_output.trim() == line
  } else {
    is_refused =
      ran.error.contains(refusal) or (timing is :late and ran.error.contains(refusal_of_older_gate))
    ran.code() != 0 and ran.unchecked_output.is_empty() and is_refused
  }

  if not is_right {
    panic("{order}, {timing}: {ran.unchecked_output.utf8_lossy()} {ran.error.utf8_lossy()}")
  }
}

fn make_gate(size: Int, order: [Int]) {
  with Gates = arrange(phasegate.new_locks(stripes: size - 2), order) {
    gate = Gate.new()
    say("made a gate")
    for thread in 0..8 { gate.read(thread).leave() }
    gate.write().leave()
  }
}

fn write_twice(size: Int, order: [Int]) {
  // The gate has to outlive two `with`s, and so needs one more around it.
  with Gates = phasegate.new_locks(stripes: 1) {
    var locks = phasegate.new_locks(stripes: size - 2)
    var gates = List<Gate>()
    with Gates = edit locks { gates.push(Gate.new()) }
    var writers = List<WritePass>()
    with Gates = edit locks { writers.push(gates[0].write()) }

    with Gates = arrange(locks, order) {
      if gets_in(gates[0], stripes: size - 2) { say("got in") }
      _ = take writers
      _ = take gates
      say("kept out")
    }
  }
}

fn gets_in(gate: Gate, stripes: Int) -> Bool {
  for thread in 0..stripes {
    _reader = gate.read(thread, 0s) catch _ { continue }
    return true
  }

  _writer = gate.write(0s) catch _ { return false }
  true
}

fn arrange(take locks: List<Lock>, order: [Int]) -> List<Lock> {
  locks.append(phasegate.new_locks(stripes: locks.size - 2))
  var unused = List<Lock?>()
  for lock in take locks { unused.push(lock) }

  var arranged = List<Lock>()
  for number in order {
    arranged.push(unused[number].take() else panic("it's used twice"))
  }

  arranged
}

// Every list that has up to one lock more than a whole one.
fn all_orders(size: Int) -> List<List<Int>> {
  numbers = List.filled_by(2 * size, number => number)
  var orders = List<List<Int>>(), longest: List<List<Int>> = [[]]
  for _ in 0..=size {
    longest = longest.flat_map(order => {
      numbers.filter(number => not order.has(number)).map(number => order + [number])
    })

    orders.extend(longest)
  }

  orders
}

fn small_changes(size: Int) -> List<List<Int>> {
  whole = List.filled_by(size, at => at)
  var orders: List<List<Int>> = [whole, whole + whole.map(number => size + number)]
  for at in 0..size {
    orders.push(copy whole[at..])
    orders.push(whole[at..].reversed())
    orders.push(copy whole[..=at])
    orders.push(whole[..at] + whole[at + 1..])
    for other in 0..size {
      var swapped = copy whole
      swapped.swap(at, other)
      orders.push(swapped)
      orders.push(whole[..at] + [size + other] + whole[at + 1..])
      orders.push(whole[..=at] + [size + other] + whole[at + 1..])
    }
  }

  orders
}

// A panic may come next, so the line can't wait in a buffer.
fn say(line: Str) {
  Console.print(line)
  _ = Stdout.flush()
}
