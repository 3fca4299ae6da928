# phasegate
A reader-writer gate for threads and tasks. It admits them in alternating phases, all the waiting
readers together and then one writer, so neither side can starve the other. Readers register on
separately locked stripes, one of them at a time may hold the right to upgrade, and every wait can
time out. The gate holds no data: it guards whatever you do while you hold a pass, waits included.

Add it to a program with `stet add PATH/TO/phasegate local/phasegate`, and put `may use tasks` under
its entry in package.stet.

```stet
import cores
import local/phasegate { Gate, Gates }
import local/phasegate/fairness

fn main() {
  with Gates = phasegate.new_locks(stripes: 4) {
    gate = Gate.new(is_traced: true)
    cores.each(4, thread => {
      if thread == 0 {
        _pass = gate.write(1s)  // It's alone inside until the end of the block.
        Console.print("writing")
      } else {
        _pass = gate.read(thread, 1s)  // The thread's number picks its stripe.
        Console.print("reading")
      }
    })

    summary = fairness.check(gate.take_trace() else panic("it's traced"))
    Console.print("{summary.admitted} got in fairly")
  }
}
```

| Call | What it does |
|-|-|
| `new_locks(stripes)` | Provides `Gates`, for any number of gates. Put the `with` around the call that starts the threads, with a stripe for each. |
| `Gate.new(is_traced)` | Makes a gate, which is untraced by default. |
| `gate.read(thread, timeout)` | Returns a `ReadPass`, after at most one writer. |
| `gate.write(timeout)` | Returns a `WritePass`, in order of arrival. |
| `gate.read_upgradable(timeout)` | Returns an `UpgradablePass`. It reads beside plain readers, but waits in the writers' line. |
| `pass.upgrade(timeout)` | Returns `:upgraded(write_pass)`, or `:gave_up(pass, why)` with the pass still held. |
| `pass.downgrade()` | Turns a write pass or an upgradable one into a `ReadPass`, without leaving. |
| `pass.leave()` | Leaves early. A pass also leaves when it's dropped, or when a panic or a limit stops its owner. |
| `gate.take_trace()` | Returns the events since the last call, or none if the gate isn't traced. |
| `fairness.check(events)` | Checks a whole trace, and fails at the first rule that's broken. `fairness.Checker` takes one in pieces. |

A timeout is `forever` if it's left out, and with `0s` the call doesn't wait. A call that doesn't get
in fails with `:timed_out` or `:canceled`. The gate isn't reentrant: someone who's inside and asks
again can end up waiting for themselves.

examples/settings.stet is a demo with upgrades and downgrades. Build it with
`stet build examples/settings.stet -o tmp/settings`, and run tmp/settings.

## How it works
turns.stet is the policy, a plain value with no locks. Each gate's desk (desk.stet) keeps one behind
a lock. While no writer is inside or waiting, a reader only takes its own stripe's lock
(stripe.stet). A writer that finds stripes open closes them one by one, and the desk takes over
their readers. Readers open them again once the writers are gone (locks.stet).

bench/main.stet times entering and leaving. On a virtual machine with four cores, a visit took:

| Threads | Stripes | Writes | Time on each thread |
|-|-|-|-|
| 1 | 1 | none | 70 ns |
| 1 | 1 | all | 80 ns |
| 4 | 1 | none | 730 ns |
| 4 | 4 | none | 110 ns |
| 4 | 4 | 1 in 1,000 | 170 ns |
| 4 | 4 | 1 in 100 | 550 ns |
| 4 | 4 | all | 40 µs, as every turn wakes another thread |

## What's proved
These hold for the policy, after any sequence of arrivals, departures, timeouts, upgrades and
downgrades:
- While a writer is inside, it counts nobody else inside.
- The end of a writer's turn lets in every waiting reader, so none sits through a second writer. At
  any other time, nobody is let in ahead of a writer who came earlier and is still waiting.
- Whoever has the right to write arrived before everyone who's waiting for it, and keeps it until
  they leave or downgrade. After a downgrade they're counted as a reader.
- A waiter that gives up is out of line, and everyone else keeps their place or is let in.
- Nobody is left waiting when it's their turn.

It's also proved that from when a desk lets its stripes open until it's told that they've closed, no
writer is inside or waiting. Closing a stripe returns its whole count of readers, gives the same
answer if it's repeated, and can't be undone by a reader whose permission came before it.

## What's only tested
- The locking that joins those parts: that every stripe is closed before a writer arrives, that each
  pass leaves once and by the right place, and that waiters are woken or time out. tests/ has timed
  scenes and simulated races, and test/ has real threads, 24,000 waiters, and work that's stopped by
  a CPU limit.
- That the gate is then exactly as if a waiter that gave up had never come, when others have only
  arrived in the meantime. The policy is also compared with a plain model.
- The trace, and the fairness checker, which shares no logic with the policy.

It's checked on every call that a gate is used under the `with Gates` that it was made in. If it
isn't, the process ends with a panic.
