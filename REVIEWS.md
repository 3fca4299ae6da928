# Reviews

## 2027-01-07, at ed4886e
One bug, in the checker's memory. I found no case where the gate let anyone in wrongly, lost a
wake or deadlocked.

### Bug: the checker keeps memory for visits that have left
**Input.** Give a `fairness.Checker` this fair trace, in pieces:
1. Visit 0.0 asks for the right to upgrade, and is admitted.
2. Visit 0.1 asks for that right too, and waits.
3. Each of N more visits asks to read, is admitted, asks to upgrade, gives up and leaves.

A traced gate makes such a trace when one task holds a `read_upgradable()` pass, a second waits for
one, and `gate.read(0).upgrade(0s)` is called N times, with `checker.add(gate.take_trace())` after
every 1,000.

**The right answer.** Memory that doesn't grow with N, since there are never more than three visits
at the gate. Rule 11 of NOTES.md, and README.md, say that the checker keeps nothing about visits that
have left.

**What it did.** Its verdict was right, but it grew by about 40 bytes for each visit that had left:

| N | Peak memory | Without step 2 |
|-|-|-|
| 1 million | 43 MB | 0.4 MB |
| 4 million | 166 MB | 0.6 MB |
| 16 million | 658 MB | 0.5 MB |

On the real gate, 4 million took 2 s and 167 MB, against 1.7 MB when the pieces were taken and not
checked. Calling `gate.write(0s)` in place of the read and upgrade also took 166 MB. So a monitor can
grow by tens of megabytes a second for as long as one visitor is kept waiting.

### For the owner to decide
These are gaps that README.md or NOTES.md already names. I tried each, and each could hurt a user.
- **An upgrade that times out can still cost a plain reader its upgrade.** H has the right to
  upgrade. P, a plain reader, asks to upgrade at 50 ms with no timeout, and R asks to read at 60. At
  100, H asks to upgrade with a timeout of 1 µs. P gives up as `:writer_ahead`, R gets in, and H times
  out, so nobody writes. Rule 4 allows this, but SPEC.md says that a waiter that times out leaves no
  trace that could delay or admit anyone else.
- **Retrying an upgrade shuts a waiting writer out.** The ticket says that an upgrade which gave up
  may try again. Behind a writer, a loop that did so spun 29 million times, until the writer's
  timeout of 1 s ended, and then wrote. With no timeout on the writer, nothing would end it.
  README.md warns of this, and it follows from the open question in NOTES.md.
- **With many stripes, a memory limit well above "a few kilobytes" does lasting harm.** On a traced
  gate with every stripe in use, I called `write()` under 32 KB with 4,096 stripes, and under 64 KB
  with 10,000. The stop took 5 s, a cleanup failed, and later reads went by the desk, as the stripes
  didn't open again. README.md gives safe limits only up to 1,000 stripes.
- **A second read by someone who's inside waits behind a writer who's waiting for them.** Only a
  timeout ended it.
- **The checker calls a trace fair when a piece of whole visits was dropped.** A monitor that loses
  a piece gets no warning.

### What else I tried
- 3,000 random schedules of 2 to 700 tasks on a simulated clock, with timeouts, downgrades and both
  kinds of upgrade. Traced and untraced gates gave the same outcomes at the same times, and every
  trace was fair.
- Five real threads on three gates, with 1 to 70 stripes, and the least and greatest thread numbers.
  They mixed those calls with `enter_all`, cancels, deadlines, and stops by CPU and memory limits,
  while a sixth checked the traces.
- Stops during the longest steps: collecting a trace of 2 million reads, letting in 30,000 readers,
  and entering or leaving up to a million gates. Also stopping a pass's owner whose `Frozen` values
  had used up its limit. The gates were left usable each time.
- README.md's three examples, and bench/main.stet, which was no slower than README.md says.

## 2027-01-07, second review, at d87fc5d
Three more bugs, all about memory. Again, nobody was let in wrongly.

### Bug: a stop at the process's memory limit leaves a traced gate shut for good
**Input.** Run this with `STET_MEMORY=500000000`, under `new_locks(stripes: 4)`:

```stet
gate = Gate.new(is_traced: true)
var data = List.filled(410 << 20, u8(1))  // This stands for the rest of the program.
tasks.isolated(() => {
  for _ in 0..2_000_000 { gate.write().leave() }
}) catch tasks.StopReport(report) { Console.print("stopped: {report.reason} {data[0]}") }

data = []
_ = gate.take_trace()
gate.read(0, 2s).leave() catch e { Console.print("read: {e}") }
gate.write(2s).leave() catch e { Console.print("write: {e}") }
```

**The right answer.** The work may be stopped, but then both calls get in. Rule 8 of NOTES.md says
that work stopped by a limit leaves the gate usable, and README.md that a pass leaves when a limit
stops its owner. Their one exception is a limit of a few kilobytes.

**What it did.** The stop took 5 s, and logged that the cleanup of a `Turn` didn't finish. Both calls
timed out, though the memory had been freed and nobody had a pass. The trace ended with that writer
admitted. It did so on every run, after about 31,000 writes:
- With 400, 425 and 435 MB of data it was the same. With 380, 395 and 445 MB the gate stayed usable.
- Taking the trace after every 50,000 writes didn't help. After every 10,000, there was no stop.
- A loop of two overlapping reads, with 380 or 395 MB, left a reader inside, so no writer got in.
- An untraced gate stayed usable at all of those sizes.

### Bug: one write to a gate takes time and memory for all the gates made before it
**Input.** Make many untraced gates under one `with Gates`, and use just one of them:
`gate.read(0).leave()`, and then `gate.write(0s).leave()`.

**The right answer.** About the same cost whichever gate it is. SPEC.md says that entry must be
quick, and README.md that the locks serve any number of gates. It times a million of them, and names
no such cost.

**What it did.** These are the write's time and the process's peak memory:

| Gates | Stripes | The first gate made | The last gate made |
|-|-|-|-|
| 1 million | 4 | 0.2 ms, 607 MB | 0.3 s, 1,283 MB |
| 100,000 | 64 | 0.2 ms, 62 MB | 0.5 s, 976 MB |
| 1 million | 64 | 0.3 ms, 605 MB | 5.8 s, 9,523 MB |

A second write was quick. With 100,000, dropping all the other gates first made no difference. Under
`STET_MEMORY=500000000`, that program works with the first gate. With the last, each write in
`tasks.isolated` ran out of memory, took 5 s to stop, and logged a failed cleanup.

### Bug: `take_trace` needs up to twice the memory that README.md says
**Input.** Call `gate.read(0).leave()` 350,000 times on a traced gate. Then call `take_trace` in
`tasks.isolated` with `memory: 32_000_000`, and return just the size.

**The right answer.** 1,050,000 events. README.md says that a trace needs 54 bytes for a read, which
comes to 19 MB.

**What it did.** It was stopped when it asked for 36 MB, and so was each retry, so a monitor under
that limit never gets another piece. 349,000 reads fitted. The least limit that worked was 94 bytes a
read for 100,000 reads, 54 for 349,000, 108 for 350,000 and 75 for a million. The process's peak
memory did match README.md.

### The last review's bug is still there, and readers cause it too
With a writer inside and one reader waiting, 4 million failed calls of `gate.read(0, 0s)` took a
checker to 162 MB, against 13 MB with no reader waiting.

### What else I tried
- The checker on unfair traces. It agreed with a separate model of the rules on 1.6 million traces of
  2 to 6 visits, which were 60,000 fair steps and every wrong event that could have replaced them.
- Threads from `cores.map` and `cores.with_threads`, and 256 from `cores.each`, with 1 to 200 stripes.
- Lines of up to 80,000 waiters that get in, time out, are canceled or are stopped together.
- Calls with 0s racing each other and `take_trace` on real threads. None kept a reader out. Under a
  flood of readers, with 12 threads on 4 cores, the longest write took 30 ms.
- Stops for lack of stack as a pass leaves, upgrades or downgrades, and 45,000 stops for CPU time
  while other threads held the locks for long. Also stops of a gate's owner with a pass in a nested
  unit, and stops beside a caller's cleanup that panics, spins or sleeps.
- The least and greatest timeouts, a deadline that passes during a computation, and `as_cleanup`.
- README.md's figure for `enter_all`'s memory, which held with up to 256 stripes. It has no room for a
  caller that grows its list by `push` under the same limit and downgrades every gate.
- A program that adds the package, tests it under `simulate` and is released.
- bench/main.stet before and after the last ticket. A plain read is no slower.
