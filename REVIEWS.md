# Reviews

## 2027-01-07, at ed4886e
One bug, in the checker's memory. I found no case where the gate let anyone in wrongly, lost a
wake or deadlocked.

### Bug: the checker keeps memory for visits that have left
**Input.** Give a `fairness.Checker` this fair trace, in pieces:
1. Visit 0.0 asks for the right to upgrade, and is admitted.
2. Visit 0.1 asks for that right too, and waits.
3. Each of N more visits asks to read, is admitted, asks to upgrade, gives up and leaves.

A traced gate makes such a trace when one task holds a `read_upgradable()` pass, a second waits for
one, and `gate.read(0).upgrade(0s)` is called N times, with `checker.add(gate.take_trace())` after
every 1,000.

**The right answer.** Memory that doesn't grow with N, since there are never more than three visits
at the gate. Rule 11 of NOTES.md, and README.md, say that the checker keeps nothing about visits that
have left.

**What it did.** Its verdict was right, but it grew by about 40 bytes for each visit that had left:

| N | Peak memory | Without step 2 |
|-|-|-|
| 1 million | 43 MB | 0.4 MB |
| 4 million | 166 MB | 0.6 MB |
| 16 million | 658 MB | 0.5 MB |

On the real gate, 4 million took 2 s and 167 MB, against 1.7 MB when the pieces were taken and not
checked. Calling `gate.write(0s)` in place of the read and upgrade also took 166 MB. So a monitor can
grow by tens of megabytes a second for as long as one visitor is kept waiting.

### For the owner to decide
These are gaps that README.md or NOTES.md already names. I tried each, and each could hurt a user.
- **An upgrade that times out can still cost a plain reader its upgrade.** H has the right to
  upgrade. P, a plain reader, asks to upgrade at 50 ms with no timeout, and R asks to read at 60. At
  100, H asks to upgrade with a timeout of 1 µs. P gives up as `:writer_ahead`, R gets in, and H times
  out, so nobody writes. Rule 4 allows this, but SPEC.md says that a waiter that times out leaves no
  trace that could delay or admit anyone else.
- **Retrying an upgrade shuts a waiting writer out.** The ticket says that an upgrade which gave up
  may try again. Behind a writer, a loop that did so spun 29 million times, until the writer's
  timeout of 1 s ended, and then wrote. With no timeout on the writer, nothing would end it.
  README.md warns of this, and it follows from the open question in NOTES.md.
- **With many stripes, a memory limit well above "a few kilobytes" does lasting harm.** On a traced
  gate with every stripe in use, I called `write()` under 32 KB with 4,096 stripes, and under 64 KB
  with 10,000. The stop took 5 s, a cleanup failed, and later reads went by the desk, as the stripes
  didn't open again. README.md gives safe limits only up to 1,000 stripes.
- **A second read by someone who's inside waits behind a writer who's waiting for them.** Only a
  timeout ended it.
- **The checker calls a trace fair when a piece of whole visits was dropped.** A monitor that loses
  a piece gets no warning.

### What else I tried
- 3,000 random schedules of 2 to 700 tasks on a simulated clock, with timeouts, downgrades and both
  kinds of upgrade. Traced and untraced gates gave the same outcomes at the same times, and every
  trace was fair.
- Five real threads on three gates, with 1 to 70 stripes, and the least and greatest thread numbers.
  They mixed those calls with `enter_all`, cancels, deadlines, and stops by CPU and memory limits,
  while a sixth checked the traces.
- Stops during the longest steps: collecting a trace of 2 million reads, letting in 30,000 readers,
  and entering or leaving up to a million gates. Also stopping a pass's owner whose `Frozen` values
  had used up its limit. The gates were left usable each time.
- README.md's three examples, and bench/main.stet, which was no slower than README.md says.
