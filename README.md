# phasegate
phasegate is a reader-writer gate for Stet's threads and tasks. It's for data that's read constantly
and changed now and then, such as shared settings. Many readers can be inside at once, but a writer
is always alone. The two sides take turns, all the waiting readers together and then one writer, so
neither can starve the other, and every wait can time out.

The gate holds no data. Entering gives you a pass, and the gate guards whatever you do while you
hold that pass, including any waits.

## A first program
Run these commands in the folder that contains this package's folder, which is called phasegate
here.

```sh
stet new demo tool empty
cd demo
stet add ../phasegate local/phasegate
echo '  may use tasks' >> package.stet
```

The last one lets the package make threads wait. Now replace src/main.stet with this program, in
which one thread changes two numbers while three others read them.

```stet
import cores
import local/phasegate { Gate, Gates }

// The settings that the threads share. Each call on them is safe by itself, but a change takes two.
type Page { sides: List<Int> = [100, 100] }

locked port Settings = Page { get, set }

fn Page.get(self, side: Size) -> Int { @sides[side] }
fn Page.set(edit self, side: Size, length: Int) { @sides[side] = length }

fn main() {
  with Gates = phasegate.new_locks(stripes: 4), Settings = Page {} {
    gate = Gate.new()
    cores.each(4, thread => {
      for _ in 0..1000 {
        if thread == 0 { grow(gate) } else { look(gate, thread) }
      }
    })

    Console.print("the page was always square, and is now {Settings.get(0)} wide")
  }
}

fn grow(gate: Gate) {
  _pass = gate.write(10s)  // It's alone inside until the end of the block.
  for side in 0..2 { Settings.set(side, Settings.get(side) + 1) }
}

fn look(gate: Gate, thread: Int) {
  _pass = gate.read(thread, 10s)  // Other readers may be inside, but no writer is.
  if Settings.get(0) != Settings.get(1) { panic("it saw half of a change") }
}
```

Run it with `stet run`, and it prints:

```text
the page was always square, and is now 1100 wide
```

The `with Gates` goes around the call that starts the threads, and serves any number of gates. A
*stripe* is a separately locked count of readers. Ask for one for each thread, and pass the thread's
number to `read`, so that readers seldom slow each other down.

## The calls
| Call | What it does |
|-|-|
| `new_locks(stripes)` | Returns the value for `with Gates`. |
| `Gate.new(is_traced)` | Makes a gate, which is untraced by default. |
| `gate.read(thread, timeout)` | Returns a `ReadPass`, after at most one writer. |
| `gate.write(timeout)` | Returns a `WritePass`, in order of arrival. |
| `gate.read_upgradable(timeout)` | Returns an `UpgradablePass`, which has the right to upgrade. One at a time reads beside plain readers, after waiting in the writers' line. |
| `pass.upgrade(timeout)` | Turns either kind of reader into the writer. It returns `:upgraded(write_pass)`, or `:gave_up(pass, why)` with the same kind of pass still held. |
| `pass.downgrade()` | Turns a write pass or an upgradable one into a `ReadPass`, without leaving. |
| `pass.leave()` | Leaves early. A pass also leaves when it's dropped, or when a panic or a limit stops its owner. |
| `enter_all(requests, thread, timeout)` | Returns one `JointPass` for a list of `gate.to_read()` and `gate.to_write()`. |
| `joint.leave_gate(gate)`, `joint.downgrade(gate)` | Leaves or downgrades one of a `JointPass`'s gates, and returns whether it held that gate. |
| `gate.take_trace()` | Returns the events since the last call, or none if the gate isn't traced. |

A timeout is `forever` if you leave it out, and with `0s` the call doesn't wait. A call that doesn't
get in fails with `:timed_out` or `:canceled`.

**Don't ask again while you're inside.** Even a second read waits behind any writer who's waiting
for your first, and only a timeout or a cancel ends that.

The compiler refuses a program that drops a gate before its passes, or that copies the locks.

### Upgrading a read
A reader that finds it has to write can upgrade, which holds back new readers and waits for the
others to leave. It stays inside throughout, so what it read is still true.

```stet
fn refresh_if_stale(gate: Gate, thread: Int) {
  reading = gate.read(thread)
  if not Cache.is_stale() { return }  // Cache is a port of your own, like Settings above.

  match reading.upgrade(1s) {
    :upgraded(_writing) => Cache.refresh()  // It's still stale, as no other writer got in.
    :gave_up(still_reading, :writer_ahead) => {
      still_reading.leave()  // That writer is waiting for this.
      _writing = gate.write(1s)
      if Cache.is_stale() { Cache.refresh() }  // Others have been in, so it has to look again.
    }
    :gave_up(_still_reading, why) => fail why
  }
}
```

**A plain reader's upgrade can give up as `:writer_ahead`, even with no timeout.** That happens at
once if a writer or another upgrade is already waiting, and later if someone with the right to
upgrade uses it. They can't write until you've left, so asking again and again would shut them out.
After `:timed_out`, you may try again.

Upgrade a plain read if few visits write, and you can start again when another writer is ahead.
Otherwise begin with `read_upgradable`, whose upgrade never gives way, though such visits go one at
a time. examples/settings.stet shows that, and you can run it with
`stet run examples/settings.stet`.

### Entering several gates
Nested calls can deadlock, even if they only read. Use `enter_all` instead, which takes any number
of gates in any order. It needs `may use tasks, Clock` in package.stet.

```stet
fn match_fonts(fonts: Gate, colors: Gate, thread: Int) {
  var pass = phasegate.enter_all([fonts.to_write(), colors.to_read()], thread, 1s)
  Console.print("changing the fonts to suit the colors")
  _ = pass.leave_gate(colors)
  _ = pass.downgrade(fonts)
  Console.print("reading the fonts")
}
```

It enters the gates one at a time, from the earliest made to the latest. A gate that's listed twice
is entered once, to write if either mention says so, and an empty list gives a pass that holds
nothing. The pass can't upgrade.

The timeout covers the whole call, and once it's used up, each remaining gate is tried without
waiting. If a gate keeps the call out, it tries no more and leaves those that it entered, which ends
any writing turns there. It fails with a `HeldUp`, whose `why` is `:timed_out` or `:canceled`, and
whose `place` is that gate's first mention in the list, counting from 0. An empty list has no place.

**Callers can still deadlock if one already holds a pass when it asks,** and so can those who wait
behind it. Even then, every gate keeps its rules, a timeout or a cancel ends the wait, and a call
that fails leaves the earlier pass as it was. To add a gate safely, leave first and then ask for
them all.

### Checking a trace
A gate that's made with `is_traced: true` records everything that happens at it. Import
local/phasegate/fairness, and give `fairness.check` the events from `take_trace`. It returns a
summary, or fails at the first event that breaks a rule.

To check a gate while it's in use, give each piece of its trace to one `fairness.Checker` with
`add`, and call `finish` for the verdict. Once `add` has failed, every later call fails with that
same violation. A failure of `finish` alone isn't remembered, since the next piece may settle it.
The checker can't notice whole visits that you drop or repeat.

Every event is returned exactly once, but the pieces are in order only if the calls don't overlap. A
`take_trace` that's stopped takes nothing. Once it has returned, the events are its caller's, and
are lost if the caller is stopped before it passes them on.

## Memory
Work that's stopped for lack of memory, its own or the process's, leaves its gates and ends its
waits. **Never give such work a limit below 6 KB,** or the gate's own cleanup can be stopped and
leave it shut. That figure is the same for any number of stripes. Two calls need more:

| Call | Allow |
|-|-|
| `take_trace` | 8 KB, with 64 bytes for each read, write or upgrade that has an event in the piece, and 24 for each downgrade |
| `enter_all` | 8 KB, with 600 bytes for each item in the list |

A build that isn't optimized, as from `stet run` or `stet test`, needs a third more than these.

A trace grows until it's taken, so take it often. No other call needs memory for it, but after a
`take_trace` is stopped, the next needs room for those events as well as the later ones. Near the
process's limit, a trace that keeps growing can get new calls stopped at any gate under the same
locks, until there's room again.

A checker needs memory only for the visits that are at the gate. A gate costs the same however many
were made before it.

## Speed
These times are from the programs in bench/, on a virtual machine with four cores. Most of them vary
by about a quarter from run to run. **Where every visit wakes another thread, they vary far more.**
All writes on four threads have taken from 3.5 to 56 µs, and `read_upgradable` has taken both 4.3
and 38 µs.

| Visit, with a stripe for each thread | On one thread | On each of four |
|-|-|-|
| A read | 50 ns | 110 ns, or 720 ns if they share one stripe |
| A write on 1 visit in 1,000, or 1 in 100 | | 160 ns, or 340 ns |
| A write on every visit | 80 ns | 3.5 to 56 µs |
| A read that upgrades on 1 visit in 100,000, 1,000 or 100 | | 135, 210 or 850 ns, with none, 6% or 30% of the upgrades giving way |
| The same with `read_upgradable` | | 4.3 to 38 µs |
| Two nested reads | 120 ns | 250 ns |
| The same by `enter_all`, without or with a timeout | 300 or 330 ns | 470 or 600 ns |

bench/settings.stet has threads share settings, and change them on 1 visit in 1,000:

| Load | Time | Peak memory |
|-|-|-|
| 4 threads, 20 million visits each | 3.3 s | 1.8 MB |
| 16 threads, 1 million each | 1.6 s | 3.7 MB |
| 4 threads, 2 million each, traced and checked | 0.7 s | 25 MB |

Writing 10,000 idle gates with `enter_all` takes 4 ms, and a million take 0.3 s. Giving up from the
middle of a line takes time in proportion to its length, which begins to show at about 100,000
waiters.

## What's proved, and what's only tested
The proofs are about the code that decides who gets in, with any number of stripes and with its
steps in any order. **They all share these gaps:**
- It's only tested that the calls you make take just those steps, so that each pass leaves once,
  nobody goes on before being let in, and a new gate inherits nothing from a dropped one.
- It's only tested that waiters are woken once they're let in, and that they time out.
- The proofs are about calls that return, so they don't rule out a panic, or a wait that never ends.
- They assume that every stripe exists from the start. Really its first reader makes it, and it's
  only tested that a stripe made late lets nobody in past a writer.

**A writer is alone inside.** That's proved, whichever stripes the readers use.

**A waiting reader sits through at most one writer.** That's proved: the end of a writer's turn lets
them all in. So is that nobody passes an earlier writer at any other time, except that a stripe goes
on admitting readers until news of the writer reaches it. It's only tested that the news is always
brought, and that a reader whose turn has come gets in even if that news is held up.

**Writers enter in the order that they arrived.** That's proved, for them and for those who ask for
the right to upgrade, counting from when each is given its place in line. Whoever has that right
keeps it until they leave or downgrade.

**No other writer gets in during an upgrade or a downgrade.** That's proved.

**A plain reader's upgrade gives way in only two cases.** It's proved to be refused at once, with
nobody's turn changed, exactly when a writer or another upgrade is already there. It also loses its
place if the holder of the right then asks to upgrade, with a timeout above zero. One that gives up
is proved to be still counted as a reader inside. It's only tested that you get the matching pass
and reason, that it leaves once wherever it's stopped, and that upgrades never deadlock.

**Nobody is left waiting when it's their turn.** That's proved, apart from the time that news takes
to reach the stripes. Asking each stripe is proved to count exactly the readers that a writer has to
wait for, and one trip is enough, however many earlier waiters gave up. It's only tested that
visitors get in just when they would at a gate with no stripes.

**A waiter that times out leaves no trace.** It's proved that everyone else keeps their place or is
let in. Leaving the stripes aside, it's also proved that the lines, the right to write and the
number of readers inside are then as if it had never come. That proof leaves out three cases:
- Someone asked to upgrade while it waited.
- Someone gave up who was only waiting because of it.
- It was an upgrade, and a plain reader's upgrade had to give way to it. That one isn't brought
  back, so it can happen that neither writes.

It's only tested that later visitors are no slower, however many have given up.

**`enter_all` gets into every gate or none.** For gates under one set of locks, it's proved to ask
from the earliest made to the latest, and to enter none twice. It returns a pass only if it got into
all of them, asking to write wherever the list said so, and it asks at no more once one has kept it
out. Its plan has no gate or write that the list didn't ask for. These are only tested:
- Callers never deadlock, so long as each holds no other pass when it asks, and those inside leave
  in the end. That includes the single-gate calls and their upgrades.
- The order that it goes by is really the order in which the gates were made, each is read or
  written as asked, and the pass holds it until it's left or downgraded.
- One timeout covers the call, a failure has the right place, and a call that fails or is stopped
  holds nothing.

**A checker stands by its first violation.** That's proved. Finding the violation is only tested,
and so is the trace, including that each event is returned once, whichever calls are stopped or
overlap.

**Stopped work leaves the gate usable.** That's only tested, as is everything under Memory above.

**The locks are used as they were made.** That's checked on every call, with a panic that usually
ends the process. You can move the locks, but `Gate.new` panics if they've been split, shortened,
reordered or mixed with another call's. Every later step checks that it has reached its own lock, so
a gate can't be used under another `with Gates`, and nobody gets in wrongly if the locks are
rearranged.

## For programmers of this package
NOTES.md has the rules that must always hold.

turns.stet is the policy, a plain value with no locks. Each gate's desk (desk.stet) keeps one behind
a lock. Readers enter, wait and leave on their own stripes (stripe.stet), and the policy sees all
those between two writers as one stand-in (board.stet). Whoever changes the turns carries a notice
round the stripes (rounds.stet): a writer that arrives holds back new readers and counts those
inside, and one that leaves lets the waiting ones in. A stripe is made by its first reader, and
takes nobody until it has caught up with the latest notice.

The stripes can also be closed, which sends readers to the desk one by one. That's done for a writer
that can't wait, when the stripes are idle or the line is long, and for a plain reader's upgrade, so
that the desk can take that reader over. It's also done for every writer on a traced gate, whose
events need one order, so a trace doesn't show readers waiting on their stripes.

The desk's side of the trace is in journal.stet. Leaving takes no memory under a lock, since near
the process's limit the runtime refuses operations that do. So a visitor sets aside on the way in
what it will take to leave, and a traced stripe books seats at the desk for those who may leave
there.

`enter_all` (joint.stet) sorts its list by when the gates were made (route.stet). Nobody then waits
at a gate while holding a later one, so no circle of waiters forms.

proofs/model.stet runs the real desk and stripes one lock's step at a time, so a notice may come
late, twice or never. The code that takes those steps (phasegate.stet, rounds.stet and locks.stet)
is mostly only tested. The desk's proofs rely on checks that run on every call, and that only a bug
here could fail: only the holder of the right uses it or downgrades, and no reader takes a
stand-in's or a writer's place with it as it leaves or upgrades. The checker (fairness.stet) shares
no logic with the policy.

| Tests | What they do |
|-|-|
| turns.tests, phasegate.tests | Compare the policy with a plain model, and the gate with one that has no stripes. |
| recorder.tests, fairness.tests | Compare the shortcuts for runs of reads with plain versions. |
| locks.tests | Checks that no cleanup allocates under a lock. |
| rounds.tests | Stops or stalls a round partway. |
| races.tests | Simulates races, traced and untraced. |
| tests/ | Has scenes and races that use the public calls, and the helpers that tests and scripts share. |
| test/ | Has scripts for real threads, crowds, limits and misuse, which `stet test --scripts` runs. |

package.counts guides the compiler. After changing the busiest code, take it again with
`stet build bench/settings.stet --profile --for-package -o tmp/counting -- tmp/counting`.
