# phasegate
A reader-writer gate for threads and tasks. It admits them in alternating phases, all the waiting
readers together and then one writer, so neither side can starve the other. Readers register on
separately locked stripes and may try to upgrade, one of them at a time may hold the right to, and
every wait can time out. The gate holds no data: it guards whatever you do while you hold a pass,
waits included.

Add it to a program with `stet add PATH/TO/phasegate local/phasegate`, and put `may use tasks` under
its entry in package.stet. A program that calls `enter_all` needs `may use tasks, Clock`.

```stet
import cores
import local/phasegate { Gate, Gates }
import local/phasegate/fairness

fn main() {
  with Gates = phasegate.new_locks(stripes: 4) {
    gate = Gate.new(is_traced: true)
    cores.each(4, thread => {
      if thread == 0 {
        _pass = gate.write(1s)  // It's alone inside until the end of the block.
        Console.print("writing")
      } else {
        _pass = gate.read(thread, 1s)  // The thread's number picks its stripe.
        Console.print("reading")
      }
    })

    summary = fairness.check(gate.take_trace() else panic("it's traced"))
    Console.print("{summary.admitted} got in fairly")
  }
}
```

| Call | What it does |
|-|-|
| `new_locks(stripes)` | Provides `Gates`, for any number of gates. Put the `with` around the call that starts the threads, with a stripe for each. |
| `Gate.new(is_traced)` | Makes a gate, which is untraced by default. |
| `gate.read(thread, timeout)` | Returns a `ReadPass`, after at most one writer. |
| `gate.write(timeout)` | Returns a `WritePass`, in order of arrival. |
| `gate.read_upgradable(timeout)` | Returns an `UpgradablePass`. It reads beside plain readers, but waits in the writers' line. |
| `pass.upgrade(timeout)` | On a `ReadPass` or an `UpgradablePass`, returns `:upgraded(write_pass)`, or `:gave_up(pass, why)` with the same kind of pass still held. |
| `pass.downgrade()` | Turns a write pass or an upgradable one into a `ReadPass`, without leaving. |
| `pass.leave()` | Leaves early. A pass also leaves when it's dropped, or when a panic or a limit stops its owner. |
| `enter_all(requests, thread, timeout)` | Returns one `JointPass` for a list of `gate.to_read()` and `gate.to_write()`. |
| `joint.leave_gate(gate)`, `joint.downgrade(gate)` | Leaves or downgrades one of a `JointPass`'s gates, and returns whether it held that gate. |
| `gate.take_trace()` | Returns the events since the last call, or none if the gate isn't traced. |
| `fairness.check(events)` | Checks a whole trace, and fails at the first rule that's broken. `fairness.Checker` takes one in pieces. |

A timeout is `forever` if it's left out, and with `0s` the call doesn't wait. A call that doesn't get
in fails with `:timed_out` or `:canceled`. The gate isn't reentrant: someone who's inside and asks
again can end up waiting for themselves. The compiler refuses a program that drops a gate before its
passes, or copies the locks. They can be moved, but if they've been split, shortened, reordered or
mixed with another call's, `Gate.new` panics.

`take_trace` needs memory for the events that it returns: allow 8 KB, and 64 bytes for each read,
write or upgrade that has an event among them. A downgrade takes 24 more. A build that isn't optimized,
as from `stet run` or `stet test`, pads its values, so there add a third to every allowance.

A `take_trace` that's stopped before it returns, as by a limit on memory, takes nothing. The next
call returns those events and then the later ones, so it needs room for both. Every event is
returned exactly once, but the pieces are in order only where the calls don't overlap. Once a call
has returned, the events are its caller's, and are lost if that's stopped before it passes them on.

Work that's stopped for lack of memory, its own or the process's, leaves its gates and ends its
waits. The least limit on memory that's safe is 6 KB, with any number of stripes. Below that, the
gate's own cleanup can be stopped and leave it shut. Near the process's limit, a trace that keeps
growing can get new calls stopped at any gate under the same locks, until there's room again.

Once a `Checker`'s `add` has failed, every later `add` and `finish` fails with that same violation.
A failure of `finish` alone isn't remembered, since the next piece may settle it. The checker keeps
nothing about visits that have left, so it can't notice whole visits that you drop or repeat.

examples/settings.stet is a demo with upgrades and downgrades. Build it with
`stet build examples/settings.stet -o tmp/settings`, and run tmp/settings.

## Upgrading a plain read
A reader that finds it has to write can upgrade. That holds back new readers, and waits for the
others inside to leave. The caller stays inside throughout, so what it read is still true.

```stet
import local/phasegate { Gate, Gates }

type Setting { is_fresh: Bool = false }

locked port Cache = Setting { is_stale, refresh }

fn Setting.is_stale(self) -> Bool { not @is_fresh }
fn Setting.refresh(edit self) { @is_fresh = true }

fn refresh_if_stale(gate: Gate, thread: Int) {
  reading = gate.read(thread)
  if not Cache.is_stale() { return }

  match reading.upgrade(1s) {
    :upgraded(_writing) => Cache.refresh()  // It's still stale, as no other writer got in.
    :gave_up(still_reading, :writer_ahead) => {
      still_reading.leave()  // That writer is waiting for this.
      _writing = gate.write(1s)
      if Cache.is_stale() { Cache.refresh() }  // Others have been in, so it has to look again.
    }
    :gave_up(_still_reading, why) => fail why
  }
}

fn main() {
  with Gates = phasegate.new_locks(stripes: 4), Cache = Setting {} {
    refresh_if_stale(Gate.new(), thread: 0)
  }
}
```

It returns a `ReadUpgrade`. One that gives up is still reading, and may try again. Its `why` is a
`NotUpgraded`, which is `:timed_out`, `:canceled` or `:writer_ahead`.

**It can give up as `:writer_ahead` even with no timeout.** That happens at once if a writer or
another upgrade is already waiting, and later if someone with the right to upgrade uses it. They came
first, and they can't write until you've left. So don't keep asking while you hold the pass. Leave,
and then either write as above or let the next visit see to it.

| Choose | When |
|-|-|
| `read`, and upgrade if need be | Few visits write, and you can start again or skip the write if another writer is ahead. The visits that don't write are plain reads. |
| `read_upgradable` at the start | Most visits write, writers are often waiting, or the reading is too costly to repeat. Its upgrade never gives way to another writer, but such visits go one at a time. |

## Several gates together
Nested calls can deadlock, even if they only read. `enter_all` takes a list of gates, of any length
and in any order, and returns one pass for them all.

```stet
import local/phasegate { Gate, Gates }

fn main() {
  with Gates = phasegate.new_locks(stripes: 4) {
    colors = Gate.new()
    fonts = Gate.new()
    wanted = [fonts.to_write(), colors.to_read()]
    var pass = phasegate.enter_all(wanted, thread: 0, timeout: 1s) catch held_up {
      Log.line("{held_up}")  // Such as "timed out waiting at the gate at place 0 in the list".
      return
    }

    Console.print("changing the fonts to suit the colors")
    _ = pass.leave_gate(colors)
    _ = pass.downgrade(fonts)
    Console.print("reading the fonts")
  }
}
```

It enters the gates one at a time, from the earliest made to the latest, and is an ordinary reader or
writer at each. A gate that's listed more than once is entered once, to write if any mention says so.
An empty list gives a pass that holds nothing. The pass has no right to upgrade.

The timeout covers the whole call, and once it's used up, each remaining gate is tried without
waiting. A call that doesn't get into a gate leaves those that it entered, which ends a writing turn
where it was the writer, and never arrives at the later ones. It fails with a `HeldUp`, whose `why`
is `:timed_out` or `:canceled`, and whose `place` is that gate's first mention in the list, from 0.
There's no place if the list was empty. The call needs memory for its list: allow 8 KB, and 600
bytes an item.

Callers never deadlock, so long as each holds no other pass when it asks, and those inside leave in
the end. That includes callers of the single-gate calls, and their upgrades.

**If you already hold a pass when you ask,** of any kind, that promise is gone, for you and for those
who wait behind you. The call doesn't know about your pass, so you can wait for yourself, or for
someone who's waiting for you. The rest still holds: every gate keeps its rules, a timeout or a cancel
ends the wait, and a call that fails holds nothing new and leaves your pass as it was. To add a gate
safely, leave first, and then ask for them all.

## How it works
turns.stet is the policy, a plain value with no locks. Each gate's desk (desk.stet) keeps one behind
a lock. Readers enter, wait and leave on their own stripes (stripe.stet), and the policy sees all
those between two writers as one stand-in (board.stet). Whoever changes the turns carries a notice
round the stripes (rounds.stet): a writer that arrives holds back new readers and counts those
inside, and one that leaves lets the waiting ones in.

The stripes can also be closed, which sends readers to the desk one by one. That's done for a writer
that can't wait, when the stripes are idle or the line is long, and for every writer on a traced
gate, whose events need one order. So a trace doesn't show readers waiting on their stripes.

A plain reader's upgrade closes them too, so that the desk can take that reader over. It then stands
first among the writers, and counts as a reader again if it gives up. The trace keeps its visit's
name (names.stet).

`take_trace` leaves a piece at the desk (outbox.stet) until it has spelled the events out, and
removes it as its last step.

Leaving takes no memory under a lock, since near the process's limit the runtime refuses operations
that do. So a visitor sets aside on the way in what it will take to leave. A gate's stripe is made
by its first reader, and books seats at the desk, a few at a time, for those who may leave there.

`enter_all` (joint.stet) sorts its list by when the gates were made (route.stet), and makes the
ordinary calls. Nobody then waits at a gate while holding a later one, so no circle of waiters forms.

## Speed
bench/settings.stet has threads share settings, with a change on 1 visit in 1,000. On a virtual
machine with four cores, whose speed varies by a quarter from run to run:

| Load | Time | Peak memory |
|-|-|-|
| 4 threads, 20 million visits each | 3.3 s | 1.8 MB |
| 16 threads, 1 million each | 1.6 s | 3.7 MB |
| 4 threads, 2 million each, traced and checked | 0.7 s | 25 MB |

Most of a read's time is spent taking its stripe's lock twice. With more threads than cores, most of
them also sleep once for each writer. A trace is kept compactly until it's taken, so take it often.

bench/main.stet times just entering and leaving:

| Threads | Stripes | Writes | Time on each thread |
|-|-|-|-|
| 1 | 1 | none | 50 ns |
| 1 | 1 | all | 80 ns |
| 4 | 1 | none | 720 ns |
| 4 | 4 | none | 110 ns |
| 4 | 4 | 1 in 1,000 | 160 ns |
| 4 | 4 | 1 in 100 | 340 ns |
| 4 | 4 | all | 4 to 12 µs, as every turn wakes another thread |

bench/upgrades.stet times a visit on four threads that only learns whether to write once it's
reading. An upgrade that gives way leaves and writes:

| Writes | `read` and upgrade | Upgrades that gave way | `read_upgradable` |
|-|-|-|-|
| 1 in 100,000 | 135 ns | none | 38 µs |
| 1 in 1,000 | 210 ns | 6% | 38 µs |
| 1 in 100 | 850 ns | 30% | 38 µs |

bench/joint.stet times reading two gates, with a stripe for each thread:

| Threads | Two nested reads | `enter_all` | `enter_all` with a timeout |
|-|-|-|-|
| 1 | 120 ns | 300 ns | 330 ns |
| 4 | 250 ns | 470 ns | 600 ns |

The extra time goes on the call's own lists and on reading the clock, and takes no more of the gates'
locks. Writing 10,000 idle gates and leaving them takes 4 ms, and a million take 0.3 s.

Giving up from the middle of a line takes time in proportion to its length, which begins to show at
about 100,000 waiters.

package.counts guides the compiler. After changing the busiest code, take it again with
`stet build bench/settings.stet --profile --for-package -o tmp/counting -- tmp/counting`.

## What's proved
The proofs are about the code that decides who gets in: the policy, the desk and the stripes. A model
(proofs/model.stet) runs that real code with any number of stripes, one lock's step at a time and in
any order, so a notice may come late, twice or never.

All of these rules share two gaps. It's only tested that the calls you make take just those steps,
and that a waiter is woken once it's let in. And the proofs are about calls that return, so they
don't rule out a panic, or a wait that never ends.

After any sequence of arrivals, departures, timeouts, upgrades and downgrades:
- A writer is alone inside, whichever stripes the readers use.
- A waiting reader sits through at most one writer, as the end of a writer's turn lets them all in.
- At any other time, the desk lets nobody in ahead of a waiting writer who came earlier. Its latest
  notice tells the stripes to do the same, but a stripe admits readers until that reaches it.
- Writers, and those who ask for the right to upgrade, get in in the order that they reached the
  desk. Whoever has that right keeps it until they leave or downgrade.
- No other writer gets in between a read and the write that it upgrades to, or between a write and
  the read that it downgrades to.
- A plain reader whose upgrade gives up is still counted as a reader inside.
- A plain reader's upgrade gives way in only two cases. It's refused at once, with nobody's turn
  changed, exactly when a writer or another upgrade is already there. And it loses its place if the
  holder of the right to upgrade then asks to, with a timeout above zero.
- Nobody is left waiting at the desk when it's their turn. A reader waits on a stripe only behind a
  writer, or for a notice that's already posted.
- One trip round the stripes with the latest notice is enough to count their readers for a waiting
  writer, however many earlier waiters gave up. The count is exact: it has just those whom the
  stripes let in and who haven't left.
- When a waiter gives up, everyone else keeps their place or is let in.

"A waiter that times out leaves no trace" is proved for the policy, which doesn't see the stripes
(proofs/never_came.stet). Once the waiter has given up, the lines, the right to write and the number
of readers inside are as if it had never come. Others may arrive, leave, downgrade or give up while
it waits, but the proof leaves out three cases:
- Someone asked to upgrade while it waited.
- Someone gave up who was only waiting because of it.
- It was an upgrade, and a plain reader's upgrade had to give way to it. That isn't brought back.

For `enter_all`, given gates under one set of locks:
- It asks at the gates from the earliest made to the latest, and enters none twice. That callers
  never deadlock is argued from this order, and is only tested.
- If it returns a pass, it has got into every gate that was listed, and asked to write wherever the
  list said so.
- Once a gate has kept it out, it asks at no other, and returns no pass.
- The route that it plans has no gate, and no write, that the list didn't ask for.

Once a checker's `add` has failed, every later `add` and `finish` fails with the same violation
(proofs/first_violation.stet). Finding that violation is only tested.

## What's only tested
- That the gate takes the model's steps and no others. That's the rest of phasegate.stet, rounds.stet
  and locks.stet: each pass leaves once and by the right place, nobody goes on before being let in,
  someone carries each notice round, and a dropped gate's slot is cleared.
- The rest of a plain reader's upgrade: that it gets the pass and the reason that fit the desk's
  answer, that it leaves once wherever it's stopped, and that upgrades never deadlock.
- That waiters are woken or time out, and that a reader finishes a stalled round before it gives up.
- That with the stripes and their groups, visitors get in just when they would under the policy alone.
- That a stripe which is made late, after rounds have passed it over, lets nobody in until it has
  followed the latest notice. The model has all of its stripes from the start.
- All that's said of memory: the allowances, the least limit, that leaving takes none under a lock,
  that a gate costs the same however many came before it, and that the checker doesn't grow.
- That what waiters leave behind costs no more time however many give up. The proofs count trips
  round the stripes.
- That only `take_trace` needs memory for the trace, and that it returns each event once, whichever
  calls are stopped or overlap.
- The rest of `enter_all`: that gates are numbered as they're made, that each is read or written as
  it asks, that its pass goes on holding them, that one timeout covers the call, the place in a
  failure, and that a call which fails or is stopped holds nothing. So are its pass's `leave_gate`
  and `downgrade`.
- The trace, and the rest of the checker, which shares no logic with the policy. Their shortcuts for
  runs of reads are compared with plain versions.

phasegate.tests compares the gate with a plain one that has no stripes, stops or stalls a writer
partway round them, and meters what cleanups allocate. turns.tests compares the policy with a plain
model. races.tests has simulated races, traced and untraced, which count the writers that each
reader sits through and the visits in the trace, and check the writers' order. tests/ has timed
scenes and stopped takers, and for `enter_all`, scenes, plain models and races. test/ has real
threads, 24,000 waiters or upgrades, crowds that give up, limits on CPU time and memory, a process
near its limit, gates that stray, rearranged locks, and programs that mustn't compile.

## What's checked on every call
If one of these fails, there's a panic, which usually ends the process.
- A gate is made under all the locks of one `new_locks`, in their order, and no others.
- Each step of a gate reaches the very lock that it did when the gate was made. So a gate can't be
  used under another `with Gates`, and nobody gets in wrongly if its locks are rearranged later.
- Only the holder of the right to write uses it or downgrades, a reader that leaves by the desk
  doesn't take a stand-in's or a writer's place with it, and one that upgrades there doesn't take a
  stand-in's. The desk's proofs rely on these, and only a bug in this package could break them.
