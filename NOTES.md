# Notes

## Rules that must always hold
1. A writer is always alone inside, whatever a program does with the locks.
2. A waiting reader sits through at most one writer. All the waiting readers enter together.
3. Writers enter in the order that they arrived, and no stream of readers can starve them.
   - Whoever waits for the right to upgrade stands in the writers' line, and their upgrade counts as
     arriving when they asked for that right.
   - A plain reader's upgrade joins that line when it's called, so it waits for anyone who has the
     right, or asked for it earlier.
   - It never passes an earlier writer or upgrade, but gives up as `:writer_ahead`, whatever its
     timeout, 0s included. It does so at once if one is waiting, or later when someone with the right
     asks to upgrade, unless their timeout is 0s, in which case theirs just times out.
4. A waiter that times out leaves no trace: those who waited only because of it enter at once, and
   nobody else does. What happened while it waited stands, such as a reader that timed out behind
   it, an upgrade that passed such a reader, or a plain reader's upgrade that gave way to it.
5. At most one thread holds the right to upgrade. No other writer gets in between any reading and
   the writing that it upgrades to, or between a writing and the reading that it downgrades to. A
   reader whose upgrade gives up is still inside, and still reading.
6. Nobody is left waiting when it's their turn.
7. A gate outlives its passes, and is only used with the locks that it was made under. Locks
   that were split, shortened, reordered or mixed are refused before anyone gets in wrongly.
8. Work that's stopped by a panic or a limit leaves the gate usable, and as quick as before. That
   includes the process's limit on memory, however near it is, so no operation that a cleanup uses
   may make the locks grow. The one exception is a limit below the least that README.md gives.
9. Every allowance of memory that README.md gives is enough, at every length. No call but
   `take_trace` needs memory for the trace.
10. The pieces that `take_trace` returns hold every event exactly once, whichever calls to it were
    stopped.
11. A checker that has rejected an event never reports a fair trace, or any other violation.
12. The checker keeps nothing about visits that have left. Its memory depends only on how many are
    at the gate at once.
13. Callers never deadlock, whatever gates they list and in whatever order, so long as each holds no
    other pass when it asks, and those inside leave in the end. That includes the single-gate calls
    and their upgrades. So `enter_all` goes from the earliest gate made to the latest, each once.
14. `enter_all` either gets into every gate that it listed, or ends up holding none and waiting at
    none. At each gate it's an ordinary reader or writer, under all of the rules above.
15. A call costs about the same whichever gate it's at, however many were made before it.

## Other rules that a user would notice
- A waiting upgrade of either kind holds back new readers, as a waiting writer does. Waiting for the
  right to upgrade holds back none, but a writer behind it does.
- A downgrade ends the writer's turn, and gives up the right to upgrade. Keeping that right would
  let one thread write again ahead of the line.
- A writer takes its place in line when the desk gives it a ticket, and holds back a stripe's readers
  from when it reaches that stripe. On a traced gate, with a timeout of 0s, or as a plain reader's
  upgrade, it goes once around any open stripes before it gets the ticket. Calls that overlap before
  then may arrive in either order.
- If a waiter's turn comes just as it times out or is canceled, it gets in.
- A task that's already canceled or past its deadline doesn't get in or upgrade, even if the gate is
  empty, and gives that as its reason even if a writer is ahead. `enter_all` fails at the next gate
  that it would have arrived at, with that gate's place. At the start, that's the earliest gate made.
- A negative timeout is the same as 0s, and such a call never makes anyone else wait in line. But
  `enter_all` is inside its earlier gates while it tries the later ones, and others may wait for that.
- In a trace, a plain reader keeps its visit through its upgrades. An upgrade that's behind a writer
  shows as asking and giving up.
- Gates under one `with Gates` keep their own turns but share its locks, so a busy gate can slow
  another. A dropped gate's slot is reused, and isn't freed until the `with` ends.
- `enter_all` refuses a gate under other locks when it arrives there, so not if it gives up sooner.
  A `JointPass` that's asked to leave or downgrade such a gate says that it didn't hold it.
- A gate that a `JointPass` has left early still can't be dropped before the pass.
