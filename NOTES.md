# Notes

## Open questions about the spec
- **Does `take_trace`'s ceiling of 64 bytes a read cover builds that aren't optimized?** Those pad an
  event from 18 bytes to 24, so a read's three take 72. Only narrowing the public `Visit`, which would
  limit its numbers, could make them fit. So README.md gives 64, and a third more for such builds.

## Rules that must always hold
1. A writer is always alone inside, whatever a program does with the locks.
2. A waiting reader sits through at most one writer. All the waiting readers enter together.
3. Writers enter in the order that they arrived, and no stream of readers can starve them. Whoever
   waits for the right to upgrade stands in the writers' line, and an upgrade counts as arriving when
   that right was asked for. A plain reader's upgrade arrives when it's called.
4. A waiter that times out leaves no trace: those who waited only because of it enter at once, and
   nobody else does. That's about what happens after it gives up. What happened while it waited
   stands, such as a reader that timed out behind it, or an upgrade that passed one.
5. At most one thread holds the right to upgrade, and no other writer gets in between its reading
   and its writing, or between a writer's writing and its reading after a downgrade. Nor does one
   get in between a plain reader's reading and the writing that its upgrade leads to.
6. Nobody is left waiting when it's their turn.
7. A gate outlives its passes, and is only used with the locks that it was made under. Locks
   that were split, shortened, reordered or mixed are refused before anyone gets in wrongly.
8. Work that's stopped by a panic or a limit leaves the gate usable, and as quick as before. That
   includes the process's limit on memory, however near it is, so no operation that a cleanup uses
   may make the locks grow. The one exception is a limit below the least that README.md gives.
9. The pieces that `take_trace` returns hold every event exactly once, whichever calls to it were
   stopped. No other call needs memory for the trace.
10. A checker that has rejected an event never reports a fair trace, or any other violation.
11. The checker keeps nothing about visits that have left. Its memory depends only on how many are
    at the gate at once.
12. Callers never deadlock, whatever gates they list and in whatever order, so long as each holds no
    other pass when it asks, and those inside leave in the end. That includes the single-gate calls
    and their upgrades. So `enter_all` goes from the earliest gate made to the latest, each once.
13. `enter_all` either gets into every gate that it listed, or ends up holding none and waiting at
    none. At each gate it's an ordinary reader or writer, under all of the rules above.
14. A reader whose upgrade gives up is still inside, and still reading.
15. A plain reader's upgrade never passes an earlier writer or upgrade. It gives up as
    `:writer_ahead`, whatever its timeout, and isn't brought back if that one then times out.
16. Every allowance of memory that README.md gives is enough, at every length.
17. A call costs about the same whichever gate it's at, however many were made before it.

## Other rules that a user would notice
- A waiting upgrade holds back new readers, as a waiting writer does. Waiting for the right to
  upgrade holds back none, but a writer behind it does.
- A plain reader's upgrade stands in the writers' line, so it waits for anyone who has the right to
  upgrade, or asked for it earlier. If one of them asks to upgrade, the plain reader's gives up then
  as `:writer_ahead`, unless theirs has a timeout of 0s, which just times out.
- A plain reader's upgrade that's behind a writer says `:writer_ahead` even with a timeout of 0s. A
  task that's already canceled or past its deadline says that instead.
- In a trace, a plain reader keeps its visit through its upgrades. One that's behind a writer shows as
  asking and giving up.
- A downgrade ends the writer's turn, and always gives a plain read pass. Keeping the right to
  upgrade would let one thread write again ahead of the line.
- A writer takes its place in line when the desk gives it a ticket, and holds back a stripe's readers
  from when it reaches that stripe. On a traced gate, with a timeout of 0s, or as a plain reader's
  upgrade, it goes once around any open stripes before it gets the ticket. Calls that overlap before
  then may arrive in either order.
- If a waiter's turn comes just as it times out or is canceled, it gets in.
- A task that's already canceled or past its deadline doesn't get in, even if the gate is empty.
- A negative timeout is the same as 0s, and such a call never makes anyone else wait in line. But
  `enter_all` is inside its earlier gates while it tries the later ones, and others may wait for that.
- Gates under one `with Gates` keep their own turns but share its locks, so a busy gate can slow
  another. A dropped gate's slot is reused, and isn't freed until the `with` ends.
- A task that's canceled or past its deadline fails `enter_all` at the next gate that it would have
  arrived at, and the failure has that gate's place. At the start, that's the earliest gate made.
- `enter_all` refuses a gate under other locks when it arrives there, so not if it gives up sooner.
  A `JointPass` that's asked to leave or downgrade such a gate says that it didn't hold it.
- A gate that a `JointPass` has left early still can't be dropped before the pass.
