// The part of a gate's trace that's ready to be taken.
//
// A taker may be stopped while it spells the events out. So it first only looks at the batches, and
// removes them as its last step. They're numbered from 0, so that it can say which ones it saw.

import ./recorder { Batch }

internal type Outbox { removed: Size = 0, batches: List<Batch> = [] }

internal fn Outbox.new() -> Outbox { Outbox {} }

internal fn Outbox.add(edit self, take batch: Batch) { @batches.push(batch) }

// The number that the next batch will get.
internal fn Outbox.end(self) -> Size { @removed + @batches.size }

// Returns the batches that are still here and come before `end`, and the number of the first.
internal fn Outbox.peek(self, end: Size) -> (Size, List<Batch>) {
  (@removed, copy @batches[..max(end - @removed, 0)])
}

// Returns false, and removes nothing, if another taker has removed the first of these.
internal fn Outbox.remove(edit self, first: Size, count: Size) -> Bool {
  if first != @removed { return false }
  @batches.remove_range(0, count)
  @removed += count
  true
}
