// The part of a gate's trace that's ready to be taken.
//
// A taker may be stopped while it spells the events out. So it first only looks at the batches, and
// removes them as its last step. They're numbered from 0, so that it can say which ones it saw.

import ./recorder { Batch }

internal type Outbox { removed: Size = 0, batches: List<Batch> = [] }

internal fn Outbox.new() -> Outbox { Outbox {} }

internal fn Outbox.add(edit self, take batch: Batch) { @batches.push(batch) }

// The number that the next batch will get.
internal fn Outbox.end(self) -> Size { @removed + @batches.size }

// Returns the number of the first batch that's still here, and how many events are in those that
// come before `end`.
internal fn Outbox.measure(self, end: Size) -> (Size, Size) {
  (@removed, @batches[..max(end - @removed, 0)].sum(batch => batch.event_count))
}

// Returns none if another taker has removed it.
internal fn Outbox.peek(self, number: Size) -> Batch? { @batches.get(number - @removed) }

// Returns false, and removes nothing, if another taker has removed the first of these.
internal fn Outbox.remove(edit self, first: Size, count: Size) -> Bool {
  if first != @removed { return false }
  @batches.remove_range(0, count)
  @removed += count
  true
}
