// The part of a gate's trace that's ready to be taken.
//
// A taker may be stopped while it spells the events out. So it first only looks at the batches, and
// removes them as its last step. They're numbered from 0, so that it can say which ones it saw.

import ./recorder { Batch }

// Some batches: the number of the first, and how many events they have in all.
internal data Extent { first: Size, event_count: Size }

internal type Outbox { removed: Size = 0, batches: List<Batch> = [] }

internal fn Outbox.new() -> Outbox { Outbox {} }

internal fn Outbox.add(edit self, take batch: Batch) { @batches.push(batch) }

// The number that the next batch will get.
internal fn Outbox.end(self) -> Size { @removed + @batches.size }

// Measures the batches that are still here, and that come before `end`.
internal fn Outbox.measure(self, end: Size) -> Extent {
  Extent {
    first: @removed,
    event_count: @batches[..max(end - @removed, 0)].sum(batch => batch.event_count),
  }
}

// Returns none if another taker has removed it.
internal fn Outbox.peek(self, number: Size) -> Batch? { @batches.get(number - @removed) }

// Returns false, and removes nothing, if another taker has removed the first of these.
internal fn Outbox.remove(edit self, first: Size, count: Size) -> Bool {
  if first != @removed { return false }
  @batches.remove_range(0, count)
  @removed += count
  true
}
