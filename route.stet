// The order in which a caller enters several gates. Everyone goes from the earliest made to the
// latest, so nobody waits at a gate while they hold a later one, and no circle of waiters can form.

import tasks { Notify }

// Which locks a gate was made under, and how many were made there before it. Unlike a slot, it's
// never reused.
internal data Rank { owner: Notify, serial: Int }

// A gate, its place in the caller's list, and what it's wanted for.
internal data Mention { rank: Rank, place: Size, is_write: Bool }

// Returns each gate's first mention, in the order to enter them. It's to write if any mention was.
internal fn plan(take mentions: List<Mention>) -> List<Mention> {
  // No gate comes twice, or after a later one.
  claim if has_one_owner(old mentions) { is_rising(result) }

  // Every mention is served, and nothing is entered or written that wasn't asked for.
  claim every mention in old mentions {
    any stop in result { stop.serves(mention) }
  }

  claim every stop in result { stop.comes_from(old mentions) }

  mentions.sort_by_int(mention => mention.rank.serial)
  var stops = List<Mention>()
  stops.reserve_exact(mentions.size)
  for at, mention in mentions {
    invariant if at == 0 { stops.is_empty() } else { stops.last()?.rank == mentions[at - 1].rank }
    invariant every done in mentions[..at] {
      any stop in stops { stop.serves(done) }
    }

    if stops.last() is some(stop) and stop.rank == mention.rank {
      stops[stops.size - 1] = Mention {
        rank: stop.rank,
        place: min(stop.place, mention.place),
        is_write: stop.is_write or mention.is_write,
      }
    } else {
      stops.push(mention)
    }
  }

  stops
}

// Returns where a gate is among the stops that `plan` returned for gates under one set of locks.
internal fn find(stops: [Mention], rank: Rank) -> Size? {
  claim if result is some(found) { stops.get(found)?.rank == rank }
  claim if is_rising(stops) and stops.any(stop => stop.rank == rank) { result is not none }

  at = stops.partition_point(stop => stop.rank.serial < rank.serial)
  if stops.get(at)?.rank == rank { at } else { none }
}

spec fn has_one_owner(mentions: [Mention]) -> Bool {
  every mention in mentions { mention.rank.owner == mentions[0].rank.owner }
}

spec fn is_rising(stops: [Mention]) -> Bool {
  every later in 0..stops.size {
    every earlier in 0..later { stops[earlier].rank.serial < stops[later].rank.serial }
  }
}

spec fn Mention.serves(self, mention: Mention) -> Bool {
  @rank == mention.rank and @place <= mention.place and (@is_write or not mention.is_write)
}

spec fn Mention.comes_from(self, mentions: [Mention]) -> Bool {
  mentions.any(mention => mention.rank == @rank and mention.place == @place)
    and (not @is_write or mentions.any(mention => mention.rank == @rank and mention.is_write))
}
