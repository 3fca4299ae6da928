// The order in which a caller enters several gates. Everyone goes from the earliest made to the
// latest, so nobody waits at a gate while they hold a later one, and no circle of waiters can form.

import tasks { Notify }

// Which locks a gate was made under, and how many were made there before it. Unlike a slot, it's
// never reused.
internal data Rank { owner: Notify, serial: Int }

// A gate, its place in the caller's list, and what it's wanted for.
internal data Mention { rank: Rank, place: Size, is_write: Bool }

// Returns each gate's first mention, in the order to enter them. It's to write if any mention was.
internal fn plan(take mentions: List<Mention>) -> List<Mention> {
  mentions.sort_by_int(mention => mention.rank.serial)
  var stops = List<Mention>()
  for mention in mentions {
    if stops.last() is some(stop) and stop.rank == mention.rank {
      stops[stops.size - 1] = Mention {
        rank: stop.rank,
        place: min(stop.place, mention.place),
        is_write: stop.is_write or mention.is_write,
      }
    } else {
      stops.push(mention)
    }
  }

  stops
}

// Returns where a gate is among the stops that `plan` returned for gates under one set of locks.
internal fn find(stops: [Mention], rank: Rank) -> Size? {
  at = stops.partition_point(stop => stop.rank.serial < rank.serial)
  if stops.get(at)?.rank == rank { at } else { none }
}
