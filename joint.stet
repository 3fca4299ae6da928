// Entering several gates together. At each one, the caller makes an ordinary visit.

part of phasegate

// One item of the list that `enter_all` takes.
pub type Request { gate: read Gate, is_write: Bool }

// Why `enter_all` didn't get in. `place` is where the gate that held it up was first listed,
// counting from 0, or none if the list was empty.
pub data HeldUp { why: GaveUp, place: Size? }

HeldUp is Shown {
  fn text(self) -> Text {
    if @place is some(place) { "{@why} at place {place} in the list" } else { "{@why}" }
  }
}

// Its owner is inside each gate that it listed, until it leaves that gate or the pass is dropped.
pub unique type JointPass { stops: List<Mention>, holds: List<Hold> } where holds.size == stops.size

type Hold = reading(ReadPass) | writing(WritePass) | left

// Marks this gate to be read, in a list for `enter_all`.
pub fn Gate.to_read(self) -> Request uses nothing { Request { gate: self, is_write: false } }

// Marks this gate to be written, in a list for `enter_all`.
pub fn Gate.to_write(self) -> Request uses nothing { Request { gate: self, is_write: true } }

// Enters all of these gates, or fails and holds none. It goes from the earliest made to the latest,
// however they're listed. A gate that's listed twice is entered once, to write if either says so.
//
// `thread` is as for `read`. `timeout` covers the whole call, and once it's used up, each remaining
// gate is tried without waiting.
//
// It takes the list, so that the pass borrows only the gates, and can outlive it.
//
// Careful: this is only sure not to deadlock if nobody asks while they hold another pass.
pub fn enter_all(
  take requests: List<Request>,
  thread: Int,
  timeout: Duration = forever,
) -> JointPass fails HeldUp uses Gates, tasks, Clock {
  // It only asks at a gate if all those that it has entered were made earlier.
  claim before Gate.hold(next) {
    if is_under_one_set_of_locks(old requests) {
      every Gate.hold(held) returned _ { held.rank.serial < next.rank.serial }
    }
  }

  // After one gate has kept it out, it asks at no other, and returns no pass.
  claim before Gate.hold(_) { not Gate.hold failed _ }
  claim if succeeds { Gate.hold never failed _ }

  // With a pass, it has got into every gate that was listed, to write if that was asked for.
  claim if succeeds {
    every request in old requests { has_entered(request.gate.rank, request.is_write) }
  }

  if requests.is_empty() and not tasks.may_wait() {
    fail HeldUp { why: why_wait_ended(), place: none }
  }

  // Reading the clock takes about as long as entering a gate, so it's only done if it matters.
  deadline = if 0s < timeout < forever { some(Clock.monotonic() + timeout) } else { none }
  mentions = List.filled_by(requests.size, place => Mention {
    rank: requests[place].gate.rank,
    place,
    is_write: requests[place].is_write,
  })

  stops = route.plan(mentions)

  var holds = List<Hold>()
  holds.reserve_exact(stops.size)
  for at, stop in stops {
    invariant every done in stops[..at] { has_entered(done.rank, done.is_write) }

    time_left = if deadline is some(end) { end - Clock.monotonic() } else { timeout }
    hold = requests[stop.place].gate.hold(stop.is_write, thread, time_left) catch why {
      fail HeldUp { why, place: stop.place }
    }

    holds.push(hold)
  }

  JointPass { stops, holds }
}

// Leaves every gate now, and not at the end of the block.
pub fn JointPass.leave(take self) uses Gates {}

// Leaves one gate, and keeps the others. Returns false if the pass didn't hold it.
pub fn JointPass.leave_gate(edit self, gate: Gate) -> Bool uses Gates {
  at = @find_held(gate) else return false
  @holds[at] = :left
  true
}

// Downgrades one gate as `WritePass.downgrade` does, unless it's already held to read. Returns
// false if the pass didn't hold it.
pub fn JointPass.downgrade(edit self, gate: Gate) -> Bool uses Gates {
  at = @find_held(gate) else return false
  @holds[at] = match replace(edit @holds[at], :left) {
    :writing(pass) => :reading(pass.downgrade())
    unchanged => unchanged
  }

  true
}

fn JointPass.find_held(self, gate: Gate) -> Size? {
  at = try route.find(@stops, gate.rank)
  if @holds[at] is :left { none } else { at }
}

fn Gate.hold(self, is_write: Bool, thread: Int, timeout: Duration) -> Hold fails GaveUp {
  if is_write { :writing(@write(timeout)) } else { :reading(@read(thread, timeout)) }
}

spec fn is_under_one_set_of_locks(requests: [Request]) -> Bool {
  every request in requests { request.gate.rank.owner == requests[0].gate.rank.owner }
}

spec fn has_entered(rank: Rank, needs_to_write: Bool) -> Bool {
  any Gate.hold(gate, is_write) returned _ {
    gate.rank == rank and (is_write or not needs_to_write)
  }
}
