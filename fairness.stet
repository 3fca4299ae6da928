// Checks an admission trace against the gate's rules.
//
// It's written from the rules, and has to share no code with turns.stet, or one slip could be in
// both. Each event takes constant time, amortized.

pub module

import ./events { Event, Mode, Visit }
import ./waitlist { Waitlist }

pub table Problem    | description: Str {
  writer_not_alone   | "a writer was inside with someone else"
  two_upgraders      | "two visitors had the right to upgrade"
  reader_passed_over | "a writer got in when it was a waiting reader's turn"
  writer_passed_over | "a reader got in ahead of a waiting writer, with no writer's turn between"
  out_of_order       | "a writer or an upgrader got in ahead of one who came earlier"
  left_waiting       | "a visitor was left waiting when it was their turn"
  impossible_event   | "the event doesn't follow from that visit's earlier ones"
}

// `position` counts the events before the one at which the problem showed. `visit` is the one that
// was left waiting, or else that event's.
pub data Violation { position: Size, visit: Visit, problem: Problem }

Violation is Shown {
  fn text(self) -> Text {
    "at event {@position}, visit {@visit.stripe}.{@visit.number}: {@problem.description}"
  }
}

// What a fair trace held. An upgrade counts as a request of its own.
pub data Summary { admitted: Size = 0, gave_up: Size = 0, writing_turns_ended: Size = 0 }

// Checks a whole trace, which has to begin when its gate was made.
pub fn check(events: [Event]) -> Summary fails Violation {
  var checker = Checker.new()
  checker.add(events)
  checker.finish()
}

// Checks a trace that comes in pieces. It needs memory only for the visits that are at the gate.
pub type Checker {
  position: Size = 0,
  summary: Summary = Summary {},
  violation: Violation? = none,  // What `add` first failed with.
  waiting: Map<Visit, Waiter> = Map(),
  inside: Set<Visit> = Set(),
  holder: Visit? = none,  // Whoever is writing, or may upgrade.
  is_writing: Bool = false,
  // These are in order of arrival. `Want` says who stands in which.
  line_to_read: Waitlist<Request> = Waitlist.new(),
  line_for_right: Waitlist<Request> = Waitlist.new(),
  line_to_write: Waitlist<Request> = Waitlist.new(),
}

// What a request is for. The right to write has one holder at a time, who is either writing or may
// upgrade. So the holder's upgrade doesn't wait for the right, and a plain reader's does.
table Want        | is_for_right: Bool | is_to_write: Bool {
  read            | false              | false
  read_upgradable | true               | false
  write           | true               | true
  readers_upgrade | true               | true
  holders_upgrade | false              | true
}

table want_of(mode: Mode) -> Want {
  :read       => :read
  :upgradable => :read_upgradable
  :write      => :write
}

data Request { visit: Visit, want: Want, position: Size, writing_turns_ended: Size }

// A request that's waiting, and its place in each line that it stands in.
data Waiter {
  request: Request,
  place_to_read: Size?,
  place_for_right: Size?,
  place_to_write: Size?,
}

pub fn Checker.new() -> Checker { Checker {} }

// Checks the next piece of the trace, and stops at the first event that breaks a rule. Every
// later `add` and `finish` then fails with that same violation.
pub fn Checker.add(edit self, events: [Event]) fails Violation {
  if @violation is some(first) { fail first }
  @add_events(events) catch violation {
    @violation = violation
    fail violation
  }
}

// Checks that the trace can end here, though some visitors may still be inside or waiting. A
// failure isn't remembered, since the next piece may settle it.
pub fn Checker.finish(self) -> Summary fails Violation {
  if @violation is some(first) { fail first }
  @check_nobody_is_due()
  @summary
}

fn Checker.add_events(edit self, events: [Event]) fails Violation {
  var at = 0
  while at < events.size {
    decreases events.size - at

    is_quiet = @waiting.is_empty() and not @is_writing
    taken = if is_quiet { @add_quiet_reads(events[at..]) } else { 0 }
    if taken == 0 { @add_event(events[at]) }
    at += max(taken, 1)
  }
}

fn Checker.add_event(edit self, event: Event) fails Violation {
  // A gate makes all of its admissions before anything else happens.
  if event.action is not :admitted { @check_nobody_is_due() }
  @apply(event) catch problem {
    fail Violation { position: @position, visit: event.visit, problem }
  }

  @position += 1
}

// A shortcut for most of a real trace. While nobody is waiting or writing, the only rule that a
// plain reader can break is to come twice or to leave without having come. Returns how many events
// it took from the front, and leaves any that it's unsure of to `add_event`.
fn Checker.add_quiet_reads(edit self, events: [Event]) -> Size {
  visit = events[0].visit
  var taken = 3 * count_whole_reads(events, @inside)
  if taken > 0 {
    @summary.admitted += taken / 3
  } else if events[0].action is :left {
    if @holder != visit and @inside.swap_remove(visit) { taken = 1 }
  } else if events.size >= 2 and is_entry(events[0], events[1], visit) and @inside.add(visit) {
    @summary.admitted += 1
    taken = 2
  }

  @position += taken
  taken
}

// Counts the readers at the front that each ask, enter and leave before the next one comes, with
// rising numbers on one stripe. It stops at any that's already inside.
fn count_whole_reads(events: [Event], inside: Set<Visit>) -> Size {
  first = events[0].visit
  var count = 0, visit = first, limit = Int.max_value()
  while 3 * count + 3 <= events.size and visit.number < limit {
    decreases events.size - 3 * count

    three = events[3 * count..3 * count + 3]
    is_whole =
      is_entry(three[0], three[1], visit) and three[2].action is :left and three[2].visit == visit
    if not is_whole or (count <= inside.size and inside.has(visit)) { break }

    // Once the run is as long as the set, it's cheaper to go through the set than to look up each.
    if count == inside.size {
      for other in inside {
        if other.stripe == first.stripe and other.number > visit.number {
          limit = min(limit, other.number)
        }
      }
    }

    count += 1
    visit.number += 1
  }

  count
}

inline fn is_entry(request: Event, answer: Event, visit: Visit) -> Bool {
  request.action is :asked(:read)
    and answer.action is :admitted
    and request.visit == visit
    and answer.visit == visit
}

fn Checker.apply(edit self, event: Event) fails Problem {
  visit = event.visit
  is_idle_inside = @inside.has(visit) and not @waiting.has(visit)
  match event.action {
    :asked(mode) if not @inside.has(visit) and not @waiting.has(visit) => @ask(visit, want_of(mode))
    :asked_to_upgrade if is_idle_inside and not @is_writing =>
      @ask(visit, if @holder == visit { :holders_upgrade } else { :readers_upgrade })
    :admitted if @waiting.get(visit) is some(waiter) => @admit(waiter.request)
    :gave_up if @waiting.has(visit) => {
      @end_wait(visit)
      @summary.gave_up += 1
    }
    :downgraded if is_idle_inside and @holder == visit => @let_go()
    :left if is_idle_inside => {
      @inside.swap_remove(visit)
      if @holder == visit { @let_go() }
    }
    else => fail :impossible_event
  }
}

fn Checker.ask(edit self, visit: Visit, want: Want) {
  request = Request {
    visit,
    want,
    position: @position,
    writing_turns_ended: @summary.writing_turns_ended,
  }

  @waiting[visit] = Waiter {
    request,
    place_to_read: if want is :read { @line_to_read.join(request) } else { none },
    place_for_right: if want.is_for_right { @line_for_right.join(request) } else { none },
    place_to_write: if want.is_to_write { @line_to_write.join(request) } else { none },
  }
}

fn Checker.end_wait(edit self, visit: Visit) {
  waiter = @waiting.swap_remove(visit) else panic("it wasn't waiting")
  if waiter.place_to_read is some(place) { @line_to_read.remove(place) }
  if waiter.place_for_right is some(place) { @line_for_right.remove(place) }
  if waiter.place_to_write is some(place) { @line_to_write.remove(place) }
}

fn Checker.admit(edit self, request: Request) fails Problem {
  if @objection_to(request) is some(problem) { fail problem }

  @end_wait(request.visit)
  _ = @inside.add(request.visit)
  if request.want is not :read { @holder = request.visit }
  @is_writing = request.want.is_to_write
  @summary.admitted += 1
}

fn Checker.let_go(edit self) {
  if @is_writing { @summary.writing_turns_ended += 1 }
  @holder = none
  @is_writing = false
}

// Returns the rule that it would break to grant this request now.
fn Checker.objection_to(self, request: Request) -> Problem? {
  others_inside = @inside.size - Int(@inside.has(request.visit))
  if @is_writing or (request.want.is_to_write and others_inside > 0) { return :writer_not_alone }

  match request.want {
    :read => if not @has_waited_enough(request) { return :writer_passed_over }
    :read_upgradable | :write | :readers_upgrade => {
      if @holder is not none { return :two_upgraders }
      if @line_for_right.first() != request { return :out_of_order }
    }
    :holders_upgrade => {}  // Its place in line was taken when it asked for the right.
  }

  is_a_reader_due = @line_to_read.first() is some(reader) and @has_waited_enough(reader)
  if request.want.is_to_write and is_a_reader_due { :reader_passed_over } else { none }
}

// Whether a reader has sat through a writer, or has none waiting ahead of it.
fn Checker.has_waited_enough(self, reader: Request) -> Bool {
  is_behind_writer = @line_to_write.first() is some(writer) and writer.position < reader.position
  @summary.writing_turns_ended > reader.writing_turns_ended or not is_behind_writer
}

fn Checker.check_nobody_is_due(self) fails Violation {
  if @waiting.is_empty() { return }

  // If anyone's turn has come, so has that of one of these.
  upgrade = if @holder is some(holder) { @waiting.get(holder)?.request } else { none }
  for candidate in [@line_to_read.first(), @line_for_right.first(), upgrade] {
    if candidate is some(request) and @objection_to(request) is none {
      fail Violation { position: @position, visit: request.visit, problem: :left_waiting }
    }
  }
}
