import sim
import ./events { Action }

// Reads a trace such as "r1 +1 -1", where each word is an action's sign and a visit's number.
fn parse(script: Str) -> List<Event> {
  script.words().map(word => Event {
    visit: Visit.at_desk(word[1..].to_int() else panic("no number in {word}")),
    action: action_of(word[0]) else panic("no sign in {word}"),
  })
}

table action_of(sign: u8) -> Action? {
  'r'  => :asked(:read)
  'u'  => :asked(:upgradable)
  'w'  => :asked(:write)
  '^'  => :asked_to_upgrade
  '+'  => :admitted
  'x'  => :gave_up
  'v'  => :downgraded
  '-'  => :left
  else => none
}

fn verdict(script: Str) -> Text {
  _ = check(parse(script)) catch violation {
    return "{violation.problem.name} at {violation.position} by {violation.visit.number}"
  }

  "fair"
}

// Fair traces.
test verdict {
  ""                                    => "fair"
  "r1 +1 r2 +2 w3 r4 -1 -2 +3"          => "fair"
  "w1 +1 w2 r3 w4 r5 -1 +3 +5 -3 -5 +2 -2 +4 -4" => "fair"
  "r1 +1 w2 r3 w4 r5 x2 +3"             => "fair"
  "u1 +1 w2 r3 ^1 +1 v1 +3 -1 -3 +2"    => "fair"
  "r1 +1 u2 +2 ^2 r3 x2 +3 ^2 -1 -3 +2" => "fair"
  "w1 +1 u2 r3 -1 +2 +3"                => "fair"
  "w1 +1 w2 w3 w4 x3 -1 +2 w3 -2 +4"    => "fair"
}

// Traces that break a rule.
test verdict {
  "r1 +1 w2 +2"          => "writer_not_alone at 3 by 2"
  "w1 +1 r2 +2"          => "writer_not_alone at 3 by 2"
  "w1 +1 w2 +2"          => "writer_not_alone at 3 by 2"
  "w1 +1 u2 +2"          => "writer_not_alone at 3 by 2"
  "r1 +1 u2 +2 ^2 +2"    => "writer_not_alone at 5 by 2"
  "w1 +1 w2 v1 +2"       => "writer_not_alone at 4 by 2"
  "u1 +1 u2 +2"          => "two_upgraders at 3 by 2"
  "w1 +1 w2 r3 -1 +2"    => "reader_passed_over at 5 by 2"
  "r1 +1 w2 r3 +3"       => "writer_passed_over at 4 by 3"
  "r1 +1 u2 +2 ^2 r3 +3" => "writer_passed_over at 6 by 3"
  "r1 +1 w2 w3 r4 x2 +4" => "writer_passed_over at 6 by 4"
  "w1 +1 w2 w3 -1 +3"    => "out_of_order at 5 by 3"
  "w1 +1 u2 w3 -1 +3"    => "out_of_order at 5 by 3"
  "r1 +1 w2 u3 +3"       => "out_of_order at 4 by 3"
  "r1 x1"                => "left_waiting at 1 by 1"
  "r1 +1 w2 r3 w4 x2 -1" => "left_waiting at 6 by 3"
  "w1 +1 r2 r3 -1 +2 -2" => "left_waiting at 6 by 3"
  "w1 +1 r2 x2 w3 -1"    => "left_waiting at 6 by 3"
  "r1 +1 u2 +2 w3 ^2 -1" => "left_waiting at 7 by 2"
  "u1 +1 u2 v1"          => "left_waiting at 4 by 2"
}

// Plain readers that upgrade.
test verdict {
  "r1 +1 ^1 +1 v1 ^1 +1 -1"             => "fair"
  "r1 +1 r2 +2 ^1 w3 r4 -2 +1 -1 +4"    => "fair"
  "r1 +1 r2 +2 ^1 r3 x1 +3 -2 -3 ^1 +1" => "fair"
  "r1 +1 r2 +2 ^1 ^2 x2 -2 +1"          => "fair"
  "r1 +1 w2 ^1 x1 -1 +2"                => "fair"
  "r1 +1 u2 +2 u3 ^1 -2 +3 -3 +1"       => "fair"
  "r1 +1 u2 +2 ^1 x1 ^2 -1 +2"          => "fair"
  "r1 +1 r2 +2 ^1 +1"                   => "writer_not_alone at 5 by 1"
  "r1 +1 u2 +2 ^1 +1"                   => "writer_not_alone at 5 by 1"
  "r1 +1 u2 +2 ^1 ^2 +2"                => "writer_not_alone at 6 by 2"
  "r1 +1 r2 +2 ^1 x1 w3 -2 +3"          => "writer_not_alone at 8 by 3"
  "r1 +1 w2 ^1 +1"                      => "out_of_order at 4 by 1"
  "r1 +1 r2 +2 ^1 u3 +3"                => "out_of_order at 6 by 3"
  "r1 +1 r2 +2 ^1 r3 +3"                => "writer_passed_over at 6 by 3"
  "r1 +1 ^1"                            => "left_waiting at 3 by 1"
  "r1 +1 r2 +2 ^1 r3 x1"                => "left_waiting at 7 by 3"
}

test "a plain reader's upgrade counts as a request, and its writing as a turn" {
  expect check(parse("r1 +1 r2 +2 ^1 x1 -2 ^1 +1 -1"))
    == Summary { admitted: 3, gave_up: 1, writing_turns_ended: 1 }
}

// Traces that no gate could write.
test verdict {
  "+1"                => "impossible_event at 0 by 1"
  "r1 +1 r1"          => "impossible_event at 2 by 1"
  "r1 +1 x1"          => "impossible_event at 2 by 1"
  "^1"                => "impossible_event at 0 by 1"
  "w1 +1 r2 ^2"       => "impossible_event at 3 by 2"
  "r1 +1 r2 +2 ^1 ^1" => "impossible_event at 5 by 1"
  "r1 +1 r2 +2 ^1 -1" => "impossible_event at 5 by 1"
  "w1 +1 ^1"          => "impossible_event at 2 by 1"
  "r1 +1 v1"          => "impossible_event at 2 by 1"
  "r1 +1 -1 -1"       => "impossible_event at 3 by 1"
  "w1 +1 r2 -2"       => "impossible_event at 3 by 2"
  "w1 +1 r2 x2 -1 +2" => "impossible_event at 5 by 2"
}

test "a trace can be cut into pieces anywhere" {
  events = parse("w1 +1 r2 r3 w4 x4 -1 +2 +3")
  cut = each(0..=9)
  var checker = Checker.new()
  checker.add(events[..cut])
  checker.add(events[cut..])
  expect checker.finish() == Summary { admitted: 3, gave_up: 1, writing_turns_ended: 1 }
}

test "a violation says what went wrong" {
  message = "{check(parse("r1 +1 w2 +2")).admitted}" catch violation { "{violation}" }
  expect message == "at event 3, visit 0.2: a writer was inside with someone else"
}

test "a violation's text has its event's position, its visit and its problem" {
  (script, expected) = each(
    ("u7 +7 u8 +8", "at event 3, visit 2.8: two visitors had the right to upgrade"),
    ("w7", "at event 1, visit 2.7: a visitor was left waiting when it was their turn"),
    ("-7", "at event 0, visit 2.7: the event doesn't follow from that visit's earlier ones"),
  )
  events = parse(script).map(event => Event { ..event, visit: Visit { ..event.visit, stripe: 2 } })
  message = "{check(events)}" catch violation { "{violation}" }
  expect message == expected
}

test "any events at all get a verdict" (steps: List<(Action, Bool)>) {
  events =
    steps.map(((action, is_second)) => Event { visit: Visit.at_desk(Int(is_second)), action })
  _ = check(events) catch violation {
    expect violation.position <= events.size
    return
  }
}

// The checker without its shortcut.
fn plain_check(events: [Event]) -> Summary fails Violation {
  var checker = Checker.new()
  for event in events { checker.add_event(event) }
  checker.finish()
}

fn expect_plain_verdict(events: [Event]) {
  expected = "{plain_check(events)}" catch violation { "{violation}" }
  found = "{check(events)}" catch violation { "{violation}" }
  expect found == expected
}

fn whole_reads(first: Visit, count: Int) -> List<Event> {
  actions: List<Action> = [:asked(:read), :admitted, :left]
  List.filled_by(3 * count, at => Event {
    visit: Visit { ..first, number: first.number + at / 3 },
    action: actions[at % 3],
  })
}

test "the shortcut gives the plain verdict on runs of reads, whoever is inside" (size: u8) {
  var events = List<Event>()
  for _ in 0..size % 12 {
    visit = Visit { stripe: Sim.below(2), number: Sim.below(24) }
    match Sim.below(8) {
      0..=2 => events.append(whole_reads(visit, Sim.below(12)))
      3..=5 => {
        mode: Mode = sim.one_of([:read, :read, :read, :upgradable, :write])
        events.extend([Event { visit, action: :asked(mode) }, Event { visit, action: :admitted }])
      }
      else => if not events.is_empty() {
        events.push(Event { visit: sim.one_of(events).visit, action: :left })
      }
    }
  }

  expect_plain_verdict(events)
}

test "the shortcut notices any one wrong event in a run of reads" {
  var events = parse(each("", "r9 +9", "u2 +2", "r8 +8 r3 +3", "w9 +9", "r8 +8 w9"))
  run = whole_reads(Visit.at_desk(0), 5)
  events.extend(run)
  events.append(parse("-9 w7 +7"))
  expect_plain_verdict(events)
  for at in 0..events.size {
    Event { visit, action } = events[at]
    var wrong = parse("r0 u0 w0 ^0 +0 x0 v0 -0").map(other => Event { ..other, visit })
    wrong.push(Event { visit: Visit { ..visit, stripe: 1 }, action })
    wrong.push(Event { visit: Visit { ..visit, number: visit.number + 1 }, action })
    for event in wrong {
      expect_plain_verdict(events[..at] + [event] + events[at + 1..])
    }
  }
}

test "the shortcut takes the highest and lowest numbers" {
  expect_plain_verdict(whole_reads(Visit.at_desk(each(Int.max_value() - 2, Int.min_value())), 3))
}

test "a checker that has rejected an event gives that violation from then on" {
  first = Violation { position: 3, visit: Visit.at_desk(2), problem: :writer_not_alone }
  var checker = Checker.new()
  expect checker.answer_to(parse("r1 +1 w2 +2")) == first
  expect checker.verdict() == first
  expect checker.answer_to([]) == first
  expect checker.answer_to(parse("-1")) == first
  expect checker.verdict() == first
}

test "the next piece can settle what finish alone objected to" {
  var checker = Checker.new()
  checker.add(parse("w1"))
  expect checker.verdict()
    == Violation { position: 1, visit: Visit.at_desk(1), problem: :left_waiting }
  checker.add(parse("+1 -1"))
  expect checker.finish() == Summary { admitted: 1, gave_up: 0, writing_turns_ended: 1 }
}

fn Checker.answer_to(edit self, piece: [Event]) -> Violation? {
  @add(piece) catch violation { return violation }
  none
}

fn Checker.verdict(self) -> Violation? {
  _ = @finish() catch violation { return violation }
  none
}

// A monitor that logs each failure and carries on. `check` stops at the first, so it's the model.
test "however a trace is cut, each answer is the verdict on all of it so far" (size: u8) {
  words = "r1 r2 u2 w1 w2 ^2 +1 +2 +1 +2 x1 v2 -1 -2"
  var checker = Checker.new(), so_far = List<Event>()
  for _ in 0..size % 12 {
    piece = List.filled_by(Sim.below(3), _ => sim.one_of(parse(words)))
    so_far.extend(piece)
    var whole = Checker.new()
    expect checker.answer_to(piece) == whole.answer_to(so_far)

    expected = "{check(so_far)}" catch violation { "{violation}" }
    found = "{checker.finish()}" catch violation { "{violation}" }
    expect found == expected
  }
}

type Who = Int where 0 <= it < 3

type Deeds = List<(Who, Action)> where it.size <= 12

// Adds the event if it's fair, and then admits whoever's turn that makes it.
fn Checker.act(edit self, edit trace: List<Event>, event: Event) {
  var trial = copy self
  if trial.answer_to([event]) is not none { return }
  self = trial
  trace.push(event)
  if @verdict() is some(due) {
    @act(edit trace, Event { visit: due.visit, action: :admitted })
  }
}

// Three visitors stay as `scene` leaves them, and the rest come and go three at a time.
test "the checker needs memory only for those at the gate" (scene: Deeds, passing: Deeds) {
  var author = Checker.new(), trace = List<Event>()
  for who in 0..3 {
    author.act(edit trace, Event {
      visit: Visit.at_desk(who),
      action: :asked(sim.one_of(Mode.all)),
    })
  }

  for (who, action) in scene {
    author.act(edit trace, Event { visit: Visit.at_desk(who), action })
  }

  endings = List.filled_by(6, at => (Who(at % 3), if at < 3 { Action.gave_up } else { :left }))
  for round in 1..=150 {
    for (who, action) in passing + endings {
      author.act(edit trace, Event { visit: Visit.at_desk(3 * round + who), action })
    }
  }

  expect sim.bytes_allocated(() => _ = check(trace)) <= 4 << 10
}
