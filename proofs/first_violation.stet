// Proves that a checker which has rejected an event gives no other answer, whatever comes after.

import ../events { Event }
import ../fairness { Checker, Violation }

internal fn stands_by_violation(
  edit checker: Checker,
  piece: [Event],
  later: [List<Event>],
) -> Bool {
  claim result

  first = answer_to(edit checker, piece) else return true
  for next in later {
    if answer_to(edit checker, next) != first { return false }
  }

  _ = checker.finish() catch last { return last == first }
  false
}

fn answer_to(edit checker: Checker, piece: [Event]) -> Violation? {
  checker.add(piece) catch violation { return violation }
  none
}
