// What happens at a gate, as its admission trace tells it.

pub module

// An `upgradable` visitor reads beside other readers, and has the right to write.
pub type Mode = read | upgradable | write

// One visit, from the request to enter until the pass is dropped or the wait is given up. `stripe`
// is where it began, counting from 1, and 0 stands for the gate's desk. Each of those numbers its
// own visits.
pub data Visit { stripe: Int, number: Int }

// Each `asked` and `asked_to_upgrade` is answered by `admitted` or `gave_up`. A visitor that gives
// up an upgrade is still inside.
pub type Action = asked(Mode) | asked_to_upgrade | admitted | gave_up | downgraded | left

pub data Event { visit: Visit, action: Action }

internal fn Visit.at_desk(ticket: Int) -> Visit { Visit { stripe: 0, number: ticket } }

internal fn Visit.is_at_desk(self) -> Bool { @stripe == 0 }
