// Names a visit to a gate.

// One visit, from the request to enter until the pass is dropped or the wait is given up. `stripe`
// is where it began, counting from 1, and 0 stands for the gate's desk. Each of those numbers its
// own visits.
pub data Visit { stripe: Int, number: Int }

internal fn Visit.at_desk(ticket: Int) -> Visit { Visit { stripe: 0, number: ticket } }

internal fn Visit.is_at_desk(self) -> Bool { @stripe == 0 }
