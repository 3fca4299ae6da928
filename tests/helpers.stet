// Helpers for both the tests and the scripts in test/. Those for tests alone are in helpers.tests.

import phasegate { Gate }
import phasegate/events { Event }

pub fn trace_of(gate: Gate) -> List<Event> { gate.take_trace() else panic("it isn't traced") }
