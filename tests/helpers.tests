// Helpers that several test files share.

import tasks

// What a visitor does at one gate.
pub type Deed = read | write | upgrade | write_then_read | give_up_right | read_then_write

// How long a racer stays or waits. A wait of 1 ms can end at the same moment as a stay of 1 ms.
pub table Span | time: Duration {
  instant      | 0s
  short        | 1ms
  long         | 3ms
}

pub fn pause(ms: Int) { _ = tasks.sleep(Duration.from_ms(ms)) }
