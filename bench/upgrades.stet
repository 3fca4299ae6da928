// Times a visit that only learns that it must write once it's reading, by each way to upgrade.

import cores
import phasegate { Gate, Gates }

table Way        | visits: Int {
  plain_read     | 2_000_000
  right_at_start | 50_000
}

fn main() {
  for way in Way.all {
    for period in [100_000, 1000, 100] { report(way, period) }
  }
}

// Each thread writes on one visit in `period`.
fn report(way: Way, period: Int) {
  threads = cores.count()
  with Gates = phasegate.new_locks(stripes: threads) {
    gate = Gate.new()
    start = Clock.monotonic()
    gave_way = cores.map(List.filled_by(threads, thread => thread), thread => {
      var count = 0
      for visit in 1..=way.visits {
        count += Int(not visit_once(gate, thread, way, is_stale: visit % period == 0))
      }

      count
    })

    nanoseconds = (Clock.monotonic() - start).micros() * 1000 / way.visits
    share = "{gave_way.sum()} of {threads * (way.visits / period)} upgrades gave way"
    Console.print("{threads} threads, {way.name}, 1 write in {period}: {nanoseconds} ns, {share}")
  }
}

// Returns false if an upgrade gave way, so that it had to leave and ask to write.
fn visit_once(gate: Gate, thread: Int, way: Way, is_stale: Bool) -> Bool {
  match way {
    :plain_read => {
      reading = gate.read(thread)
      if not is_stale { return true }
      :gave_up(still_reading, _) = reading.upgrade() else return true
      still_reading.leave()
      gate.write().leave()
      false
    }
    :right_at_start => {
      reading = gate.read_upgradable()
      if is_stale { _outcome = reading.upgrade() }
      true
    }
  }
}
