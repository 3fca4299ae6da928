import sim

type Step = visit | enter | exit(u8) | skip | change_stripe | other(Action) | pass_on | cut(u8)

fn events_of(batch: Batch) -> List<Event> {
  var events = List<Event>()
  batch.spell_out(edit events)
  expect events.size == batch.event_count
  events
}

test "a recorder gives back what a plain list of events would" (steps: List<Step>) {
  var recorder = Recorder.new(is_on: true), collector = Recorder.new(is_on: true)
  var plain = List<Event>(), next = Visit { stripe: 1, number: 0 }
  for step in steps {
    match step {
      :visit | :enter => {
        recorder.record_entry(next)
        plain.push(Event { visit: next, action: :asked(:read) })
        plain.push(Event { visit: next, action: :admitted })
        if step is :visit {
          recorder.record_exit(next)
          plain.push(Event { visit: next, action: :left })
        }

        next.number += 1
      }
      :exit(back) => {
        visit = Visit { ..next, number: next.number - Int(back % 3) }
        recorder.record_exit(visit)
        plain.push(Event { visit, action: :left })
      }
      :skip => next.number += 1
      :change_stripe => next.stripe += 1
      :other(action) => {
        recorder.record(next, action)
        plain.push(Event { visit: next, action })
      }
      :pass_on => if recorder.take_batch() is some(batch) { collector.append(batch) }
      :cut(room) => if recorder.cut(room) is some(batch) { collector.append(batch) }
    }
  }

  if recorder.take_batch() is some(batch) { collector.append(batch) }
  expect events_of(collector.take_batch() else Frozen.of(Record {})) == plain
}

test "readers that come one after another take one entry" {
  var recorder = Recorder.new(is_on: true)
  for number in 5..1005 {
    recorder.record_entry(Visit { stripe: 1, number })
    recorder.record_exit(Visit { stripe: 1, number })
  }

  batch = recorder.take_batch() else panic("it recorded nothing")
  expect batch.entries.size == 1 and events_of(batch).size == 3000
}

test "a short record that's cut leaves its room behind" {
  var recorder = Recorder.new(is_on: true)
  recorder.make_room(10_000)
  recorder.record(Visit.at_desk(0), :left)
  expect sim.bytes_allocated(() => _ = recorder.cut(10_000)) < 1000
}
