// Rounds that are stopped partway, or that stall between the desk and the stripes.

import sim

with Gates = new_locks(stripes: 3)

fn gate_with_open_stripes() -> Gate {
  gate = Gate.new()
  for thread in [0, 1, 2, 0] { gate.read(thread).leave() }
  gate
}

// Stops its caller partway round the stripes, as a limit could.
type Trap {}

type Countdown { steps: Int }

shared port Fuse = Countdown { burn }

fn Countdown.burn(edit self) -> Bool {
  @steps -= 1
  @steps == -1
}

Trap is Gates {
  forward ring, add_desk, remove_desk, arrive_to_read, downgrade, is_waiting, give_up, leave
  forward release, unfinished_notice, count, begin_closing, end_closing, arrive, upgrade, cut_trace
  forward enter_stripe, leave_stripe, is_waiting_on_stripe, give_up_on_stripe, hand_over
  forward reset_stripe, measure_trace, peek_trace, remove_trace, label, upgrade_reader, is_held_by
  forward collect, book_seats, add_seats, latest_notice, catch_up

  fn follow(self, lock: Int, gate: GateId, notice: Notice) -> Reply {
    if Fuse.burn() { panic("on purpose") }
    Gates.follow(lock, gate, notice)
  }
}

test "a writer that's stopped partway round the stripes leaves nobody waiting" {
  sim.allow_panics(1)
  sim.set_max_delay(0ms)
  gate = gate_with_open_stripes()
  start = Clock.monotonic()
  last_mode = each(Mode.all)
  other_thread = each(0, 2)  // With 0, a second round may find nobody left to let in.
  with Fuse = Countdown { steps: each(0..6) } {
    tasks.each_index(4, task => {
      _ = tasks.sleep(1ms * task)
      match task {
        0 => with Gates = Trap {} {
          expect tasks.isolated(() => {
            _writing = gate.write()
            _ = tasks.sleep(10ms)
          }) fails tasks.StopReport { .. }
        }
        1 => gate.read(0, 1s).leave()
        2 => gate.read(other_thread, 1s).leave()
        else => match last_mode {
          :read => gate.read(1, 1s).leave()
          :upgradable => gate.read_upgradable(1s).leave()
          :write => gate.write(1s).leave()
        }
      }
    })
  }

  expect Clock.monotonic() - start < 20ms
  expect gate.write(0s) succeeds
}

test "a reader that's stopped as its upgrade closes the stripes leaves, once" {
  sim.allow_panics(1)
  gate = gate_with_open_stripes()
  other = gate.read(1)
  with Fuse = Countdown { steps: each(0..3) }, Gates = Trap {} {
    expect tasks.isolated(() => _ = gate.read(0).upgrade(each(0s, 5ms))) fails tasks.StopReport {
      ..,
    }
  }

  expect gate.read(0, 0s) succeeds
  expect gate.write(0s) fails :timed_out
  other.leave()
  expect gate.write(0s) succeeds
}

type Fate = waiting | writing | gave_way

test "an upgrade's cleanup leaves a plain reader inside, however far it got, and can be repeated" {
  fate = each(Fate.all)
  gate = Gate.new()
  var holder = if fate is :writing { none } else { some(gate.read_upgradable()) }
  reading = gate.read(0)
  :took_place(ticket, _, errand) = closing_stripes_if_needed(
    gate.id,
    report => Gates.upgrade_reader(desk_lock, gate.id, reading.stay.visit, true, report),
  ) else panic("no writer was ahead")
  stay = (take reading.stay).move_to_desk(ticket)
  run_errand(gate.id, errand)
  if fate is :gave_way and holder.take() is some(pass) { _ = pass.upgrade(1ms) }

  for _ in 0..each(1, 2) { go_back_to_reading(gate.id, ticket) }
  _ = take holder
  expect gate.read(0, 0s) succeeds
  expect gate.write(0s) fails :timed_out
  _ = take stay
  expect gate.write(0s) succeeds
}

// In the rest, a writer's thread stalls between the desk and the stripes. So they take its
// steps by hand.
test "a reader whose turn has come gets in, even if it times out before the notice reaches it" {
  sim.set_max_delay(0ms)
  gate = gate_with_open_stripes()
  writing = gate.write()
  ticket = writing.turn.ticket
  tasks.each_index(2, task => {
    if task == 0 {
      expect gate.read(1, 10ms) succeeds
    } else {
      _ = tasks.sleep(5ms)
      expect Gates.release(desk_lock, gate.id, ticket).notice is not none
    }
  })

  expect Gates.enter_stripe.calls.last()?.result is some(:arrived(:waiting(_)))
  writing.leave()
  expect gate.write(0s) succeeds
}

test "once a reader has timed out on its stripe, none gets in on a stripe that's yet to be held" {
  gate = gate_with_open_stripes()
  reading = gate.read(0)
  (ticket, _, errand) =
    Gates.arrive(desk_lock, gate.id, :write, true, none) else panic("it needn't close the stripes")
  _ = Gates.follow(lock_of(1), gate.id, errand.notice else panic("the door was open"))

  expect gate.read(0, 10ms) fails :timed_out
  expect Gates.enter_stripe.calls.last()?.result is some(:arrived(:waiting(_)))
  expect gate.read(2, 0s) fails :timed_out

  release(gate.id, ticket)
  reading.leave()
  expect gate.write(0s) succeeds
}

test "a late notice can't open a stripe that the writer's round passed over" {
  gate = Gate.new(is_traced: each(false, true))
  gate.read(0).leave()
  late = Gates.unfinished_notice(desk_lock, gate.id) else panic("the door was open")
  writing = gate.write()

  // The reader that makes the stripe may stall before it has caught it up.
  if each(false, true) {
    expect Gates.enter_stripe(lock_of(2), gate.id.slot, gate.id.is_traced, false)
      is :unready(Unready { is_new: true, .. })
  }

  for _ in 0..2 {
    show(gate.id, stripe: 2, late)
    expect gate.read(1, 0s) fails :timed_out
  }

  writing.leave()
  for _ in 0..2 { gate.read(1, 0s).leave() }
  expect Gates.enter_stripe.calls.last()?.result is some(:arrived(:inside(_)))
}

type Helper = reader | stopped_closer

test "whoever lets a stripe's waiter in wakes it, even if they didn't end the writer's turn" {
  sim.set_max_delay(0ms)
  helper = each(Helper.all)
  sim.allow_panics(Int(helper is :stopped_closer))
  gate = gate_with_open_stripes()
  writing = gate.write()
  ticket = writing.turn.ticket
  start = Clock.monotonic()
  tasks.each_index(2, task => {
    if task == 0 {
      gate.read(0, 1s).leave()
      expect Clock.monotonic() - start == 5ms
      return
    }

    _ = tasks.sleep(5ms)
    _ = Gates.release(desk_lock, gate.id, ticket)
    match helper {
      :reader => gate.read(0, 0s).leave()
      :stopped_closer => with Fuse = Countdown { steps: 1 }, Gates = Trap {} {
        expect tasks.isolated(() => gate.write(0s).leave()) fails tasks.StopReport { .. }
      }
    }
  })

  // The stripes can open again.
  for _ in 0..2 { gate.read(0).leave() }
  expect Gates.enter_stripe.calls.last()?.result is some(:arrived(:inside(_)))
  writing.leave()
}
