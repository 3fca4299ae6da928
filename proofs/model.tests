// A model that refused every step would keep its claims too, so these show that it gets somewhere.

import ../stripe { Tally }

test "a writer gets in once the stripes are counted, and their readers get in after it" {
  var model = Model.new(stripes: 2, is_traced: false)
  model.ask_desk(:arrive_to_read(true))
  model.ask_desk(:leave(0))
  model.go_round()
  model.enter(0, can_wait: true)
  model.ask_desk(:arrive(:write, true))
  model.enter(1, can_wait: true)  // The notice hasn't reached this stripe.
  model.go_round()
  model.enter(0, can_wait: true)
  expect model.desk.board.handed_over == 2 and model.rosters[0].stripe.waiting == 1

  for stripe in 0..2 {
    expect model.desk.turns.holder is :nobody
    model.leave(stripe, reader: 0)
    model.reach_desk(stripe, number: 0)
  }

  :writing(writer) = model.desk.turns.holder else panic("the writer didn't get in")
  model.ask_desk(:release(writer))
  model.go_round()
  expect model.rosters[0].stripe.readers == 1 and model.rosters[0].stripe.waiting == 0
}

test "a stripe's reader upgrades once the stripes are counted, and writes when the other has left" {
  var model = Model.new(stripes: 2, is_traced: false)
  model.ask_desk(:arrive_to_read(true))
  model.ask_desk(:leave(0))
  model.go_round()
  for stripe in 0..2 { model.enter(stripe, can_wait: true) }
  model.upgrade(stripe: 0, reader: 0, can_wait: true)
  expect model.desk.turns.upgrading_reader is none

  model.ask_desk(:begin_closing)
  model.go_round()
  model.upgrade(stripe: 0, reader: 0, can_wait: true)
  expect model.desk.turns.upgrading_reader is not none
  model.leave(1, reader: 0)
  model.reach_desk(1, number: 0)
  expect model.desk.turns.holder is :writing(_)
}

// Carries the latest notice round, with nothing else happening.
fn Model.go_round(edit self) {
  notice = @desk.board.notice
  for stripe in 0..@rosters.size { @follow(stripe, notice.serial) }
  if notice.door is :open { return }

  for stripe in 0..@rosters.size { @hand_over(stripe, notice.serial) }
  var tally = Tally {}
  for roster in @rosters { tally.add(roster.stripe.tally()) }
  shares = @rosters.map(roster => roster.stripe.handed_over)
  @count(Report { serial: notice.serial, tally }, shares, ends_closing: false)
}
