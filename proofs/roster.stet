// A real stripe, with a list of the readers who are using it. The stripe only keeps counts, and
// this proves that they're right, whichever of its readers acts next.

import ../events { Visit }
import ../stripe { Notice, Stripe }

// `turns_ended` is how many writers had been and gone when it came.
internal data Reader { number: Int, turns_ended: Int }

// A tally that the stripe gave to someone who carried the notice with this serial.
internal data Answer { serial: Int, handed_over: Size }

internal type Roster {
  internal readonly stripe: Stripe,
  internal readonly readers: List<Reader> = [],  // Both those inside and those waiting.
  // The readers that the stripe has told to leave by the desk, before and after they get there.
  internal readonly leaving: Size = 0,
  internal readonly left: Size = 0,
  internal readonly answers: List<Answer> = [],
}
  // Each reader is in exactly one of the stripe's counts.
  claim @stripe.waiting == @readers.count(reader => @stripe.is_waiting(reader.number))
  claim @stripe.readers == @readers.count(reader => leaves_by(@stripe, reader.number))
  claim @stripe.handed_over
    == @left + @leaving + @readers.count(reader => reader.number < @stripe.first_number)
  // A reader's number says which.
  claim every reader in @readers { reader.number < @stripe.next_number }
  claim @stripe.first_number <= @stripe.next_number
  claim if @stripe.waiting > 0 {
    @stripe.door is not :open
      and @stripe.first_number <= @stripe.first_waiting <= @stripe.next_number
  }

// Once a stripe has handed its readers over, its tally is exactly those that it let in and that
// didn't leave by it, however many times it was asked.
internal proof fn tally_is_exact(roster: Roster) {
  require roster.stripe.readers == 0
  claim roster.stripe.handed_over == roster.left + roster.still_in()
}

// The readers that it let in, and that neither it nor the desk has seen leave.
internal spec fn Roster.still_in(self) -> Int {
  @leaving + @readers.count(reader => not @stripe.is_waiting(reader.number))
}

spec fn leaves_by(stripe: Stripe, number: Int) -> Bool {
  number >= stripe.first_number and not stripe.is_waiting(number)
}

internal fn Roster.new(is_traced: Bool) -> Roster { Roster { stripe: Stripe.new(is_traced) } }

internal fn Roster.enter(edit self, can_wait: Bool, turns_ended: Int) {
  match @stripe.enter(1, can_wait) {
    :inside(number) | :waiting(number) => @readers.push(Reader { number, turns_ended })
    :sent_to_desk => {}
  }
}

internal fn Roster.give_up(edit self, at: Size) {
  if @stripe.give_up(@readers[at].number) { @readers.remove(at) }
}

internal fn Roster.leave(edit self, at: Size) {
  reader = @readers.remove(at)
  if not @stripe.leave(Visit { stripe: 1, number: reader.number }) { @leaving += 1 }
}

internal fn Roster.reach_desk(edit self) {
  @leaving -= 1
  @left += 1
}

// The desk takes over a reader that's inside, which is only right if the stripe has handed it over.
internal fn Roster.move_to_desk(edit self, at: Size) {
  proved require at < @readers.size and not @stripe.is_waiting(@readers[at].number)
  proved require @stripe.readers == 0

  @readers.remove(at)
  @left += 1
}

internal fn Roster.follow(edit self, notice: Notice) {
  proved require if notice.door is :open
      and notice.serial > @stripe.serial
      and @stripe.waiting > 0 {
    @stripe.group < notice.admitted_before
  }

  reply = @stripe.answer(notice)
  if reply.tally is some(final) and notice.door is not :open {
    @answers.push(Answer { serial: notice.serial, handed_over: final.handed_over })
  }
}

internal fn Roster.hand_over(edit self, serial: Int) {
  @stripe.hand_over()
  @answers.push(Answer { serial, handed_over: @stripe.tally().handed_over })
}
