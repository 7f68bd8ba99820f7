// Proves that a look does nothing but end bookings, and add the orders of those that join.
// `State.rules` rests on this, for each change that makes a look.
part of schedule

spec fn is_look(before: State, after: State, now: Moment) -> Bool {
  after.orders.size() >= before.orders.size()
    and (every id: Text {
      after.bookings.row(id) == before.bookings.row(id) or ends(before, after, id, now)
    })
    and (every number: Int {
      after.orders.row(number) == before.orders.row(number)
        or is_joiners_order(before, after, number)
    })
    and (every id: Int {
      after.cups.row(id) == before.cups.row(id) or is_joiners_cup(before, after, id)
    })
    and (every id: Int {
      after.notes.row(id) == before.notes.row(id) or is_joiners_note(before, after, id)
    })
}

spec fn ends(before: State, after: State, id: Text, now: Moment) -> Bool {
  was = before.bookings.row(id) else return false
  booking = after.bookings.row(id) else return false
  was.fate is :coming and booking == Booking { ..was, fate: booking.fate } and match booking.fate {
    :missed => now >= was.at + 30m
    :joined(number) => {
      is_in_time(was, now)
        and before.orders.row(number) is none
        and after.orders.row(number)
          == Order { customer_id: was.customer_id, placed_at: now, booking_id: id }
        and rules.has_tray(after, number, was.customer_id, was.drinks)
    }
    :coming | :canceled(_, _) => false
  }
}

spec fn is_in_time(booking: Booking, now: Moment) -> Bool {
  booking.at - 2h <= now < booking.at + 30m
}

spec fn is_joiners_order(before: State, after: State, number: Int) -> Bool {
  before.orders.row(number) is none and joining(before, after, number) is not none
}

spec fn is_joiners_cup(before: State, after: State, id: Int) -> Bool {
  number = cups.order_number_in(id)
  booking = joining(before, after, number) else return false
  drink = joining_drink(before, after, id) else return false
  before.cups.row(id) is none
    and after.cups.row(id) == drink.cup(number, booking.customer_id)
    and before.orders.size() < number <= after.orders.size()
}

spec fn is_joiners_note(before: State, after: State, id: Int) -> Bool {
  drink = joining_drink(before, after, id) else return false
  before.notes.row(id) is none
    and after.notes.row(id) == drink.note
    and is_joiners_cup(before, after, id)
}

spec fn joins(before: State, after: State, id: Text, now: Moment) -> Bool {
  booking = before.bookings.row(id) else return false
  number = before.orders.size() + 1
  after.bookings.row(id) == Booking { ..booking, fate: :joined(number) }
    and after.bookings.differs_only_at(before.bookings, id)
    and before.orders.row(number) is none
    and after.orders.row(number)
      == Order { customer_id: booking.customer_id, placed_at: now, booking_id: id }
    and after.orders.differs_only_at(before.orders, number)
    and after.orders.size() == number
    and new_orders.adds_tray(before, after, number, booking.customer_id, booking.drinks)
}

proof fn one_more_joins(start: State, before: State, after: State, id: Text, now: Moment) {
  require is_look(start, before, now), joins(before, after, id, now)
  require before.bookings.row(id) is some(booking)
    and booking.fate is :coming
    and is_in_time(booking, now)
  claim is_look(start, after, now)
}

proof fn joiners_go_last(before: State, after: State, now: Moment) {
  spec was = before.queue().waiting
  spec waiting = after.queue().waiting

  require is_look(before, after, now)

  claim if after.orders.size() == before.orders.size() { waiting == was }
  claim if before.is_valid() { begins_with(waiting, was) }

  if after.orders.size() == before.orders.size() { queue_spec.same_drinks(waiting, was) }
  if before.is_valid() {
    new_orders.joins_the_end(before, after, waiting.filter(drink => not before.is_waiting(drink)))
  }
}
