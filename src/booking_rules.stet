// The rules of bookings. Each compares the State before and after a change, for `State.rules`.
import ./booked_trays { Booking }
import ./cups { Cup, TrayDrink }
import ./state { Order, State }

pub fn bookings_stay_as_booked(before: State, after: State) -> Bool {
  after.bookings.all_changes(before.bookings, (_, old_booking, new_booking) => {
    booking = new_booking else return false
    was = old_booking else return booking.drinks.all(
      drink => drink.note is none or drink.note?.owner == booking.customer_id
    )

    booking.customer_id == was.customer_id and booking.drinks == was.drinks
  })
}

pub fn bookings_are_in_the_right_hands(
  before: State,
  after: State,
  user_id: Str,
  is_staff: Bool,
) -> Bool {
  after.bookings.all_changes(before.bookings, (_, old_booking, new_booking) => {
    booking = new_booking else return false
    is_own = booking.customer_id == user_id
    if booking.fate is :canceled(by_id, _) and not (by_id == user_id and (is_own or is_staff)) {
      return false
    }

    is_own or old_booking?.at == booking.at
  })
}

// Every booking is kept, as every cup is.
pub fn canceled_bookings_dont_pile_up(before: State, after: State, now: Moment) -> Bool {
  after.bookings.all_changes(before.bookings, (_, old_booking, new_booking) => {
    booking = new_booking else return true
    old_booking is not none or before.withdrawn_since(booking.customer_id, now - 24h) < 500
  })
}

pub fn bookings_end_once(before: State, after: State, now: Moment) -> Bool {
  after.bookings.all_changes(before.bookings, (_, old_booking, new_booking) => {
    booking = new_booking else return false
    is_in_time = match booking.fate {
      :coming | :canceled(_, _) => true
      :joined(_) => booking.at - 2h <= now < booking.at + 30m
      :missed => now >= booking.at + 30m
    }

    is_in_time and (old_booking is none or old_booking?.fate is some(:coming))
  })
}

pub fn bookings_join_whole(before: State, after: State, now: Moment) -> Bool {
  after.bookings.all_changes(before.bookings, (id, _, new_booking) => {
    booking = new_booking else return false
    :joined(number) = booking.fate else return true
    not before.orders.has(number)
      and after.orders.get(number)
        == Order { customer_id: booking.customer_id, placed_at: now, booking_id: id }
      and has_every_drink(after, number, booking)
  })
}

fn has_every_drink(db: State, order_number: Int, booking: Booking) -> Bool {
  claim result == has_tray(db, order_number, booking.customer_id, booking.drinks)

  for position, drink in booking.drinks {
    id = cups.id_of(order_number, position)
    cup = Cup {
      order_number,
      customer_id: booking.customer_id,
      drink: drink.name,
      minutes: drink.minutes,
    }

    if db.cups.get(id) != cup { return false }
    if drink.note is some(note) and db.notes.get(id) != note { return false }
  }

  true
}

pub spec fn has_tray(db: State, order_number: Int, customer_id: Text, drinks: [TrayDrink]) -> Bool {
  every id: Int {
    position = id - order_number * 1000 - 1
    if 0 <= position < drinks.size {
      drink = drinks[position]
      db.cups.row(id)
          == Cup { order_number, customer_id, drink: drink.name, minutes: drink.minutes }
        and (drink.note is none or db.notes.row(id) == drink.note)
    }
  }
}

// This names the harm itself. A booking's fate has one number, so no second order can match it.
pub fn no_booking_is_ordered_twice(before: State, after: State) -> Bool {
  after.orders.all_changes(before.orders, (number, old_order, new_order) => {
    if old_order is some(was) { return new_order?.booking_id == was.booking_id }
    id = new_order?.booking_id else return true
    after.bookings.get(id)?.fate == some(:joined(number))
  })
}

// ## What a change may add for someone other than its caller

// The booking that was saved earlier, and becomes this order in this change.
pub fn joining(before: State, after: State, order_number: Int) -> Booking? {
  id = try after.orders.get(order_number)?.booking_id
  was = try before.bookings.get(id)
  has_joined = after.bookings.get(id)?.fate == some(:joined(order_number))
  if was.fate is :coming and has_joined { was } else { none }
}

pub fn joining_drink(before: State, after: State, cup_id: Int) -> TrayDrink? {
  order_number = cups.order_number_in(cup_id)
  (try joining(before, after, order_number)).drinks.get(cup_id - cups.id_of(order_number, 0))
}
