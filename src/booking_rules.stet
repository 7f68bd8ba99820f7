// The rules of bookings. Each compares the State before and after a change, for `State.rules`.
import ./state { State }

pub fn bookings_stay_as_booked(before: State, after: State) -> Bool {
  after.bookings.all_changes(before.bookings, (_, old_booking, new_booking) => {
    booking = new_booking else return false
    was = old_booking else return true
    booking.customer_id == was.customer_id and booking.drinks == was.drinks
  })
}

pub fn bookings_are_in_the_right_hands(before: State, after: State, user_id: Str) -> Bool {
  after.bookings.all_changes(before.bookings, (_, old_booking, new_booking) => {
    booking = new_booking else return false
    booking.customer_id == user_id or old_booking?.at == booking.at
  })
}
