// A booking is a tray that's to join the queue in time for a meeting.
import server/store
import ../share/limits { max_drinks }
import ./cups { TrayDrink }

pub type Tray = List<TrayDrink> where 1 <= it.size <= max_drinks

// `at` is when the customer wants the drinks to be ready.
pub data Booking { customer_id: Text, at: Moment, drinks: Tray, fate: Fate = :coming }

pub type Fate = coming | joined(order_number: Int) | canceled(user_id: Text, at: Moment) | missed

pub fn Booking.minutes(self) -> Int { @drinks.sum(drink => Int(drink.minutes)) }

// Only an outage can keep a booking out of the queue for this long.
pub fn Booking.is_too_late(self, now: Moment) -> Bool { now >= @at + 30m }

pub data BookingIndexes {
  coming: store.Index<Moment>,
  coming_for: store.Index<Text>,
  listed: store.Index<(Text, Moment)>,  // those that their customer is shown
  joined: store.Index<(Text, Moment)>,
  withdrawn: store.Index<(Text, Moment)>,  // by its customer, if they canceled it themselves
}

pub BookingIndexes is store.Indexes<Text, Booking> {
  fn add_keys(edit self, _id: Text, booking: Booking) {
    match booking.fate {
      :coming => {
        @coming.add(booking.at)
        @coming_for.add(booking.customer_id)
        @listed.add((booking.customer_id, booking.at))
      }
      :joined(_) => @joined.add((booking.customer_id, booking.at))
      :canceled(user_id, at) if user_id == booking.customer_id => @withdrawn.add((user_id, at))
      :canceled(_, _) | :missed => @listed.add((booking.customer_id, booking.at))
    }
  }
}
