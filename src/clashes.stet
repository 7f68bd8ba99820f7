// Which later bookings would delay an earlier one, by joining before its last drink is started.
import ./booked_trays { Booking }
import ./rush { Rush }
import ./schedule { max_early }

// `bookings` has the earliest time first. Each one's workload is the minutes of drinks that it
// allows for: all those for its time, and those of the later bookings that would delay it.
pub type Clashes { bookings: [(Text, Booking)], workloads: List<Int>, rush: Rush }

pub fn Clashes.new(bookings: [(Text, Booking)], take rush: Rush) -> Clashes {
  var minutes_at = Map<Moment, Int>()
  for (_, booking) in bookings { minutes_at.get_or_insert(booking.at, 0) += booking.minutes() }

  workloads =
    bookings.map(((_, booking)) => minutes_at.get(booking.at) else panic("it was counted"))
  var clashes = Clashes { bookings, workloads, rush }
  for i, (_, booking) in reverse bookings {
    for later in i + 1..bookings.size {
      // More work wouldn't make it join any earlier.
      if clashes.lead_of(i) >= max_early { break }

      if clashes.would_delay(later, booking) { clashes.workloads[i] += bookings[later].1.minutes() }
    }
  }

  clashes
}

// How long before its time the booking at this position would join, at a quiet bar.
fn Clashes.lead_of(self, position: Int) -> Duration {
  1m * @workloads[position].ceil_div(max(1, @rush.baristas))
}

pub fn Clashes.would_delay(self, position: Int, earlier: Booking) -> Bool {
  later = @bookings[position].1
  gap = later.at - last_chance(earlier, later)
  if later.at <= earlier.at or gap > max_early { return false }
  if gap <= @lead_of(position) { return true }

  // By then the earlier booking has made the bar busier, with all but its last two drinks.
  made = earlier.drinks[..max(0, earlier.drinks.size - 2)].sum(drink => Int(drink.minutes))
  tray = later.drinks.map(drink => drink.minutes)
  gap <= @lead_of(position) + 1m * @rush.allowance(later.customer_id, tray, also_made: made)
}

// If the later booking has to be started by this time, it gets ahead of the earlier one's last
// drink.
fn last_chance(earlier: Booking, later: Booking) -> Moment {
  // A single drink is next as soon as it joins.
  if earlier.drinks.size == 1 { return earlier.at - 1m }

  // Quotes are rounded up, and a single drink's doesn't count what's left of a tray.
  last = earlier.drinks[earlier.drinks.size - 1]
  earlier.at + 1m - if later.drinks.size == 1 { 1m * last.minutes } else { 0m }
}
