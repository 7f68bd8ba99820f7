// Which later bookings would delay an earlier one, by joining before its last drink is started.
//
// That's judged for a bar with nothing else to do. The earlier booking would be made there without
// a break, and be done just at its time. clashes.tests has worked examples.
import ./booked_trays { Booking }
import ./rush { Rush }
import ./schedule { max_early }

// A booking that's still to join. Its workload is the minutes of drinks that it allows for: all
// those for its time, and those of the later bookings that would delay it.
pub data Upcoming { id: Text, booking: Booking, workload: Int }

// `bookings` has the earliest time first.
pub fn with_workloads(take bookings: List<(Text, Booking)>, rush: Rush) -> List<Upcoming> {
  claim result.map(it => (it.id, it.booking)) == bookings

  var minutes_at = Map<Moment, Int>()
  for (_, booking) in bookings { minutes_at.get_or_insert(booking.at, 0) += booking.minutes() }

  // Each workload depends on the later ones, so they're worked out from the last.
  var latest_first = List<Upcoming>()
  while bookings.pop() is some((id, booking)) {
    workload = minutes_at.get(booking.at) else panic("it was counted")
    var earlier = Upcoming { id, booking, workload }
    for later in reverse latest_first {
      // More work wouldn't make it join any earlier.
      if earlier.time_needed(rush) >= max_early { break }

      if later.would_delay(earlier.booking, rush) { earlier.workload += later.booking.minutes() }
    }

    latest_first.push(earlier)
  }

  latest_first.reverse()
  latest_first
}

fn Upcoming.time_needed(self, rush: Rush) -> Duration {
  1m * @workload.ceil_div(max(1, rush.baristas))
}

// It would if its workload and its allowance don't fit between the last chance and its own time.
pub fn Upcoming.would_delay(self, earlier: Booking, rush: Rush) -> Bool {
  room = @booking.at - last_chance(earlier, @booking)
  if @booking.at <= earlier.at or room > max_early { return false }
  if room <= @time_needed(rush) { return true }

  tray = @booking.drinks.map(drink => drink.minutes)
  allowance = rush.allowance(@booking.customer_id, tray, also_made: minutes_finished(earlier))
  room <= @time_needed(rush) + 1m * allowance
}

// What the earlier booking has added to the rush, at the last look that could let another in ahead
// of it. Only finished drinks make the bar busy, and its last two aren't finished then: one is
// still waiting, and the one before is in the barista's hands.
fn minutes_finished(earlier: Booking) -> Int {
  earlier.drinks[..max(0, earlier.drinks.size - 2)].sum(drink => Int(drink.minutes))
}

// The later booking gets ahead of the earlier one's last drink if its own work has to begin by this
// time. That isn't when it would join, since its quote also counts some of the earlier one.
fn last_chance(earlier: Booking, later: Booking) -> Moment {
  // Both quotes count the single drink. So if the later's work begins just as that's wanted, they
  // join at the same look, and the earlier is first. It takes a minute more to get ahead.
  if earlier.drinks.size == 1 { return earlier.at - 1m }

  // A later tray's quote counts what's left of the earlier one, up to its time. A single drink goes
  // ahead of a tray that has had a turn, so its quote only counts up to the start of the last
  // drink.
  last_drink = earlier.drinks[earlier.drinks.size - 1]
  counted_until = if later.drinks.size > 1 {
    earlier.at
  } else {
    earlier.at - 1m * last_drink.minutes
  }

  // The drink in hand is seldom due exactly on the minute, and a quote is rounded up.
  counted_until + 1m
}
