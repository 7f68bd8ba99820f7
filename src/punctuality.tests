// Plays whole mornings of bookings, with one barista who keeps to the menu's minutes and nobody
// else ordering. These know nothing of the rule for when a booking joins.
import ./booked_trays { Booking }
import ./helpers { booking_of, today_at }
import ./schedule
import ./state

// `minute` counts from noon, and each drink takes `length` minutes.
fn tray(customer_id: Str, minute: Int, count: Int, length: Int = 3) -> Booking {
  booking_of(customer_id, today_at(12, minute), List.filled(count, length))
}

// When a booking joined and when it was ready, in minutes from its time.
data Outcome { joined: Int, ready: Int }

fn play_out(bookings: [Booking]) -> List<Outcome> {
  noon = today_at(12, 0)
  var db = state.last_busy_at(noon - 3h), now = noon - 2h, in_hand: (Int, Moment)? = none
  for i, booking in bookings { db.bookings.insert("{i}", booking) }

  while now < noon + 4h {
    schedule.look(edit db, now)
    if in_hand is some((id, due)) and due == now {
      db.set_status(id, :done(now))
      in_hand = none
    }

    if in_hand is none and db.next_up() is some(next) {
      db.turns = db.turns_after_serving(next)
      db.set_status(next.id, :making("sam", now))
      db.at_bar_until.put("sam", now + 1h)
      in_hand = (next.id, now + 1m * (db.cups.get(next.id)?.minutes else panic("it's waiting")))
    }

    now += 1m
  }

  db.bookings.all().values().map(booking => {
    :joined(number) = booking.fate else panic("its time has passed")
    placed_at = db.orders.get(number)?.placed_at else panic("it has joined")
    ready_at = db.cups_of(number).values().filter_map(cup => cup.done_at()).max()
      else panic("it has been made")
    Outcome { joined: (placed_at - booking.at) / 1m, ready: (ready_at - booking.at) / 1m }
  })
}

type Count = Int where 1 <= it <= 12
type Length = Int where 1 <= it <= 5
type Gap = Int where 1 <= it <= 120

// A drink that's in the barista's hands can't be hurried.
test "of two bookings, neither is late by as much as one drink takes" (
  first: (Count, Length),
  second: (Count, Length),
  gap: Gap,
  is_same_customer: Bool,
) {
  outcomes = play_out([
    tray("ann", minute: 0, count: first.0, length: first.1),
    tray(
      if is_same_customer { "ann" } else { "bo" },
      minute: gap,
      count: second.0,
      length: second.1,
    ),
  ])

  for outcome in outcomes { expect outcome.ready < max(first.1, second.1) }
}

test "three meetings' trays are all ready in time, however they're spaced" {
  set_time_limit(2m)
  (second, third) = (each(15, 30, 45, 60, 75), each(15, 30, 45, 60))
  outcomes = play_out([
    tray("ann", minute: 0, count: 12),
    tray("bo", minute: second, count: 12),
    tray("cy", minute: second + third, count: 12),
  ])

  for outcome in outcomes { expect outcome.ready <= 1 }
}

test "a tray is ready in time, though ten people have each booked a drink for just after it" {
  crowd = List.filled_by(10, i => tray("guest {i}", minute: 15, count: 1))
  for outcome in play_out([tray("ann", minute: 0, count: 12)] + crowd) { expect outcome.ready <= 1 }
}

test "a booking joins as it would alone, if the later one wouldn't delay it" {
  (count, later_count, gap) =
    each((1, 1, 3), (1, 12, 60), (3, 12, 43), (12, 1, 3), (12, 2, 15), (12, 12, 75))
  outcomes =
    play_out([tray("ann", minute: 0, count: count), tray("bo", minute: gap, count: later_count)])

  expect outcomes[0] == Outcome { joined: -3 * count, ready: 0 }
}
