// When each booking joins the queue.
import server/saved_state { Tx }
import ./booked_trays { Booking }
import ./cups { Cup }
import ./forecast { Forecast }
import ./orders
import ./state { Order, State }

const max_early = 2h

// The server makes this change each whole minute.
pub fn each_minute(edit db: State, edit tx: Tx) {
  tx.allow_when_full()  // These drinks have already been accepted.
  look(edit db, tx.now)
}

pub fn look(edit db: State, now: Moment) {
  for (id, booking) in db.coming_bookings(now) {
    if booking.is_too_late(now) { db.bookings.put(id, Booking { ..booking, fate: :missed }) }
  }

  due = due_among(db, db.coming_bookings(now + max_early), now)
  if not due.is_empty() { db.turns = db.turns_at(now) }
  for id in due { join(edit db, id, now) }
}

fn join(edit db: State, id: Text, now: Moment) {
  booking = db.bookings.get(id) else panic("bookings are never removed")
  order = Order { customer_id: booking.customer_id, placed_at: now, booking_id: id }
  order_number = orders.add_order(edit db, order, booking.drinks)
  db.bookings.put(id, Booking { ..booking, fate: :joined(order_number) })
}

// Takes the bookings one at a time, and gives the ids of those that join, in the order that they
// do.
fn due_among(db: State, soon: [(Text, Booking)], now: Moment) -> List<Text> {
  (turns, barista_ids, rush) = (db.turns_at(now), db.baristas(now), db.rush(now))
  var queue = Imagined { open_cups: db.open_cups(), order_count: db.orders.size() }
  var due = Set<Text>()
  for (id, booking) in soon {
    // Meetings often start together, so it allows for the others that could join first.
    var tried = copy queue
    for (other_id, other) in soon {
      if other_id != id and other.at <= booking.at and not due.has(other_id) {
        _ = tried.order(other)
      }
    }

    cup_ids = tried.order(booking)
    quote = Forecast(tried.open_cups, turns, barista_ids, now).estimate(cup_ids, now)
      else panic("a booking has a drink")
    allowance = rush.allowance(booking.customer_id, booking.drinks.map(drink => drink.minutes))
    if booking.at - now <= 1m * (quote.minutes + allowance) {
      due.add(id)
      _ = queue.order(booking)
    }
  }

  due.keys()
}

// The queue as it would be if some bookings were ordered.
data Imagined { open_cups: Map<Int, Cup>, order_count: Int }

// Returns the ids that its cups would have.
fn Imagined.order(edit self, booking: Booking) -> List<Int> {
  @order_count += 1
  ids = List.filled_by(booking.drinks.size, position => cups.id_of(@order_count, position))
  for i, drink in booking.drinks {
    @open_cups[ids[i]] = drink.cup(@order_count, booking.customer_id)
  }

  ids
}
