// When each booking joins the queue.
part proofs/joining

import server/backend { Now }
import server/saved_state { Tx }
import ./booked_trays { Booking }
import ./booking_rules { joining, joining_drink }
import ./clashes { Clashes }
import ./cups
import ./fairness { Turns, Waiting }
import ./orders
import ./queue_spec
import ./state { Order, State }
import ./trial_queue { TrialQueue }

pub const max_early = 2h

// The server makes this change each whole minute.
pub fn each_minute(edit db: State, edit tx: Tx) {
  tx.allow_when_full()  // These drinks have already been accepted.
  look(edit db, tx.now)
}

pub fn look(edit db: State, now: Now) {
  claim is_look(old db, db, now)

  // Nothing keeps a booking out once its time has come, whatever the menu or the limits say.
  claim every id: Text {
    if db.bookings.row(id) is some(booking) and booking.at <= now { booking.fate is not :coming }
  }

  claim gives_no_priority(old db, db, now) by { joiners_go_last(old db, db, now) }

  // This is for the rules, which compare the turns themselves.
  claim db.turns == (old db).turns or db.turns == (old db).turns_at(now)

  turns = db.turns_at(now)
  mark_missed(edit db, now)
  due = due_among(db, db.coming_bookings(now + max_early), turns, now)
  if not due.is_empty() { db.turns = turns }
  spec marked = db
  for done, id in due {
    invariant is_look(old db, db, now) and db.orders.size() == marked.orders.size() + done
    invariant every other: Text {
      if due[..done].has(other) {
        db.bookings.row(other)?.fate is some(:joined(_))
      } else {
        db.bookings.row(other) == marked.bookings.row(other)
      }
    }

    spec before = db
    join(edit db, id, now)
    proof one_more_joins(old db, before, db, id, now)
  }
}

// The queue is just as it would be after ordinary orders at this moment, and it's unchanged if no
// booking joins. `orders.place` claims the same of one order.
pub spec fn gives_no_priority(before: State, after: State, now: Moment) -> Bool {
  (was, queue) = (before.queue(), after.queue())
  if after.orders.size() == before.orders.size() { return queue == was }

  rested = if before.has_rested(now) { was.after_rest() } else { was }
  queue.served == rested.served
    and queue.remakes == was.remakes
    and if before.is_valid() { begins_with(queue.waiting, was.waiting) }
}

spec fn begins_with(drinks: [Waiting], start: [Waiting]) -> Bool {
  drinks.size >= start.size and drinks[..start.size] == start
}

fn mark_missed(edit db: State, now: Now) {
  claim every id: Text {
    if (old db).bookings.row(id) is some(was) and was.fate is :coming and now >= was.at + 30m {
      db.bookings.row(id) == Booking { ..was, fate: :missed }
    } else {
      db.bookings.row(id) == (old db).bookings.row(id)
    }
  }

  for (id, booking) in db.coming_bookings(now) {
    if booking.is_too_late(now) { db.bookings.put(id, Booking { ..booking, fate: :missed }) }
  }
}

fn join(edit db: State, id: Text, now: Moment) {
  claim joins(old db, db, id, now)

  booking = db.bookings.get(id) else panic("bookings are never removed")
  order = Order { customer_id: booking.customer_id, placed_at: now, booking_id: id }
  order_number = orders.add_order(edit db, order, booking.drinks)
  db.bookings.put(id, Booking { ..booking, fate: :joined(order_number) })
}

// Takes the bookings one at a time, and gives the ids of those that join, in the order that they
// do.
fn due_among(db: State, soon: [(Text, Booking)], turns: Turns, now: Now) -> List<Text> {
  claim result.all_distinct(id => id)
  claim every id in result {
    any (other, _) in soon { other == id }
  }

  claim every (id, booking) in soon { booking.at > now or result.has(id) }

  rush = db.rush(now)
  var queue = TrialQueue(db, turns, now)
  var due = Set<Text>(), held_back = List<Int>()

  // One that's more than twice as far off can't join before any of these is wanted.
  ahead = db.coming_bookings(now + max_early * 2)
  clashes = Clashes(ahead, rush)

  // Each customer's drinks that are waiting, or are in the bookings that have been taken so far.
  var drink_counts = Map<Text, Int>()
  for drink in cups.waiting_among(queue.open_cups) {
    drink_counts.get_or_insert(drink.customer_id, 0) += 1
  }

  for done, (id, booking) in soon {
    invariant every joiner in due {
      any (other_id, _) in soon { other_id == joiner }
    }

    invariant every (other_id, other) in soon[..done] { other.at > now or due.has(other_id) }

    drink_counts.get_or_insert(booking.customer_id, 0) += booking.drinks.size
    left = booking.at - now
    if left > 1m * least_quote(drink_counts, booking.customer_id, rush.baristas) {
      // Meetings often start together or overlap, so it allows for the others that could get ahead.
      var tried = copy queue
      for position, (other_id, other) in ahead {
        is_in_the_way = other.at <= booking.at
          or (other.customer_id != booking.customer_id and clashes.would_delay(position, booking))
        if is_in_the_way and other_id != id and not due.has(other_id) {
          tried.order(other.customer_id, other.drinks)
        }
      }

      quote = tried.quote(booking.customer_id, booking.drinks)
      allowance = rush.allowance(booking.customer_id, booking.drinks.map(drink => drink.minutes))
      if left > 1m * (quote + allowance) {
        held_back.push(done)
        continue
      }
    }

    // A customer's drinks are made in the order that they join, so their earlier bookings go first.
    for position in held_back {
      invariant every joiner in due {
        any (other_id, _) in soon { other_id == joiner }
      }

      invariant every (other_id, other) in soon[..done] { other.at > now or due.has(other_id) }

      (other_id, other) = soon[position]
      if other.customer_id == booking.customer_id
          and other.at < booking.at
          and not due.has(other_id) {
        due.add(other_id)
        queue.order(other.customer_id, other.drinks)
      }
    }

    due.add(id)
    queue.order(booking.customer_id, booking.drinks)
  }

  due.keys()
}

// A customer's last drink waits for every earlier round, and no drink takes under a minute. This
// saves a forecast for most bookings when thousands are due, which would otherwise take too long.
fn least_quote(drink_counts: Map<Text, Int>, customer_id: Text, baristas: Size) -> Size {
  last_round = drink_counts.get(customer_id) else panic("their own drinks are counted")
  drink_counts.values().sum(count => min(count, last_round - 1)) / max(1, baristas) + 1
}
