// When each booking joins the queue.
part proofs/joining

import server/backend { Now }
import server/saved_state { Tx }
import ./booked_trays { Booking }
import ./clashes { Upcoming }
import ./cups { Cup }
import ./fairness { Turns, Waiting }
import ./new_orders
import ./queue_spec
import ./rules { joining, joining_drink }
import ./rush { Rush }
import ./state { Order, State }
import ./trial_queue { TrialQueue }

pub const max_early = 2h

// The server makes this change each whole minute.
pub fn each_minute(edit db: State, edit tx: Tx) {
  tx.allow_when_full()  // These drinks have already been accepted.
  look(edit db, tx.now)
}

pub fn look(edit db: State, now: Now) {
  claim is_look(old db, db, now)

  // Nothing keeps a booking out once its time has come, whatever the menu or the limits say.
  claim every id: Text {
    if db.bookings.row(id) is some(booking) and booking.at <= now { booking.fate is not :coming }
  }

  claim gives_no_priority(old db, db, now) by { joiners_go_last(old db, db, now) }

  // This is for the rules, which compare the turns themselves.
  claim db.turns == (old db).turns or db.turns == (old db).turns_at(now)

  turns = db.turns_at(now)
  mark_missed(edit db, now)
  due = due_bookings(db, turns, now)
  if not due.is_empty() { db.turns = turns }
  spec marked = db
  for done, id in due {
    invariant is_look(old db, db, now) and db.orders.size() == marked.orders.size() + done
    invariant every other: Text {
      if due[..done].has(other) {
        db.bookings.row(other)?.fate is some(:joined(_))
      } else {
        db.bookings.row(other) == marked.bookings.row(other)
      }
    }

    spec before = db
    join(edit db, id, now)
    proof one_more_joins(old db, before, db, id, now)
  }
}

// The queue is just as it would be after ordinary orders at this moment, and it's unchanged if no
// booking joins. `orders.place` claims the same of one order.
pub spec fn gives_no_priority(before: State, after: State, now: Moment) -> Bool {
  (was, queue) = (before.queue(), after.queue())
  if after.orders.size() == before.orders.size() { return queue == was }

  queue.served == before.queue_at(now).served
    and queue.remakes == was.remakes
    and if before.is_valid() { begins_with(queue.waiting, was.waiting) }
}

spec fn begins_with(drinks: [Waiting], start: [Waiting]) -> Bool {
  drinks.size >= start.size and drinks[..start.size] == start
}

fn mark_missed(edit db: State, now: Now) {
  claim every id: Text {
    if (old db).bookings.row(id) is some(was) and was.fate is :coming and now >= was.at + 30m {
      db.bookings.row(id) == Booking { ..was, fate: :missed }
    } else {
      db.bookings.row(id) == (old db).bookings.row(id)
    }
  }

  for (id, booking) in db.coming_bookings(now) {
    if booking.is_too_late(now) { db.bookings.put(id, Booking { ..booking, fate: :missed }) }
  }
}

fn join(edit db: State, id: Text, now: Moment) {
  claim joins(old db, db, id, now)

  booking = db.bookings.get(id) else panic("bookings are never removed")
  order = Order { customer_id: booking.customer_id, placed_at: now, booking_id: id }
  order_number = new_orders.add_order(edit db, order, booking.drinks)
  db.bookings.put(id, Booking { ..booking, fate: :joined(order_number) })
}

// ## Which bookings are due

// Takes the bookings one at a time, and gives the ids of those that join, in the order that they
// do.
fn due_bookings(db: State, turns: Turns, now: Now) -> List<Text> {
  claim result.all_distinct(id => id)
  claim every id in result { is_near(db, id, now) }
  claim every id: Text {
    if db.bookings.row(id) is some(booking) and booking.fate is :coming and booking.at <= now {
      result.has(id)
    }
  }

  // A booking that's over four hours off can't join until all that may join now are past their
  // time.
  rush = db.rush(now)
  upcoming = clashes.with_workloads(db.coming_bookings(now + max_early * 2), rush)
  by_customer = grouped_by_customer(upcoming)

  var plan = Plan { upcoming, rush, queue: TrialQueue(db, turns, now) }
  var crowd = Crowd(plan.queue.open_cups, rush.baristas)
  for done, next in upcoming {
    invariant every id in plan.due { is_near(db, id, now) }
    invariant every taken in upcoming[..done] { taken.booking.at > now or plan.due.has(taken.id) }

    (customer_id, time_left) = (next.booking.customer_id, next.booking.at - now)
    if time_left > max_early { continue }

    crowd.add(customer_id, next.booking.drinks.size)
    if time_left <= 1m * crowd.least_quote(customer_id) or time_left <= plan.time_needed_by(next) {
      plan.admit_with_earlier(next, by_customer.get(customer_id) else panic("it was grouped"))
    }
  }

  plan.due.keys()
}

spec fn is_near(db: State, id: Text, now: Moment) -> Bool {
  db.bookings.row(id) is some(booking) and booking.fate is :coming and booking.at <= now + max_early
}

fn grouped_by_customer(upcoming: [Upcoming]) -> Map<Text, List<read Upcoming>> {
  claim every _, group in result {
    every next in group { upcoming.has(next) }
  }

  var groups = Map<Text, List<read Upcoming>>()
  for next in upcoming {
    groups.get_or_insert(next.booking.customer_id, []).push(next)
  }

  groups
}

// What a look has decided so far. `queue` has the bookings in `due` as orders.
data Plan { upcoming: [Upcoming], rush: read Rush, queue: TrialQueue, due: Set<Text> = Set() }

// Its quote plus its allowance. Meetings often start together or overlap, so the quote allows for
// the other bookings that could get ahead of it.
fn Plan.time_needed_by(self, next: Upcoming) -> Duration {
  Booking { customer_id, drinks, .. } = next.booking
  var trial = copy @queue
  for other in @upcoming {
    if @is_in_the_way(other, next) { trial.order(other.booking.customer_id, other.booking.drinks) }
  }

  allowance = @rush.allowance(customer_id, drinks.map(drink => drink.minutes))
  1m * (trial.quote(customer_id, drinks) + allowance)
}

fn Plan.is_in_the_way(self, other: Upcoming, next: Upcoming) -> Bool {
  could_go_first = other.booking.at <= next.booking.at
    or (other.booking.customer_id != next.booking.customer_id
      and other.would_delay(next.booking, @rush))
  could_go_first and other.id != next.id and not @due.has(other.id)
}

// A customer's drinks are made in the order that they join, so their earlier bookings go first.
fn Plan.admit_with_earlier(edit self, next: Upcoming, theirs: [read Upcoming]) {
  claim @due.has(next.id) and every id in old @due { @due.has(id) }
  claim every id in @due {
    (old @due).has(id)
      or id == next.id
      or any other in theirs { other.id == id and other.booking.at < next.booking.at }
  }

  for other in theirs {
    if other.booking.at < next.booking.at and not @due.has(other.id) { @admit(other) }
  }

  @admit(next)
}

fn Plan.admit(edit self, next: Upcoming) {
  @due.add(next.id)
  @queue.order(next.booking.customer_id, next.booking.drinks)
}

// ## A shortcut for crowds
// When thousands of bookings are due, a trial queue for each would take too long. A bound on the
// quote shows that most of them are due without one, and changes no answer.

// Each customer's drinks that are waiting, or are in the bookings that have been taken so far.
data Crowd { drink_counts: Map<Text, Int>, baristas: Size }

fn Crowd.new(open_cups: Map<Int, Cup>, baristas: Size) -> Crowd {
  var crowd = Crowd { drink_counts: Map(), baristas }
  for drink in cups.waiting_among(open_cups) { crowd.add(drink.customer_id, 1) }
  crowd
}

fn Crowd.add(edit self, customer_id: Text, drinks: Int) {
  @drink_counts.get_or_insert(customer_id, 0) += drinks
}

// A customer's last drink waits for every earlier round, and no drink takes under a minute.
fn Crowd.least_quote(self, customer_id: Text) -> Size {
  last_round = @drink_counts.get(customer_id) else panic("their own drinks are counted")
  @drink_counts.values().sum(count => min(count, last_round - 1)) / max(1, @baristas) + 1
}
