// How a customer's orders are coming along.
import server/backend { Now, User }
import ./access
import ./cups { Cup }
import ./fairness { Waiting }
import ./forecast { Estimate, Forecast }
import ./state { State }

pub type Stage = waiting | making | ready | canceled | canceled_by_staff

pub data TrackedCup { key id: Int, drink: Text, note: Text, stage: Stage, is_remake: Bool }

// The drinks that will be started before an order's last one, and how many are the customer's own.
pub data Ahead { total: Int, own: Int }

pub data TrackedOrder {
  key number: Int,
  cups: List<TrackedCup>,
  ahead: Ahead?,        // none once every drink has been started
  estimate: Estimate?,  // none once there's nothing left to make
  booked_for: Moment?,
}

export query current(user: User, db: State, now: Now) -> List<TrackedOrder> {
  claim succeeds and every order in result { db.orders.row(order.number)?.customer_id == user.id }
  claim succeeds and every order in result { is_true_count(db, user, order) }
  claim succeeds and every order in result { (order.estimate is none) == is_all_done(db, order) }

  // A remake doesn't add to its order's drinks.
  claim succeeds
    and every order in result { order.cups.size == db.ordered_cups_of(order.number).size }

  // However early a booked order ended, its card is still there when its customer comes for it.
  claim succeeds and every id: Text {
    if db.bookings.row(id) is some(booking)
        and booking.customer_id == user.id
        and booking.fate is :joined(number)
        and now <= booking.at + 15m
        and is_awaited(db, user, number) {
      result.any(order => order.number == number)
    }
  }

  outlook = db.forecast(now)
  db.orders_to_show(user.id, now)
    .filter(number => access.is_own_order(db, user, number))
    .map(number => tracked(db, user, outlook, number, now))
    .filter(order => order.cups.any(cup => cup.stage is not :canceled))
}

// Its customer hasn't picked it up, dismissed it or canceled it all.
spec fn is_awaited(db: State, user: User, number: Int) -> Bool {
  opaque

  claim if result {
    db.orders.row(number)?.customer_id == user.id and db.orders.row(number)?.is_picked_up == false
  }

  db.orders.row(number) is some(order)
    and order.customer_id == user.id
    and not order.is_picked_up
    and any (_, cup) in db.latest_cups_of(number) { not is_withdrawn(cup) }
}

spec fn is_withdrawn(cup: Cup) -> Bool {
  cup.status is :canceled(user_id, _) and user_id == cup.customer_id
}

// If nobody orders or cancels, exactly `ahead.total` drinks are started before the order's last.
spec fn is_true_count(db: State, user: User, order: TrackedOrder) -> Bool {
  line = db.queue().order_of_making()
  ahead = order.ahead else return not has_part_of(db, order, line)
  0 <= ahead.total < line.size
    and has_part_of(db, order, [line[ahead.total]])
    and not has_part_of(db, order, line[ahead.total + 1..])
    and ahead.own == line[..ahead.total].count(drink => drink.customer_id == user.id)
}

spec fn has_part_of(db: State, order: TrackedOrder, drinks: [Waiting]) -> Bool {
  any drink in drinks { db.cups.row(drink.id)?.order_number == order.number }
}

spec fn is_all_done(db: State, order: TrackedOrder) -> Bool {
  every id: Int {
    if db.cups.row(id) is some(cup) and cup.order_number == order.number {
      cup.status is :done(_) | :canceled(_, _)
    }
  }
}

fn tracked(db: State, user: User, outlook: Forecast, number: Int, now: Moment) -> TrackedOrder {
  proved require outlook.rounds.flat_map(round => round) == db.queue().order_of_making()
  proved require every id: Int {
    outlook.ready_at.has(id) == (db.cups.row(id)?.is_open() == true)
  }

  claim result.number == number and is_true_count(db, user, result)
  claim (result.estimate is none) == is_all_done(db, result)
  claim result.cups.size == db.ordered_cups_of(number).size
  claim if is_awaited(db, user, number) { result.cups.any(cup => cup.stage is not :canceled) }

  cup_ids = db.cups_of(number).keys()
  TrackedOrder {
    number,
    cups: db.latest_cups_of(number).map(((id, cup)) => TrackedCup {
      id,
      drink: cup.drink,
      note: access.note_on(db, user, id),
      stage: stage_of(cup),
      is_remake: cup.replaces is not none,
    }),
    ahead: outlook.ahead_of_last(cup_ids).map(drinks => Ahead {
      total: drinks.size,
      own: drinks.count(drink => drink.customer_id == user.id),
    }),
    estimate: outlook.estimate(cup_ids, now),
    booked_for: db.booked_time_of(number),
  }
}

fn stage_of(cup: Cup) -> Stage {
  match cup.status {
    :waiting => :waiting
    :making(_, _) => :making
    :done(_) => :ready
    :canceled(user_id, _) => if user_id == cup.customer_id { :canceled } else { :canceled_by_staff }
  }
}
