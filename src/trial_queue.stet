// The queue as it would be if some more trays were ordered now. Quotes are worked out on one.
import ./cups { Cup, TrayDrink }
import ./fairness { Turns }
import ./forecast { Forecast }
import ./state { State }

pub type TrialQueue {
  pub readonly open_cups: Map<Int, Cup>,
  order_count: Int,
  turns: read Turns,
  barista_ids: List<Text>,
  now: Moment,
}

// `turns` are as they'll stand once an order is placed, which `State.turns_at` gives.
pub fn TrialQueue.new(db: State, turns: Turns, now: Moment) -> TrialQueue {
  TrialQueue {
    open_cups: db.open_cups(),
    order_count: db.orders.size(),
    turns,
    barista_ids: db.baristas(now),
    now,
  }
}

pub fn TrialQueue.order(edit self, customer_id: Text, drinks: [TrayDrink]) {
  @order_count += 1
  for position, drink in drinks {
    @open_cups[cups.id_of(@order_count, position)] = drink.cup(@order_count, customer_id)
  }
}

// How many minutes this tray would take, if it were ordered next.
pub fn TrialQueue.quote(take self, customer_id: Text, drinks: [TrayDrink]) -> Int {
  @order(customer_id, drinks)
  cup_ids = List.filled_by(drinks.size, position => cups.id_of(@order_count, position))
  Forecast(@open_cups, @turns, @barista_ids, @now).estimate(cup_ids, @now)?.minutes
    else panic("a tray has a drink")
}
