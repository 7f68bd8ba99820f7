// How a customer's orders are coming along.
import server/backend { Now, User }
import ./access
import ./cups { Cup }
import ./forecast { Estimate, Forecast }
import ./state { State }

pub type Stage = waiting | making | ready | canceled | canceled_by_staff

pub data TrackedCup { key id: Int, drink: Text, note: Text, stage: Stage }

// The drinks that will be started before an order's last one, and how many are the customer's own.
pub data Ahead { total: Int, own: Int }

pub data TrackedOrder {
  key number: Int,
  cups: List<TrackedCup>,
  ahead: Ahead?,        // none once every drink has been started
  estimate: Estimate?,  // none once there's nothing left to make
}

export query current(user: User, db: State, now: Now) -> List<TrackedOrder> {
  outlook = db.forecast(now)
  db.recent_orders(now)
    .filter(number => access.is_own_order(db, user, number))
    .map(number => tracked(db, user, outlook, number, now))
    .filter(order => order.cups.any(cup => cup.stage is not :canceled))
}

fn tracked(db: State, user: User, outlook: Forecast, number: Int, now: Moment) -> TrackedOrder {
  ordered = db.cups_of(number)
  TrackedOrder {
    number,
    cups: ordered.map((id, cup) => TrackedCup {
      id,
      drink: cup.drink,
      note: access.note_on(db, user, id),
      stage: stage_of(cup),
    }),
    ahead: outlook.ahead_of_last(ordered.keys()).map(drinks => Ahead {
      total: drinks.size,
      own: drinks.count(drink => drink.customer_id == user.id),
    }),
    estimate: outlook.estimate(ordered.keys(), now),
  }
}

fn stage_of(cup: Cup) -> Stage {
  match cup.status {
    :waiting => :waiting
    :making(_, _) => :making
    :done(_) => :ready
    :canceled(user_id, _) => if user_id == cup.customer_id { :canceled } else { :canceled_by_staff }
  }
}
