// The queue, as everyone who has an account may see it.
import server/backend { Now, User }
import ./access
import ./account
import ./fairness { Waiting }
import ./forecast { Forecast }
import ./state { State }

// What's written on the side of a cup. `barista` is whoever is making it.
pub data Ticket { key id: Int, customer: Text, drink: Text, is_mine: Bool, barista: Text? }

// `minutes_left` is none once the order is ready.
pub data ListedOrder { key number: Int, customer: Text, made: Int, wanted: Int, minutes_left: Int? }

pub data Board {
  making: List<Ticket>,
  rounds: List<List<Ticket>>,
  orders: List<ListedOrder>,  // soonest first
  minutes_to_clear: Int,
  baristas: Int,
  made_in_last_hour: Int,
}

export query board(user: User, db: State, now: Now) -> Board {
  claim if succeeds {
    result.rounds.flat_map(round => round).map(ticket => ticket.id)
      == db.queue().order_of_making().map(drink => drink.id)
  }

  (outlook, open_ids) = (db.forecast(now), db.open_cups().keys())
  Board {
    making: db.being_made().map(id => ticket(db, user, id)),
    rounds: tickets(db, user, outlook.rounds),
    orders: db.recent_orders(now)
      .filter_map(number => listed_order(db, outlook, number, now))
      .sorted_by(order => order.minutes_left else 0),
    minutes_to_clear: outlook.estimate(open_ids, now)?.minutes else 0,
    baristas: db.baristas(now).size,
    made_in_last_hour: db.closed_since(now - 1h).count(cup => cup.status is :done(_)),
  }
}

export query has_barista(_user: User, db: State, now: Now) -> Bool {
  not db.baristas(now).is_empty()
}

fn tickets(db: State, user: User, rounds: [List<Waiting>]) -> List<List<Ticket>> {
  claim if succeeds { are_same_drinks(result, rounds) }

  shown = rounds.map(round => round.map(drink => ticket(db, user, drink.id)))
  proof each_round_matches(shown, rounds)
  shown
}

spec fn are_same_drinks(shown: [List<Ticket>], rounds: [List<Waiting>]) -> Bool {
  shown.flat_map(round => round).map(ticket => ticket.id)
    == rounds.flat_map(round => round).map(drink => drink.id)
}

proof fn each_round_matches(shown: [List<Ticket>], rounds: [List<Waiting>]) {
  require shown.size == rounds.size
  require every i, round in rounds {
    shown[i].map(ticket => ticket.id) == round.map(drink => drink.id)
  }

  claim are_same_drinks(shown, rounds)

  if shown.size > 0 { each_round_matches(shown[1..], rounds[1..]) }
}

fn ticket(db: State, user: User, id: Int) -> Ticket {
  claim if succeeds { result.id == id }

  cup = access.cup(db, id)
  Ticket {
    id,
    customer: account.name_of(db, cup.customer_id),
    drink: cup.drink,
    is_mine: cup.customer_id == user.id,
    barista: if cup.status is :making(maker, _) { account.name_of(db, maker) } else { none },
  }
}

// Returns none if the whole order was canceled.
fn listed_order(db: State, outlook: Forecast, number: Int, now: Moment) -> ListedOrder? {
  wanted = db.wanted_cups_of(number)
  if wanted.is_empty() { return none }

  ListedOrder {
    number,
    customer: account.name_of(db, try db.orders.get(number)?.customer_id),
    made: wanted.count((_, cup) => cup.status is :done(_)),
    wanted: wanted.size,
    minutes_left: outlook.estimate(wanted.keys(), now)?.minutes,
  }
}
