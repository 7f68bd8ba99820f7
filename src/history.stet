// A customer's past orders.
import fields { Fields }
import server/backend { User }
import ./access
import ./state { Order, State }

const max_listed = 100

pub data PastCup { drink: Text, note: Text, is_made: Bool }

// `minutes_waited` is until the last drink was done, and is none if none was.
pub data PastOrder { key number: Int, placed_at: Moment, cups: List<PastCup>, minutes_waited: Int? }

pub PastCup is Fields
pub PastOrder is Fields

// Gives the latest orders that have ended, newest first.
export query list(user: User, db: State) -> List<PastOrder> {
  claim succeeds and every order in result { db.orders.row(order.number)?.customer_id == user.id }
  claim succeeds and every order in result { shows_its_own_cups(db, user, order) }

  access.latest_orders(db, user, max_listed)
    .filter(((number, _)) => db.has_ended(number))
    .map(((number, order)) => past_order(db, user, number, order))
}

// Each of the order's drinks is listed with its own note, and nothing else is, such as a remake.
spec fn shows_its_own_cups(db: State, user: User, order: PastOrder) -> Bool {
  ids = db.ordered_cups_of(order.number).keys()
  order.cups.size == ids.size and every i, shown in order.cups {
    db.cups.row(ids[i])?.drink == shown.drink and access.is_note_on(db, user, ids[i], shown.note)
  }
}

fn past_order(db: State, user: User, number: Int, order: Order) -> PastOrder {
  claim result.number == number and shows_its_own_cups(db, user, result)

  last_done = db.latest_cups_of(number).filter_map(((_, cup)) => cup.done_at()).max()
  PastOrder {
    number,
    placed_at: order.placed_at,
    cups: db.ordered_cups_of(number).map((id, cup) => PastCup {
      drink: cup.drink,
      note: access.note_on(db, user, id),
      is_made: db.latest_for(id, cup).1.status is :done(_),
    }),
    minutes_waited: last_done.map(at => (at - order.placed_at).round_up(1m) / 1m),
  }
}
