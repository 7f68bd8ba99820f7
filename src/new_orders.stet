// Adds an order to the queue, for a customer who places one or for a booking that joins.
import ./cups { TrayDrink }
import ./fairness { Waiting }
import ./queue_spec
import ./state { Order, State }

// Puts the drinks at the end of the queue, and returns the order's number.
pub fn add_order(edit db: State, order: Order, drinks: [TrayDrink]) -> Int {
  claim adds_tray(old db, db, result, order.customer_id, drinks)

  order_number = db.orders.size() + 1
  db.orders.insert(order_number, order)
  spec var added: List<Waiting> = []
  for position, drink in drinks {
    invariant adds_tray(old db, db, order_number, order.customer_id, drinks[..position])
    invariant has_added(old db, db, added) and added.size == position
    invariant every i, cup in added {
      cup.id == order_number * 1000 + i + 1 and cup.customer_id == order.customer_id
    }

    id = cups.id_of(order_number, position)
    db.cups.insert(id, drink.cup(order_number, order.customer_id))
    if drink.note is some(note) { db.notes.insert(id, note) }
    spec added += [Waiting { id, customer_id: order.customer_id }]
  }

  proof if (old db).is_valid() { joins_the_end(old db, db, added) }
  order_number
}

// ## What that loop has done so far, for the proofs

// Each of these drinks has a new cup, with its note, and no other cup or note has changed.
pub spec fn adds_tray(
  before: State,
  after: State,
  order_number: Int,
  customer_id: Text,
  drinks: [TrayDrink],
) -> Bool {
  every id: Int {
    position = id - order_number * 1000 - 1
    if 0 <= position < drinks.size {
      drink = drinks[position]
      before.cups.row(id) is none
        and after.cups.row(id) == drink.cup(order_number, customer_id)
        and if drink.note is none {
          after.notes.row(id) == before.notes.row(id)
        } else {
          before.notes.row(id) is none and after.notes.row(id) == drink.note
        }
    } else {
      after.cups.row(id) == before.cups.row(id) and after.notes.row(id) == before.notes.row(id)
    }
  }
}

spec fn has_added(before: State, after: State, added: [Waiting]) -> Bool {
  every drink: Waiting {
    after.is_waiting(drink) == (before.is_waiting(drink) or added.has(drink))
  }
}

pub proof fn joins_the_end(before: State, after: State, added: [Waiting]) {
  require has_added(before, after, added), queue_spec.is_oldest_first(added)
  require every drink in added {
    every id: Int { before.cups.row(id) is none or id < drink.id }
  }

  claim after.queue().waiting == before.queue().waiting + added

  queue_spec.same_drinks(after.queue().waiting, before.queue().waiting + added)
}
