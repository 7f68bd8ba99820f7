// What a customer does with an order.
import calls
import server/backend { Tx, User }
import ../share/limits { max_drinks }
import ./cups { Cup }
import ./fairness { Turns }
import ./menu
import ./state { Drink, DrinkName, Order, State }

pub type Quantity = Int where 1 <= it <= max_drinks

// A line names its drink, so that nobody is given a different one if the menu has been edited.
pub data Line { drink: DrinkName, quantity: Quantity = 1 }

// Returns the order's number.
export mutation place(user: User, edit db: State, edit tx: Tx, lines: List<Line>) -> Int {
  drinks = drinks_on_tray(db, user, lines)
  if db.has_rested(tx.now) { db.turns = Turns {} }

  order_number = db.orders.size() + 1
  db.orders.insert(order_number, Order { customer_id: user.id, placed_at: tx.now })
  for drink in drinks {
    cup = Cup { order_number, customer_id: user.id, drink: drink.name, minutes: drink.minutes }
    db.cups.insert(db.cups.size() + 1, cup)
  }

  order_number
}

// Gives a drink for each cup, or refuses if this customer can't order them all.
fn drinks_on_tray(db: State, user: User, lines: [Line]) -> List<Drink> {
  check_size(db, user, lines)
  lines.flat_map(line => List.filled(line.quantity, menu.on_sale(db, line.drink)))
}

fn check_size(db: State, user: User, lines: [Line]) {
  if lines.is_empty() { fail calls.invalid("Put a drink on your tray first.") }

  waiting = db.waiting().count(drink => drink.customer_id == user.id)
  total = waiting + lines.sum(line => line.quantity)
  if total > max_drinks {
    fail calls.invalid("You can have {max_drinks} drinks waiting, and this would make {total}.")
  }
}
