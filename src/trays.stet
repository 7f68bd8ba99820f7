// The checks on a tray, which are the same whether it's ordered, booked or only quoted.
import calls
import server/backend { User }
import server/private_rows { Private }
import ../share/limits { max_drinks }
import ./cups { TrayDrink }
import ./menu
import ./state { DrinkName, Note, State }

// Canceled drinks are kept, so with no limit one customer could fill the server.
const max_canceled_in_a_day = 500

pub type Quantity = Int where 1 <= it <= max_drinks

// A line names its drink, so that nobody is given a different one if the menu has been edited.
pub data Line { drink: DrinkName, quantity: Quantity = 1, note: Note = "" }

// Gives a drink for each cup, or refuses if this customer can't order them all.
pub fn drinks_on_tray(db: State, user: User, lines: [Line], now: Moment) -> List<TrayDrink> {
  claim if succeeds {
    result.size == lines.sum(line => line.quantity)
      and result.size
          + db.booked_by(user.id)
          + db.queue().waiting.count(drink => drink.customer_id == user.id)
        <= max_drinks
  }

  claim if succeeds {
    every drink in result { drink.note is none or drink.note?.owner == user.id }
  }

  if db.withdrawn_since(user.id, now - 24h) >= max_canceled_in_a_day {
    fail calls.invalid("You've canceled too many drinks in the last day. Try again tomorrow.")
  }

  check_size(db, user, lines)
  lines.flat_map(line => List.filled(line.quantity, picked(db, user, line)))
}

fn picked(db: State, user: User, line: Line) -> TrayDrink {
  drink = menu.on_sale(db, line.drink)
  note = if line.note.is_blank() { none } else { Private(user.id, line.note) }
  TrayDrink { name: drink.name, minutes: drink.minutes, note }
}

fn check_size(db: State, user: User, lines: [Line]) {
  if lines.is_empty() { fail calls.invalid("Put a drink on your tray first.") }

  waiting = db.waiting().count(drink => drink.customer_id == user.id)
  booked = db.booked_by(user.id)
  total = waiting + booked + lines.sum(line => line.quantity)
  if total > max_drinks {
    kinds = if booked > 0 { "booked or waiting" } else { "waiting" }
    fail calls.invalid("You can have {max_drinks} drinks {kinds}, and this would make {total}.")
  }
}
