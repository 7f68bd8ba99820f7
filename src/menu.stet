// The drinks that the bar makes, and the minutes that each takes.
import calls { Edit, Seen }
import fields { Fields }
import unicode
import server/backend { Staff, Tx, User }
import ../share/requests { RequestId }
import ./state { Drink, DrinkName, Minutes, State }

pub data Details { name: DrinkName, minutes: Minutes }
pub data MenuItem { key id: Text, name: DrinkName, minutes: Minutes, is_sold_out: Bool }

pub MenuItem is Fields

const usual_drinks: List<Drink> = [
  Drink { name: "Espresso", minutes: 1 },
  Drink { name: "Americano", minutes: 2 },
  Drink { name: "Latte", minutes: 3 },
  Drink { name: "Cappuccino", minutes: 3 },
  Drink { name: "Flat white", minutes: 3 },
  Drink { name: "Mocha", minutes: 4 },
  Drink { name: "Pour-over", minutes: 5 },
  Drink { name: "Hot chocolate", minutes: 3 },
  Drink { name: "Tea", minutes: 2 },
]

export query list(_user: User, db: State) -> List<MenuItem> {
  db.menu.all().map(row => shown(row.key(), row.value()))
}

export mutation add(
  _: Staff,
  edit db: State,
  edit tx: Tx,
  details: Details,
  _request: RequestId? = none,
) {
  id = tx.new_id()
  check_name_is_free(db, details.name, id)
  db.menu.insert(id, Drink { name: details.name, minutes: details.minutes })
}

export mutation add_usual_drinks(
  _: Staff,
  edit db: State,
  edit tx: Tx,
  _request: RequestId? = none,
) {
  if db.menu.size() > 0 { fail calls.invalid("Someone has already started the menu.") }
  for drink in usual_drinks { db.menu.insert(tx.new_id(), drink) }
}

export mutation update(
  _: Staff,
  edit db: State,
  id: Text,
  change: Edit<Details>,
  _request: RequestId? = none,
) -> Details {
  drink = find(db, id)
  details = change.over(Details { name: drink.name, minutes: drink.minutes })
  check_name_is_free(db, details.name, id)
  db.menu.put(id, Drink { ..drink, name: details.name, minutes: details.minutes })
  details
}

export mutation set_sold_out(_: Staff, edit db: State, id: Text, is_sold_out: Bool) {
  drink = find(db, id)
  db.menu.put(id, Drink { ..drink, is_sold_out })
}

export mutation remove(_: Staff, edit db: State, seen: Seen<MenuItem>) {
  id = seen.value.id
  seen.check_unchanged(shown(id, find(db, id)))
  db.menu.remove(id)
}

// Returns the drink with this name, if it can be ordered.
pub fn on_sale(db: State, name: Str) -> Drink {
  drink = db.menu.all().values().first_where(listed => listed.name == name)
    else fail calls.invalid("{name} is no longer on the menu.")
  if drink.is_sold_out { fail calls.invalid("{name} has sold out.") }
  drink
}

fn find(db: State, id: Str) -> Drink {
  db.menu.get(id) else fail calls.not_found("That drink has been taken off the menu.")
}

fn shown(id: Str, drink: Drink) -> MenuItem {
  MenuItem { id, name: drink.name, minutes: drink.minutes, is_sold_out: drink.is_sold_out }
}

fn check_name_is_free(db: State, name: Str, own_id: Str) {
  for row in db.menu.all() {
    if row.key() != own_id and unicode.name_key(row.value().name) == unicode.name_key(name) {
      fail calls.invalid("That's already on the menu.", field: "name")
    }
  }
}
