// The drinks that the bar makes, and the minutes that each takes.
import server/backend { User }
import ./state { DrinkName, Minutes, State }

pub data MenuItem { key id: Text, name: DrinkName, minutes: Minutes, is_sold_out: Bool }

export query list(_user: User, db: State) -> List<MenuItem> {
  db.menu.all().map(row => shown(row.key(), row.value()))
}

fn shown(id: Str, drink: state.Drink) -> MenuItem {
  MenuItem { id, name: drink.name, minutes: drink.minutes, is_sold_out: drink.is_sold_out }
}
