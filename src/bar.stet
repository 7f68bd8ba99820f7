// What a barista does.
import calls
import server/backend { Staff, Tx }
import ./access
import ./state { State }

// A barista who does nothing for this long is taken to have left.
const idle_limit = 10m

// The server picks the drink, so two baristas who press at once get different ones. Returns its id.
export mutation take_next(_: Staff, edit db: State, edit tx: Tx) -> Int {
  check_hands_are_free(db, tx.user_id)
  next = db.next_up() else fail calls.invalid("There's nothing waiting now.")
  db.set_status(next.id, :making(tx.user_id, tx.now))
  db.turns = db.turns.after_serving(next.customer_id)
  db.at_bar_until.put(tx.user_id, tx.now + 1m * access.cup(db, next.id).minutes + idle_limit)
  next.id
}

// Any barista may finish a drink, in case the one who took it has left.
export mutation finish(_: Staff, edit db: State, edit tx: Tx, cup_id: Int) {
  cup = access.cup(db, cup_id)
  match cup.status {
    :making(barista_id, _) => {
      db.set_status(cup_id, :done(tx.now))
      if barista_id == tx.user_id {
        db.at_bar_until.put(barista_id, tx.now + idle_limit)
      } else {
        db.at_bar_until.remove(barista_id)
      }
    }
    :done(_) => fail calls.invalid("That {cup.drink} has already been marked done.")
    :waiting | :canceled(_, _) => fail calls.invalid("Nobody is making that {cup.drink}.")
  }
}

export mutation step_away(barista: Staff, edit db: State) {
  check_hands_are_free(db, barista.id)
  db.at_bar_until.remove(barista.id)
}

fn check_hands_are_free(db: State, barista_id: Str) {
  if db.cups.find(it => it.barista, barista_id) is some((_, cup)) {
    fail calls.invalid("Finish the {cup.drink} that you're making first.")
  }
}
