// What a barista does.
import calls
import server/backend { Staff, Tx }
import ./access
import ./state { State }

// The server picks the drink, so two baristas who press at once get different ones. Returns its id.
export mutation take_next(_: Staff, edit db: State, edit tx: Tx) -> Int {
  if db.cups.find(it => it.barista, tx.user_id) is some((_, cup)) {
    fail calls.invalid("Finish the {cup.drink} that you're making first.")
  }

  next = db.next_up() else fail calls.invalid("There's nothing waiting now.")
  db.set_status(next.id, :making(tx.user_id, tx.now))
  db.turns = db.turns.after_serving(next.customer_id)
  next.id
}

// Any barista may finish a drink, in case the one who took it has left.
export mutation finish(_: Staff, edit db: State, edit tx: Tx, cup_id: Int) {
  cup = access.cup(db, cup_id)
  match cup.status {
    :making(_, _) => db.set_status(cup_id, :done(tx.now))
    :done(_) => fail calls.invalid("That {cup.drink} has already been marked done.")
    :waiting | :canceled(_, _) => fail calls.invalid("Nobody is making that {cup.drink}.")
  }
}
