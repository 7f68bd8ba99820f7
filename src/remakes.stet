// Making a drink again, when it's been spilled or has turned out wrong.
import calls
import fields { Fields }
import server/backend { Now, Staff, Tx, User }
import ./access
import ./account
import ./cups { Cup }
import ./state { State }

const time_to_ask = 15m

pub data FinishedCup { key id: Int, drink: Text, customer: Text, note: Text, at: Moment }

pub FinishedCup is Fields

export query finished(staff: Staff, db: State, now: Now) -> List<FinishedCup> {
  replaceable(db, now).map(((id, cup)) => FinishedCup {
    id,
    drink: cup.drink,
    customer: account.name_of(db, cup.customer_id),
    note: access.note_on(db, User.of_staff(staff), id),
    at: cup.done_at() else panic("only finished cups are listed"),
  })
}

// The cups that were finished lately and haven't been replaced, latest first.
fn replaceable(db: State, now: Moment) -> List<(Int, Cup)> {
  closed = db.cups.all_by(it => it.closed_at).after(now - time_to_ask).reversed().to_list()
  closed.filter(((id, cup)) => cup.status is :done(_) and db.replacement_of(id) is none)
}

// Returns the fresh cup's id. It's lower than any ordered cup's, so the drink is made as soon as
// it can be without giving its customer a turn that's someone else's.
export mutation make_again(_: Staff, edit db: State, edit tx: Tx, cup_id: Int) -> Int {
  spilled = access.cup(db, cup_id)
  check_can_replace(db, cup_id, spilled, tx.now)
  if tx.members.get(spilled.customer_id)?.disabled == true {
    name = account.name_of(db, spilled.customer_id)
    fail calls.invalid("{name} has been disabled, so that {spilled.drink} can't be made again.")
  }

  db.turns = db.turns_at(tx.now)
  id = cups.id_of_remake(db.remake_count)
  db.remake_count += 1
  db.cups.insert(id, Cup { ..spilled, status: :waiting, replaces: cup_id })
  if db.notes.get(cup_id) is some(note) { db.notes.insert(id, note) }
  _ = db.orders.update(spilled.order_number, order => { order.is_picked_up = false })
  id
}

fn check_can_replace(db: State, cup_id: Int, cup: Cup, now: Moment) {
  if db.replacement_of(cup_id) is some((_, fresh)) {
    fail calls.invalid(match fresh.status {
      :waiting | :making(_, _) => "That {cup.drink} is already being made again."
      :done(_) => "That {cup.drink} has already been made again."
      :canceled(_, _) => "That {cup.drink} has already had a remake, which was canceled."
    })
  }

  reason: Str = match cup.status {
    :done(at) if at > now - time_to_ask => return
    :done(_) => "was finished at least 15 minutes ago"
    :waiting | :making(_, _) => "hasn't been finished"
    :canceled(_, _) => "was canceled"
  }

  fail calls.invalid("That {cup.drink} {reason}, so it can't be made again.")
}
