// Making a drink again, when it's been spilled or has turned out wrong.
import calls
import fields { Fields }
import server/backend { Now, Staff, Tx, User }
import ./access
import ./account
import ./cups { Cup }
import ./fairness { Waiting }
import ./queue_spec
import ./state { State }
import ./turn_taking

const time_to_ask = 15m

pub data FinishedCup { key id: Int, drink: Text, customer: Text, note: Text, at: Moment }

pub FinishedCup is Fields

export query finished(staff: Staff, db: State, now: Now) -> List<FinishedCup> {
  claim succeeds and every id: Int {
    result.any(cup => cup.id == id) == may_be_replaced(db, id, now)
  }

  replaceable(db, now).map(((id, cup)) => FinishedCup {
    id,
    drink: cup.drink,
    customer: account.name_of(db, cup.customer_id),
    note: access.note_on(db, User.of_staff(staff), id),
    at: cup.done_at() else panic("only finished cups are listed"),
  })
}

spec fn may_be_replaced(db: State, cup_id: Int, now: Moment) -> Bool {
  db.cups.row(cup_id)?.status is some(:done(at))
    and at > now - 15m
    and every id: Int { db.cups.row(id)?.replaces != some(cup_id) }
}

// The cups that were finished lately and haven't been replaced, latest first.
fn replaceable(db: State, now: Moment) -> List<(Int, Cup)> {
  claim every (id, _) in result { may_be_replaced(db, id, now) }
  claim every id: Int {
    if db.cups.row(id) is some(cup) and may_be_replaced(db, id, now) { result.has((id, cup)) }
  }

  closed = db.cups.all_by(it => it.closed_at).after(now - time_to_ask).reversed().to_list()
  closed.filter(((id, cup)) => cup.status is :done(_) and db.replacement_of(id) is none)
}

// Returns the fresh cup's id. It's lower than any ordered cup's, so the drink is made as soon as
// it can be without giving its customer a turn that's someone else's.
export mutation make_again(_: Staff, edit db: State, edit tx: Tx, cup_id: Int) -> Int {
  // The order has a drink waiting that it didn't have, and isn't picked up.
  claim if succeeds {
    (old db).cups.row(result) is none
      and db.cups.row(result) is some(fresh)
      and (fresh.replaces, fresh.status) == (some(cup_id), :waiting)
      and db.orders.row(fresh.order_number)?.is_picked_up != true
  }

  claim if succeeds { db.cups.count_by(it => it.replaced, cup_id) == 1 }

  // Nothing else joins the queue, and the drinks that were waiting keep their order.
  spec was = (old db).queue()
  claim if succeeds {
    db.cups.row(result) is some(fresh)
      and db.queue().waiting
        == was.with_remake(Waiting { id: result, customer_id: fresh.customer_id }).waiting
  }

  // It leaves the line as it finds it, and waits for just those who are ahead of its customer
  // there.
  spec found = (old db).queue_at((old tx).now)
  claim if succeeds { db.turns.served == found.served }
  claim if succeeds {
    db.cups.row(result) is some(fresh)
      and db.turns.waits()
        == found.with_remake(Waiting { id: result, customer_id: fresh.customer_id }).remakes
  }

  claim if succeeds { turn_taking.remakes_still_wait(was, db.queue()) }

  // It's accepted for just the drinks that are listed, unless their customer has been disabled.
  spec is_disabled = (old db).cups.row(cup_id) is some(cup)
    and (old tx).members.get(cup.customer_id)?.disabled == true
  claim succeeds == (may_be_replaced(old db, cup_id, (old tx).now) and not is_disabled)

  spilled = access.cup(db, cup_id)
  check_can_replace(db, cup_id, spilled, tx.now)
  if tx.members.get(spilled.customer_id)?.disabled == true {
    name = account.name_of(db, spilled.customer_id)
    fail calls.invalid("{name} has been disabled, so that {spilled.drink} can't be made again.")
  }

  id = cups.id_of_remake(db.remake_count)
  added = Waiting { id, customer_id: spilled.customer_id }
  db.turns = db.turns_at(tx.now).with_remake(added, db.waiting())
  db.remake_count += 1
  db.cups.insert(id, Cup { ..spilled, status: :waiting, replaces: cup_id })
  if db.notes.has(id) { panic("a note is only saved with its cup") }
  if db.notes.get(cup_id) is some(note) { db.notes.insert(id, note) }
  _ = db.orders.update(spilled.order_number, order => { order.is_picked_up = false })
  proof queue_spec.same_drinks(db.queue().waiting, was.with_remake(added).waiting)
  proof turn_taking.remake_keeps_waits(was, added, db.queue())
  id
}

fn check_can_replace(db: State, cup_id: Int, cup: Cup, now: Moment) {
  if db.replacement_of(cup_id) is some((_, fresh)) {
    fail calls.invalid(match fresh.status {
      :waiting | :making(_, _) => "That {cup.drink} is already being made again."
      :done(_) => "That {cup.drink} has already been made again."
      :canceled(_, _) => "That {cup.drink} has already had a remake, which was canceled."
    })
  }

  reason: Str = match cup.status {
    :done(at) if at > now - time_to_ask => return
    :done(_) => "was finished at least 15 minutes ago"
    :waiting | :making(_, _) => "hasn't been finished"
    :canceled(_, _) => "was canceled"
  }

  fail calls.invalid("That {cup.drink} {reason}, so it can't be made again.")
}
