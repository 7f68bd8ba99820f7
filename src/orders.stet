// What a customer does with an order.
import calls
import server/backend { Now, Tx, User }
import ../share/requests { RequestId }
import ./access
import ./cups { Cup }
import ./fairness { Waiting }
import ./new_orders
import ./queue_spec
import ./roles { Role }
import ./sent_trays
import ./state { Order, State }
import ./trays { Line }
import ./trial_queue { TrialQueue }
import ./turn_taking

// Returns the order's number.
export mutation place(
  user: User,
  edit db: State,
  edit tx: Tx,
  lines: List<Line>,
  request: RequestId? = none,
) -> Int {
  spec was = (old db).queue()

  // The drinks join the end of the queue, and nothing that was waiting moves.
  claim if succeeds and (old db).is_valid() {
    waiting = db.queue().waiting
    waiting.size == was.waiting.size + lines.sum(line => line.quantity)
      and waiting[..was.waiting.size] == was.waiting
      and every drink in waiting[was.waiting.size..] { drink.customer_id == user.id }
  }

  // Apart from a rest, it changes neither the line nor whom the remakes wait for.
  claim if succeeds {
    db.turns.served == (old db).queue_at((old tx).now).served and db.turns.waits() == was.remakes
  }

  // Splitting an order doesn't raise the limit that NOTES.md gives.
  claim if succeeds and (old db).is_valid() {
    db.queue().waiting.count(drink => drink.customer_id == user.id) + (old db).booked_by(user.id)
      <= 50
  }

  claim if succeeds {
    sent_trays.is_first_try(old db, db, user.id, request, :order)
  }

  sent_trays.record(edit db, user.id, request, :order)
  drinks = trays.drinks_on_tray(db, user, lines, tx.now)
  db.turns = db.turns_at(tx.now)
  new_orders.add_order(edit db, Order { customer_id: user.id, placed_at: tx.now }, drinks)
}

// How many minutes this tray would take if it were ordered now, or none if it can't be.
export query quote(user: User, db: State, now: Now, lines: List<Line>) -> Int? {
  drinks = trays.drinks_on_tray(db, user, lines, now) catch _ { return none }
  turns = db.turns_at(now)
  TrialQueue(db, turns, now).quote(user.id, drinks)
}

// The minutes to add to that quote if the bar stays as busy as it is.
export query allowance(user: User, db: State, now: Now, lines: List<Line>) -> Int? {
  drinks = trays.drinks_on_tray(db, user, lines, now) catch _ { return none }
  db.rush(now).allowance(user.id, drinks.map(drink => drink.minutes))
}

// Cancels all of these drinks, or else none of them.
export mutation cancel(user: User, edit db: State, edit tx: Tx, cup_ids: List<Int>) {
  // The rest keep their order, and no turn is given back.
  claim if succeeds { db.queue() == (old db).queue().without(cup_ids) }
  claim if succeeds { turn_taking.remakes_still_wait((old db).queue(), db.queue()) }

  // Nobody is told that a drink was canceled when it wasn't.
  claim if succeeds {
    every id in cup_ids { db.cups.row(id)?.status is some(:canceled(_, _)) }
  }

  // People can always cancel their own drinks that haven't been started.
  claim if every id in cup_ids { (old db).is_waiting(Waiting { id, customer_id: user.id }) } {
    succeeds
  }

  for done, id in cup_ids {
    invariant has_only_canceled_cups(old db, db)
    invariant every other: Int {
      db.cups.row(other) == (old db).cups.row(other)
        or (db.cups.row(other)?.status == some(:canceled(user.id, tx.now))
          and (db.cups.row(other)?.customer_id == user.id or user.role >= Role.staff.rank()))
    }

    invariant every other: Int {
      if cup_ids[..done].has(other) {
        db.cups.row(other)?.status is some(:canceled(_, _))
      } else {
        db.cups.row(other) == (old db).cups.row(other)
      }
    }

    cup = access.cup_to_cancel(db, user, id)
    match cup.status {
      :waiting => db.set_status(id, :canceled(user.id, tx.now))
      :canceled(_, _) => {}
      :making(_, _) | :done(_) => {
        fail calls.invalid("That {cup.drink} has already been started, so nothing was canceled.")
      }
    }
  }

  proof queue_spec.same_drinks(db.queue().waiting, (old db).queue().without(cup_ids).waiting)
  db.turns = db.turns.after_canceling(db.waiting())
  proof queue_spec.same_drinks(db.queue().waiting, (old db).queue().without(cup_ids).waiting)
  proof turn_taking.canceling_keeps_waits((old db).queue(), (old db).queue().remakes, db.queue())
}

spec fn has_only_canceled_cups(before: State, after: State) -> Bool {
  every id: Int {
    after.cups.row(id) == before.cups.row(id)
      or (after.cups.row(id) is some(cup)
        and cup.status is :canceled(_, _)
        and before.cups.row(id) == Cup { ..cup, status: :waiting })
  }
}

// Takes a finished order off the screens.
export mutation pick_up(user: User, edit db: State, number: Int, _request: RequestId? = none) {
  order = access.own_order(db, user, number)
  if not db.has_ended(number) { fail calls.invalid("That order isn't ready yet.") }

  db.orders.put(number, Order { ..order, is_picked_up: true })
}
