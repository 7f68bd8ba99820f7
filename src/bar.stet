// What a barista does.
import calls
import server/backend { Now, Staff, Tx, User }
import ../share/requests { RequestId }
import ./access
import ./account
import ./queue_spec
import ./state { State }

// A barista who does nothing for this long is taken to have left.
const idle_limit = 10m

// A drink in a barista's hands. It's at `position` among those of its order that aren't canceled.
pub data Job {
  id: Int,
  drink: Text,
  note: Text,
  customer: Text,
  order_number: Int,
  position: Int,
  order_size: Int,
  minutes: Int,
  since: Moment,
  booked_for: Moment?,
  is_remake: Bool,
}

pub data Station { job: Job?, is_at_bar: Bool }

export query station(barista: Staff, db: State, now: Now) -> Station {
  Station { job: job_of(db, barista), is_at_bar: db.baristas(now).has(barista.id) }
}

fn job_of(db: State, barista: Staff) -> Job? {
  (id, cup) = try db.cups.find(it => it.barista, barista.id)
  :making(_, since) = cup.status else panic("only a cup that's being made has a barista")
  wanted = db.wanted_cups_of(cup.order_number).keys()
  Job {
    id,
    drink: cup.drink,
    note: access.note_on(db, User.of_staff(barista), id),
    customer: account.name_of(db, cup.customer_id),
    order_number: cup.order_number,
    position: 1 + (wanted.find(id) else panic("a cup that's being made hasn't been replaced")),
    order_size: wanted.size,
    minutes: cup.minutes,
    since,
    booked_for: db.booked_time_of(cup.order_number),
    is_remake: cup.replaces is not none,
  }
}

// The server picks the drink, so two baristas who press at once get different ones. Returns its id.
export mutation take_next(
  _: Staff,
  edit db: State,
  edit tx: Tx,
  _request: RequestId? = none,
) -> Int {
  spec queue = (old db).queue()
  claim if succeeds {
    any drink in queue.waiting {
      drink.id == result and queue.is_next(drink) and db.queue() == queue.after_starting(drink)
    }
  }

  claim if succeeds {
    db.cups.row(result)?.status == some(:making(tx.user_id, tx.now))
  }

  claim if succeeds and queue.has_no_stale_remake() { db.queue().has_no_stale_remake() }

  // A barista whose hands are free is never turned away while a drink is waiting.
  spec is_free = (old db).cups.rows_with(it => it.barista, (old tx).user_id).is_empty()
  claim succeeds == (is_free and not queue.waiting.is_empty())

  check_hands_are_free(db, tx.user_id)
  next = db.next_up() else fail calls.invalid("There's nothing waiting now.")
  db.turns = db.turns_after_serving(next)
  db.set_status(next.id, :making(tx.user_id, tx.now))
  db.at_bar_until.put(tx.user_id, tx.now + 1m * access.cup(db, next.id).minutes + idle_limit)
  proof queue_spec.same_drinks(db.queue().waiting, queue.after_starting(next).waiting)
  proof queue_spec.starting_leaves_no_stale_remake(queue, next)
  next.id
}

// Any barista may finish a drink, in case the one who took it has left.
export mutation finish(_: Staff, edit db: State, edit tx: Tx, cup_id: Int) {
  claim succeeds == ((old db).cups.row(cup_id)?.status is some(:making(_, _)))
  claim if succeeds { db.cups.row(cup_id)?.status is some(:done(_)) }
  claim db.queue() == (old db).queue() by {
    queue_spec.same_drinks(db.queue().waiting, (old db).queue().waiting)
  }

  cup = access.cup(db, cup_id)
  match cup.status {
    :making(barista_id, _) => {
      db.set_status(cup_id, :done(tx.now))

      // Someone who was disabled or demoted since they took it has left the bar.
      if barista_id == tx.user_id and db.at_bar_until.has(barista_id) {
        db.at_bar_until.put(barista_id, tx.now + idle_limit)
      } else {
        db.at_bar_until.remove(barista_id)
      }
    }
    :done(_) => fail calls.invalid("That {cup.drink} has already been marked done.")
    :waiting | :canceled(_, _) => fail calls.invalid("Nobody is making that {cup.drink}.")
  }
}

export mutation step_away(barista: Staff, edit db: State, _request: RequestId? = none) {
  check_hands_are_free(db, barista.id)
  db.at_bar_until.remove(barista.id)
}

fn check_hands_are_free(db: State, barista_id: Str) {
  if db.cups.find(it => it.barista, barista_id) is some((_, cup)) {
    fail calls.invalid("Finish the {cup.drink} that you're making first.")
  }
}
