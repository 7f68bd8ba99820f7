// What a customer does with an order.
import calls
import server/backend { Now, Tx, User }
import server/private_rows { Private }
import ../share/limits { max_drinks }
import ../share/requests { RequestId, already_sent }
import ./access
import ./cups { Cup, TrayDrink }
import ./fairness { Waiting }
import ./menu
import ./queue_spec
import ./roles { Role }
import ./state { DrinkName, Note, Order, State }
import ./trial_queue { TrialQueue }
import ./turn_taking

// Canceled drinks are kept, so with no limit one customer could fill the server.
const max_canceled_in_a_day = 500

pub type Quantity = Int where 1 <= it <= max_drinks

// A line names its drink, so that nobody is given a different one if the menu has been edited.
pub data Line { drink: DrinkName, quantity: Quantity = 1, note: Note = "" }

// Returns the order's number.
export mutation place(
  user: User,
  edit db: State,
  edit tx: Tx,
  lines: List<Line>,
  request: RequestId? = none,
) -> Int {
  spec was = (old db).queue()

  // The drinks join the end of the queue, and nothing that was waiting moves.
  claim if succeeds and (old db).is_valid() {
    waiting = db.queue().waiting
    waiting.size == was.waiting.size + lines.sum(line => line.quantity)
      and waiting[..was.waiting.size] == was.waiting
      and every drink in waiting[was.waiting.size..] { drink.customer_id == user.id }
  }

  // The turns are kept, unless the bar has rested.
  spec rested = if (old db).has_rested((old tx).now) { was.after_rest() } else { was }
  claim if succeeds {
    db.turns.served == rested.served and db.turns.waits() == was.remakes
  }

  // Splitting an order doesn't raise the limit that NOTES.md gives.
  claim if succeeds and (old db).is_valid() {
    db.queue().waiting.count(drink => drink.customer_id == user.id) + (old db).booked_by(user.id)
      <= 50
  }

  claim if succeeds { is_first_try(old db, db, user.id, request, Moment.epoch()) }

  record_request(edit db, user.id, request, Moment.epoch())
  drinks = drinks_on_tray(db, user, lines, tx.now)
  db.turns = db.turns_at(tx.now)
  add_order(edit db, Order { customer_id: user.id, placed_at: tx.now }, drinks)
}

// The page only knows of an earlier try until it's reloaded or leaves the screen, and a tray lasts
// longer than that.
pub fn record_request(edit db: State, customer_id: Text, request: RequestId?, booked_for: Moment) {
  id = request else return
  if db.sent_trays.has((customer_id, id, booked_for)) {
    fail calls.invalid("That was the same as your earlier try, so it's been saved only once.")
      .with_code(already_sent)
  }

  db.sent_trays.insert((customer_id, id, booked_for), ())
}

pub spec fn is_first_try(
  before: State,
  after: State,
  customer_id: Text,
  request: RequestId?,
  booked_for: Moment,
) -> Bool {
  id = request else return true
  before.sent_trays.row((customer_id, id, booked_for)) is none
    and after.sent_trays.row((customer_id, id, booked_for)) is not none
}

// Puts the drinks at the end of the queue, and returns the order's number.
pub fn add_order(edit db: State, order: Order, drinks: [TrayDrink]) -> Int {
  claim adds_tray(old db, db, result, order.customer_id, drinks)

  order_number = db.orders.size() + 1
  db.orders.insert(order_number, order)
  spec var added: List<Waiting> = []
  for position, drink in drinks {
    invariant adds_tray(old db, db, order_number, order.customer_id, drinks[..position])
    invariant has_added(old db, db, added) and added.size == position
    invariant every i, cup in added {
      cup.id == order_number * 1000 + i + 1 and cup.customer_id == order.customer_id
    }

    id = cups.id_of(order_number, position)
    db.cups.insert(id, drink.cup(order_number, order.customer_id))
    if drink.note is some(note) { db.notes.insert(id, note) }
    spec added += [Waiting { id, customer_id: order.customer_id }]
  }

  proof if (old db).is_valid() { joins_the_end(old db, db, added) }
  order_number
}

// How many minutes this tray would take if it were ordered now, or none if it can't be.
export query quote(user: User, db: State, now: Now, lines: List<Line>) -> Int? {
  drinks = drinks_on_tray(db, user, lines, now) catch _ { return none }
  turns = db.turns_at(now)
  TrialQueue(db, turns, now).quote(user.id, drinks)
}

// The minutes to add to that quote if the bar stays as busy as it is.
export query allowance(user: User, db: State, now: Now, lines: List<Line>) -> Int? {
  drinks = drinks_on_tray(db, user, lines, now) catch _ { return none }
  db.rush(now).allowance(user.id, drinks.map(drink => drink.minutes))
}

// Cancels all of these drinks, or else none of them.
export mutation cancel(user: User, edit db: State, edit tx: Tx, cup_ids: List<Int>) {
  // The rest keep their order, and no turn is given back.
  claim if succeeds { db.queue() == (old db).queue().without(cup_ids) }
  claim if succeeds { turn_taking.remakes_still_wait((old db).queue(), db.queue()) }

  // Nobody is told that a drink was canceled when it wasn't.
  claim if succeeds {
    every id in cup_ids { db.cups.row(id)?.status is some(:canceled(_, _)) }
  }

  // People can always cancel their own drinks that haven't been started.
  claim if every id in cup_ids { (old db).is_waiting(Waiting { id, customer_id: user.id }) } {
    succeeds
  }

  for done, id in cup_ids {
    invariant has_only_canceled_cups(old db, db)
    invariant every other: Int {
      db.cups.row(other) == (old db).cups.row(other)
        or (db.cups.row(other)?.status == some(:canceled(user.id, tx.now))
          and (db.cups.row(other)?.customer_id == user.id or user.role >= Role.staff.rank()))
    }

    invariant every other: Int {
      if cup_ids[..done].has(other) {
        db.cups.row(other)?.status is some(:canceled(_, _))
      } else {
        db.cups.row(other) == (old db).cups.row(other)
      }
    }

    cup = access.cup_to_cancel(db, user, id)
    match cup.status {
      :waiting => db.set_status(id, :canceled(user.id, tx.now))
      :canceled(_, _) => {}
      :making(_, _) | :done(_) => {
        fail calls.invalid("That {cup.drink} has already been started, so nothing was canceled.")
      }
    }
  }

  proof queue_spec.same_drinks(db.queue().waiting, (old db).queue().without(cup_ids).waiting)
  db.turns = db.turns.after_canceling(db.waiting())
  proof queue_spec.same_drinks(db.queue().waiting, (old db).queue().without(cup_ids).waiting)
  proof turn_taking.canceling_keeps_waits((old db).queue(), (old db).queue().remakes, db.queue())
}

// Takes a finished order off the screens.
export mutation pick_up(user: User, edit db: State, number: Int, _request: RequestId? = none) {
  order = access.own_order(db, user, number)
  if not db.has_ended(number) { fail calls.invalid("That order isn't ready yet.") }

  db.orders.put(number, Order { ..order, is_picked_up: true })
}

// Gives a drink for each cup, or refuses if this customer can't order them all.
pub fn drinks_on_tray(db: State, user: User, lines: [Line], now: Moment) -> List<TrayDrink> {
  claim if succeeds {
    result.size == lines.sum(line => line.quantity)
      and result.size
          + db.booked_by(user.id)
          + db.queue().waiting.count(drink => drink.customer_id == user.id)
        <= max_drinks
  }

  claim if succeeds {
    every drink in result { drink.note is none or drink.note?.owner == user.id }
  }

  if db.withdrawn_since(user.id, now - 24h) >= max_canceled_in_a_day {
    fail calls.invalid("You've canceled too many drinks in the last day. Try again tomorrow.")
  }

  check_size(db, user, lines)
  lines.flat_map(line => List.filled(line.quantity, picked(db, user, line)))
}

fn picked(db: State, user: User, line: Line) -> TrayDrink {
  drink = menu.on_sale(db, line.drink)
  note = if line.note.is_blank() { none } else { Private(user.id, line.note) }
  TrayDrink { name: drink.name, minutes: drink.minutes, note }
}

fn check_size(db: State, user: User, lines: [Line]) {
  if lines.is_empty() { fail calls.invalid("Put a drink on your tray first.") }

  waiting = db.waiting().count(drink => drink.customer_id == user.id)
  booked = db.booked_by(user.id)
  total = waiting + booked + lines.sum(line => line.quantity)
  if total > max_drinks {
    kinds = if booked > 0 { "booked or waiting" } else { "waiting" }
    fail calls.invalid("You can have {max_drinks} drinks {kinds}, and this would make {total}.")
  }
}

// ## What the loops above have done so far, for the proofs

// Each of these drinks has a new cup, with its note, and no other cup or note has changed.
pub spec fn adds_tray(
  before: State,
  after: State,
  order_number: Int,
  customer_id: Text,
  drinks: [TrayDrink],
) -> Bool {
  every id: Int {
    position = id - order_number * 1000 - 1
    if 0 <= position < drinks.size {
      drink = drinks[position]
      before.cups.row(id) is none
        and after.cups.row(id) == drink.cup(order_number, customer_id)
        and if drink.note is none {
          after.notes.row(id) == before.notes.row(id)
        } else {
          before.notes.row(id) is none and after.notes.row(id) == drink.note
        }
    } else {
      after.cups.row(id) == before.cups.row(id) and after.notes.row(id) == before.notes.row(id)
    }
  }
}

spec fn has_only_canceled_cups(before: State, after: State) -> Bool {
  every id: Int {
    after.cups.row(id) == before.cups.row(id)
      or (after.cups.row(id) is some(cup)
        and cup.status is :canceled(_, _)
        and before.cups.row(id) == Cup { ..cup, status: :waiting })
  }
}

spec fn has_added(before: State, after: State, added: [Waiting]) -> Bool {
  every drink: Waiting {
    after.is_waiting(drink) == (before.is_waiting(drink) or added.has(drink))
  }
}

pub proof fn joins_the_end(before: State, after: State, added: [Waiting]) {
  require has_added(before, after, added), queue_spec.is_oldest_first(added)
  require every drink in added {
    every id: Int { before.cups.row(id) is none or id < drink.id }
  }

  claim after.queue().waiting == before.queue().waiting + added

  queue_spec.same_drinks(after.queue().waiting, before.queue().waiting + added)
}
