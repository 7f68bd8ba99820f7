// The rules that every change to the saved data has to keep. Each section lists its rules in words,
// and then defines them by comparing the State before and after. rules.tests breaks each on
// purpose.
//
// A change that breaks a rule saves nothing. The `proved require` under a rule also has
// `stet prove` show that no call can make such a change.
import server/saved_state { Tx }
import ./booked_trays { Booking }
import ./cups { Cup, TrayDrink }
import ./fairness { Waiting }
import ./roles { Role }
import ./state { Order, State }
import ./turn_taking

fn has_staff_role(tx: Tx) -> Bool { tx.role >= Role.staff.rank() }

// ## Names, the menu, notes, sent trays and who is at the bar

pub fn for_records(before: State, after: State, edit tx: Tx) {
  // This one is checked at each change, and isn't proved.
  tx.guard_rule(
    "only staff can set someone else's name",
    only_own_name_changes(before, after, tx.user_id) or has_staff_role(tx),
  )

  kept_menu =
    tx.keeps_rule("only staff change the menu", is_same_menu(before, after) or has_staff_role(tx))
  proved require kept_menu

  kept_notes = tx.keeps_rule(
    "a note is its customer's, and is never changed",
    notes_are_own(before, after, tx.user_id),
  )
  proved require kept_notes

  kept_trays = tx.keeps_rule(
    "only its customer sends a tray, and it's never forgotten",
    sent_trays_are_own(before, after, tx.user_id),
  )
  proved require kept_trays

  kept_crew = tx.keeps_rule(
    "only staff say who is at the bar",
    is_same_crew(before, after) or has_staff_role(tx),
  )
  proved require kept_crew

  kept_arrivals = tx.keeps_rule(
    "a barista only comes to the bar by taking a drink",
    baristas_arrive_by_taking_a_cup(before, after),
  )
  proved require kept_arrivals
}

fn only_own_name_changes(before: State, after: State, user_id: Str) -> Bool {
  after.names.all_changes(before.names, (member_id, _, _) => member_id == user_id)
}

fn is_same_menu(before: State, after: State) -> Bool {
  after.menu.all_changes(before.menu, (_, _, _) => false)
}

fn notes_are_own(before: State, after: State, user_id: Str) -> Bool {
  after.notes.all_changes(before.notes, (cup_id, old_note, new_note) => {
    note = new_note else return false
    is_callers = note.owner == user_id and after.cups.get(cup_id)?.customer_id == user_id
    is_booked = joining_drink(before, after, cup_id)?.note == note
    old_note is none and (is_callers or is_booked or is_new_remake(before, after, cup_id))
  })
}

fn sent_trays_are_own(before: State, after: State, user_id: Str) -> Bool {
  after.sent_trays.all_changes(before.sent_trays, ((customer_id, _, _), was, _) => {
    was is none and customer_id == user_id
  })
}

fn is_same_crew(before: State, after: State) -> Bool {
  after.at_bar_until.all_changes(before.at_bar_until, (_, _, _) => false)
}

fn baristas_arrive_by_taking_a_cup(before: State, after: State) -> Bool {
  after.at_bar_until.all_changes(before.at_bar_until, (id, old_until, _) => {
    old_until is not none or not after.cups.all_changes(before.cups, (_, _, new_cup) => {
      not (new_cup?.status is some(:making(barista_id, _)) and barista_id == id)
    })
  })
}

// ## Orders, drinks and turns

pub fn for_the_queue(before: State, after: State, edit tx: Tx) {
  kept_own_orders =
    tx.keeps_rule("an order is only ever its customer's", orders_are_own(before, after, tx.user_id))
  proved require kept_own_orders

  kept_hands = tx.keeps_rule(
    "only staff make drinks, and only they or its customer cancel one",
    cups_are_in_the_right_hands(before, after, tx.user_id, has_staff_role(tx)),
  )
  proved require kept_hands

  kept_steps = tx.keeps_rule(
    "a drink stays as it was ordered, and only moves forward",
    cups_only_move_forward(before, after),
  )
  proved require kept_steps

  kept_one_barista =
    tx.keeps_rule("two baristas never take the same drink", no_cup_is_taken_twice(before, after))
  proved require kept_one_barista

  kept_started = tx.keeps_rule(
    "a drink that's been started can't be canceled",
    no_started_cup_is_canceled(before, after),
  )
  proved require kept_started

  kept_next = tx.keeps_rule(
    "a barista can only take the drink that's next",
    only_the_next_cup_is_started(before, after),
  )
  proved require kept_next

  kept_turns = tx.keeps_rule("every turn is counted", every_turn_is_counted(before, after))
  proved require kept_turns

  kept_memory = tx.keeps_rule(
    "turns are only forgotten as the line comes round",
    turns_are_remembered(before, after, tx.now),
  )
  proved require kept_memory

  kept_small = tx.keeps_rule(
    "nobody goes on ordering drinks only to cancel them",
    canceled_cups_dont_pile_up(before, after, tx.now),
  )
  proved require kept_small
}

fn cups_only_move_forward(before: State, after: State) -> Bool {
  after.cups.all_changes(before.cups, (_, old_cup, new_cup) => {
    cup = new_cup else return false
    was = old_cup else return cup.status is :waiting
    was.status.may_become(cup.status) and cup == Cup { ..was, status: cup.status }
  })
}

// This and the next rule name the harm itself, so they don't rely on `may_become`.
fn no_cup_is_taken_twice(before: State, after: State) -> Bool {
  after.cups.all_changes(before.cups, (_, old_cup, new_cup) => {
    was = old_cup else return true
    was.status is :waiting or (new_cup is some(cup) and not cup.is_open())
  })
}

fn no_started_cup_is_canceled(before: State, after: State) -> Bool {
  after.cups.all_changes(before.cups, (_, old_cup, new_cup) => {
    new_cup?.status is not some(:canceled(_, _)) or old_cup?.status is some(:waiting)
  })
}

fn only_the_next_cup_is_started(before: State, after: State) -> Bool {
  after.cups.all_changes(before.cups, (id, _, new_cup) => {
    new_cup?.status is not some(:making(_, _)) or before.next_up()?.id == id
  })
}

fn every_turn_is_counted(before: State, after: State) -> Bool {
  after.cups.all_changes(before.cups, (id, _, new_cup) => {
    cup = new_cup else return true
    cup.status is not :making(_, _)
      or after.turns == before.turns_after_serving(Waiting { id, customer_id: cup.customer_id })
  })
}

fn turns_are_remembered(before: State, after: State, now: Moment) -> Bool {
  has_started_one = not after.cups.all_changes(before.cups, (_, _, new_cup) => {
    new_cup?.status is not some(:making(_, _))
  })

  served = after.turns.served
  has_started_one or served == before.turns.served or served == before.turns_at(now).served
}

fn cups_are_in_the_right_hands(before: State, after: State, user_id: Str, is_staff: Bool) -> Bool {
  after.cups.all_changes(before.cups, (id, _, new_cup) => {
    cup = new_cup else return false
    match cup.status {
      :waiting if cup.replaces is not none => is_staff
      :waiting => cup.customer_id == user_id or joining_drink(before, after, id) is not none
      :making(barista_id, _) => is_staff and barista_id == user_id
      :done(_) => is_staff
      :canceled(by_id, _) => by_id == user_id and (is_staff or cup.customer_id == user_id)
    }
  })
}

// Every cup is kept. All but those that their customer cancels have to wait for the staff, so this
// is what limits the rows that one customer can add in a day.
fn canceled_cups_dont_pile_up(before: State, after: State, now: Moment) -> Bool {
  after.cups.all_changes(before.cups, (id, old_cup, new_cup) => {
    cup = new_cup else return true
    old_cup is not none
      or cup.replaces is not none
      or joining_drink(before, after, id) is not none
      or before.withdrawn_since(cup.customer_id, now - 24h) < 500
  })
}

fn orders_are_own(before: State, after: State, user_id: Str) -> Bool {
  after.orders.all_changes(before.orders, (number, old_order, new_order) => {
    if reopens(before, after, number) { return true }
    if old_order is some(was) and was.customer_id != user_id { return false }
    order = new_order else return true
    order.customer_id == user_id or joining(before, after, number)?.customer_id == order.customer_id
  })
}

// ## Bookings

pub fn for_bookings(before: State, after: State, edit tx: Tx) {
  kept_bookings = tx.keeps_rule(
    "a booking keeps its customer and its drinks, and its notes are theirs",
    bookings_stay_as_booked(before, after),
  )
  proved require kept_bookings

  kept_own_bookings = tx.keeps_rule(
    "only its customer makes or moves a booking, and only they or staff cancel it",
    bookings_are_in_the_right_hands(before, after, tx.user_id, has_staff_role(tx)),
  )
  proved require kept_own_bookings

  kept_few = tx.keeps_rule(
    "nobody goes on booking drinks only to cancel them",
    canceled_bookings_dont_pile_up(before, after, tx.now),
  )
  proved require kept_few

  kept_fates = tx.keeps_rule(
    "a booking ends once, and is only missed 30 minutes after its time",
    bookings_end_once(before, after, tx.now),
  )
  proved require kept_fates

  kept_whole = tx.keeps_rule(
    "a booking joins whole and as booked, as an order that's placed at that moment",
    bookings_join_whole(before, after, tx.now),
  )
  proved require kept_whole

  kept_one_order =
    tx.keeps_rule("a booking is only ever one order", no_booking_is_ordered_twice(before, after))
  proved require kept_one_order
}

fn bookings_stay_as_booked(before: State, after: State) -> Bool {
  after.bookings.all_changes(before.bookings, (_, old_booking, new_booking) => {
    booking = new_booking else return false
    was = old_booking else return booking.drinks.all(
      drink => drink.note is none or drink.note?.owner == booking.customer_id
    )

    booking.customer_id == was.customer_id and booking.drinks == was.drinks
  })
}

fn bookings_are_in_the_right_hands(
  before: State,
  after: State,
  user_id: Str,
  is_staff: Bool,
) -> Bool {
  after.bookings.all_changes(before.bookings, (_, old_booking, new_booking) => {
    booking = new_booking else return false
    is_own = booking.customer_id == user_id
    if booking.fate is :canceled(by_id, _) and not (by_id == user_id and (is_own or is_staff)) {
      return false
    }

    is_own or old_booking?.at == booking.at
  })
}

// Every booking is kept, as every cup is.
fn canceled_bookings_dont_pile_up(before: State, after: State, now: Moment) -> Bool {
  after.bookings.all_changes(before.bookings, (_, old_booking, new_booking) => {
    booking = new_booking else return true
    old_booking is not none or before.withdrawn_since(booking.customer_id, now - 24h) < 500
  })
}

fn bookings_end_once(before: State, after: State, now: Moment) -> Bool {
  after.bookings.all_changes(before.bookings, (_, old_booking, new_booking) => {
    booking = new_booking else return false
    is_in_time = match booking.fate {
      :coming | :canceled(_, _) => true
      :joined(_) => booking.at - 2h <= now < booking.at + 30m
      :missed => now >= booking.at + 30m
    }

    is_in_time and (old_booking is none or old_booking?.fate is some(:coming))
  })
}

fn bookings_join_whole(before: State, after: State, now: Moment) -> Bool {
  after.bookings.all_changes(before.bookings, (id, _, new_booking) => {
    booking = new_booking else return false
    :joined(number) = booking.fate else return true
    not before.orders.has(number)
      and after.orders.get(number)
        == Order { customer_id: booking.customer_id, placed_at: now, booking_id: id }
      and has_every_drink(after, number, booking)
  })
}

fn has_every_drink(db: State, order_number: Int, booking: Booking) -> Bool {
  claim result == has_tray(db, order_number, booking.customer_id, booking.drinks)

  for position, drink in booking.drinks {
    id = cups.id_of(order_number, position)
    cup = Cup {
      order_number,
      customer_id: booking.customer_id,
      drink: drink.name,
      minutes: drink.minutes,
    }

    if db.cups.get(id) != cup { return false }
    if drink.note is some(note) and db.notes.get(id) != note { return false }
  }

  true
}

pub spec fn has_tray(db: State, order_number: Int, customer_id: Text, drinks: [TrayDrink]) -> Bool {
  every id: Int {
    position = id - order_number * 1000 - 1
    if 0 <= position < drinks.size {
      drink = drinks[position]
      db.cups.row(id)
          == Cup { order_number, customer_id, drink: drink.name, minutes: drink.minutes }
        and (drink.note is none or db.notes.row(id) == drink.note)
    }
  }
}

// This names the harm itself. A booking's fate has one number, so no second order can match it.
fn no_booking_is_ordered_twice(before: State, after: State) -> Bool {
  after.orders.all_changes(before.orders, (number, old_order, new_order) => {
    if old_order is some(was) { return new_order?.booking_id == was.booking_id }
    id = new_order?.booking_id else return true
    after.bookings.get(id)?.fate == some(:joined(number))
  })
}

// The booking that was saved earlier, and becomes this order in this change. A change may add its
// order and its drinks for someone other than its caller.
pub fn joining(before: State, after: State, order_number: Int) -> Booking? {
  id = try after.orders.get(order_number)?.booking_id
  was = try before.bookings.get(id)
  has_joined = after.bookings.get(id)?.fate == some(:joined(order_number))
  if was.fate is :coming and has_joined { was } else { none }
}

pub fn joining_drink(before: State, after: State, cup_id: Int) -> TrayDrink? {
  order_number = cups.order_number_in(cup_id)
  (try joining(before, after, order_number)).drinks.get(cup_id - cups.id_of(order_number, 0))
}

// ## Remakes

pub fn for_remakes(before: State, after: State, edit tx: Tx) {
  kept_asking = tx.keeps_rule(
    "only staff have a drink made again, within 15 minutes of when it was finished",
    remakes_are_asked_for_in_time(before, after, has_staff_role(tx), tx.now),
  )
  proved require kept_asking

  kept_one_remake = tx.keeps_rule(
    "a finished drink gets at most one replacement",
    no_cup_is_replaced_twice(before, after),
  )
  proved require kept_one_remake

  kept_likeness = tx.keeps_rule(
    "a replacement has the same order, customer, name, minutes and note",
    remakes_are_the_same_drink(before, after),
  )
  proved require kept_likeness
}

fn remakes_are_asked_for_in_time(before: State, after: State, is_staff: Bool, now: Moment) -> Bool {
  after.cups.all_changes(before.cups, (_, old_cup, new_cup) => {
    if old_cup is not none { return true }
    spilled_id = new_cup?.replaces else return true
    is_staff and before.cups.get(spilled_id)?.done_at() is some(at) and now < at + 15m
  })
}

fn no_cup_is_replaced_twice(before: State, after: State) -> Bool {
  after.cups.all_changes(before.cups, (_, old_cup, new_cup) => {
    if old_cup is some(was) { return new_cup?.replaces == was.replaces }
    spilled_id = new_cup?.replaces else return true
    after.cups.count_by(it => it.replaced, spilled_id) == 1
  })
}

fn remakes_are_the_same_drink(before: State, after: State) -> Bool {
  begin_alike = after.cups.all_changes(before.cups, (id, old_cup, new_cup) => {
    if old_cup is not none { return true }
    spilled_id = new_cup?.replaces else return true
    spilled = after.cups.get(spilled_id) else return false
    new_cup == Cup { ..spilled, status: :waiting, replaces: spilled_id }
      and after.notes.get(id) == after.notes.get(spilled_id)
  })

  // Other rules keep a cup and its note from changing, but not a note from being added.
  begin_alike and after.notes.all_changes(before.notes, (id, _, _) => {
    cup = before.cups.get(id) else return true
    cup.replaces is none and before.replacement_of(id) is none
  })
}

// This and the next say what a remake may change for someone other than its caller.
fn is_new_remake(before: State, after: State, cup_id: Int) -> Bool {
  not before.cups.has(cup_id) and after.cups.get(cup_id)?.replaces is not none
}

// The order gets a remake, and changes only in no longer being picked up.
fn reopens(before: State, after: State, order_number: Int) -> Bool {
  was = before.orders.get(order_number) else return false
  after.orders.get(order_number) == Order { ..was, is_picked_up: false }
    and not after.cups.all_changes(before.cups, (id, _, new_cup) => {
      not (is_new_remake(before, after, id) and new_cup?.order_number == order_number)
    })
}

// ## Rules that are proved, and never run

pub spec fn hold_without_checks(before: State, after: State) -> Bool {
  replacements_are_distinct(before, after)
    and turn_taking.takes_turns(before, after)
    and no_remake_goes_stale(before, after)
    and if before.is_valid() { new_cups_go_last(before, after) }
}

// The proof that a disabling keeps everyone else's order rests on this.
spec fn no_remake_goes_stale(before: State, after: State) -> Bool {
  if before.queue().has_no_stale_remake() { after.queue().has_no_stale_remake() }
}

// This names the harm itself, with no help from an index.
spec fn replacements_are_distinct(before: State, after: State) -> Bool {
  every id: Int {
    if before.cups.row(id) is none and after.cups.row(id)?.replaces is some(spilled_id) {
      every other: Int {
        other == id or after.cups.row(other)?.replaces != some(spilled_id)
      }
    }
  }
}

// The exception is that a remake goes before every cup that was ordered.
spec fn new_cups_go_last(before: State, after: State) -> Bool {
  every id: Int {
    if before.cups.row(id) is none and after.cups.row(id) is some(cup) {
      every other_id: Int {
        if before.cups.row(other_id) is some(other) {
          (id < other_id) == (cup.replaces is not none and other.replaces is none)
        }
      }
    }
  }
}
