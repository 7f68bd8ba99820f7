// What the server saves, and the rules that it follows. Rows are held in memory, and each change is
// synced to a log on disk before the reply is sent.
part lookups/queue, lookups/orders, lookups/bookings, lookups/limits, lookups/bar

import server/members
import server/private_rows { Private }
import server/saved_state
import server/store
import ../share/limits { max_note_length }
import ../share/requests { RequestId }
import ./booked_trays { Booking, BookingIndexes }
import ./booking_rules
import ./cups { Cup, CupIndexes, Status }
import ./fairness { Turns, Waiting }
import ./forecast { Forecast }
import ./queue_rules
import ./queue_spec { Queue, is_oldest_first }
import ./remake_rules
import ./roles { Role }
import ./rush { Rush }
import ./turn_taking

// A form shows the message that follows each `where`.
pub type UserName = Text
  where not it.is_blank() and it.char_count() <= 100, "Enter a name of up to 100 characters."

pub type DrinkName = Text
  where not it.is_blank() and it.char_count() <= 40, "Enter a name of up to 40 characters."

pub type Minutes = Int where 1 <= it <= 30, "Enter from 1 to 30 minutes."

pub type Note = Text where it.char_count() <= max_note_length, "That note is too long."

pub data Drink { name: DrinkName, minutes: Minutes, is_sold_out: Bool = false }

pub data Order {
  customer_id: Text,
  placed_at: Moment,
  is_picked_up: Bool = false,
  booking_id: Text? = none,  // if it joined the queue as a booking
}

pub data OrderIndexes { customer: store.Index<Text> }

pub OrderIndexes is store.Indexes<Int, Order> {
  fn add_keys(edit self, _number: Int, order: Order) { @customer.add(order.customer_id) }
}

pub type State {
  // By user id. Show these to others, and not email addresses.
  pub names: store.Table<Text, UserName> = store.Table(),
  pub menu: store.Table<Text, Drink> = store.Table(),  // by id

  // Orders are numbered from 1 as they come in, and are never removed.
  pub orders: store.Table<Int, Order, store.InMemory, OrderIndexes> = store.Table(),
  pub cups: store.Table<Int, Cup, store.InMemory, CupIndexes> = store.Table(),

  // By cup id. They're private, since one may name an allergy.
  pub notes: store.Table<Int, Private<Note>> = store.Table(),

  // By id, which sorts as they were booked. They're never removed.
  pub bookings: store.Table<Text, Booking, store.InMemory, BookingIndexes> = store.Table(),

  // The trays that were ordered or booked, by customer, request and purpose (sent_trays.stet).
  pub sent_trays: store.Table<(Text, RequestId, Moment), ()> = store.Table(),

  // When each barista stops counting in estimates, if nothing more is heard from them.
  pub at_bar_until: store.Table<Text, Moment> = store.Table(),

  pub turns: Turns = Turns {},
  pub remake_count: Size = 0,
  last_busy: Moment = Moment.epoch(),  // when a drink was last finished
}

pub State is store.Tables

pub fn State.set_status(edit self, cup_id: Int, status: Status) {
  cup = @cups.get(cup_id) else panic("cups are never removed")
  @cups.put(cup_id, Cup { ..cup, status })
}

// Whether this id is lower than any that the next order's cups will get, or the next remake.
fn State.has_given_out(self, cup_id: Int, cup: Cup) -> Bool {
  if cup.replaces is none {
    return cup_id >= 0 and cups.order_number_in(cup_id) <= @orders.size()
  }

  cup_id < 0 and cup_id < cups.first_remake_id + @remake_count
}

pub spec fn State.is_valid(self) -> Bool {
  every id: Int {
    if @cups.row(id) is some(cup) { @has_given_out(id, cup) }
  }
}

pub proof fn new_state_is_valid() { claim State {}.is_valid() }

pub const database = saved_state.Database<State>.new()

// Users sign in with an email address that they've shown is theirs. Their session is in a cookie.
pub const store_options: saved_state.Options = saved_state.Options {
  members: members.Options {
    token_transport: :cookie,
    names: :confirmed_emails,
    // So that an admin who leaves can be removed by another.
    top_role: Role.admin.rank(),
  },
}

pub State is saved_state.Stored {
  keeps_members = true
  keeps_jobs = true
  staff_role = Role.staff.rank()  // The lowest rank for an export that takes `Staff`.

  fn add_to_change(before: State, edit after: State, edit tx: saved_state.Tx) {
    none_is_done = after.cups.all_changes(before.cups, (_, _, cup) => cup?.done_at() is none)
    if not none_is_done { after.last_busy = tx.now }
  }

  // This runs after every change, whichever mutation or job made it. If a rule is broken,
  // nothing is saved. state.tests breaks each on purpose.
  fn rules(before: State, after: State, edit tx: saved_state.Tx) {
    State {
      names,
      menu,
      notes,
      at_bar_until,
      sent_trays,
      orders: _,
      cups: _,
      bookings: _,
      turns: _,
      remake_count: _,
      last_busy: _,
    } = after

    is_staff = tx.role >= Role.staff.rank()

    only_own_name = names.all_changes(before.names, (member_id, _, _) => member_id == tx.user_id)
    tx.guard_rule("only staff can set someone else's name", only_own_name or is_staff)

    is_same_menu = menu.all_changes(before.menu, (_, _, _) => false)
    kept_menu = tx.keeps_rule("only staff change the menu", is_same_menu or is_staff)
    proved require kept_menu

    only_own_notes = notes.all_changes(before.notes, (cup_id, old_note, new_note) => {
      note = new_note else return false
      is_callers = note.owner == tx.user_id and after.cups.get(cup_id)?.customer_id == tx.user_id
      is_booked = booking_rules.joining_drink(before, after, cup_id)?.note == note
      old_note is none
        and (is_callers or is_booked or remake_rules.is_new_remake(before, after, cup_id))
    })

    kept_notes = tx.keeps_rule("a note is its customer's, and is never changed", only_own_notes)
    proved require kept_notes

    only_own_trays = sent_trays.all_changes(before.sent_trays, ((customer_id, _, _), was, _) => {
      was is none and customer_id == tx.user_id
    })

    kept_trays =
      tx.keeps_rule("only its customer sends a tray, and it's never forgotten", only_own_trays)
    proved require kept_trays

    is_same_crew = at_bar_until.all_changes(before.at_bar_until, (_, _, _) => false)
    kept_crew = tx.keeps_rule("only staff say who is at the bar", is_same_crew or is_staff)
    proved require kept_crew

    kept_arrivals = tx.keeps_rule(
      "a barista only comes to the bar by taking a drink",
      queue_rules.baristas_arrive_by_taking_a_cup(before, after),
    )
    proved require kept_arrivals

    kept_own_orders = tx.keeps_rule(
      "an order is only ever its customer's",
      queue_rules.orders_are_own(before, after, tx.user_id),
    )
    proved require kept_own_orders

    kept_hands = tx.keeps_rule(
      "only staff make drinks, and only they or its customer cancel one",
      queue_rules.cups_are_in_the_right_hands(before, after, tx.user_id, is_staff),
    )
    proved require kept_hands

    kept_steps = tx.keeps_rule(
      "a drink stays as it was ordered, and only moves forward",
      queue_rules.cups_only_move_forward(before, after),
    )
    proved require kept_steps

    kept_one_barista = tx.keeps_rule(
      "two baristas never take the same drink",
      queue_rules.no_cup_is_taken_twice(before, after),
    )
    proved require kept_one_barista

    kept_started = tx.keeps_rule(
      "a drink that's been started can't be canceled",
      queue_rules.no_started_cup_is_canceled(before, after),
    )
    proved require kept_started

    kept_next = tx.keeps_rule(
      "a barista can only take the drink that's next",
      queue_rules.only_the_next_cup_is_started(before, after),
    )
    proved require kept_next

    kept_turns =
      tx.keeps_rule("every turn is counted", queue_rules.every_turn_is_counted(before, after))
    proved require kept_turns

    kept_memory = tx.keeps_rule(
      "turns are only forgotten as the line comes round",
      queue_rules.turns_are_remembered(before, after, tx.now),
    )
    proved require kept_memory

    kept_small = tx.keeps_rule(
      "nobody goes on ordering drinks only to cancel them",
      queue_rules.canceled_cups_dont_pile_up(before, after, tx.now),
    )
    proved require kept_small

    kept_bookings = tx.keeps_rule(
      "a booking keeps its customer and its drinks, and its notes are theirs",
      booking_rules.bookings_stay_as_booked(before, after),
    )
    proved require kept_bookings

    kept_own_bookings = tx.keeps_rule(
      "only its customer makes or moves a booking, and only they or staff cancel it",
      booking_rules.bookings_are_in_the_right_hands(before, after, tx.user_id, is_staff),
    )
    proved require kept_own_bookings

    kept_few = tx.keeps_rule(
      "nobody goes on booking drinks only to cancel them",
      booking_rules.canceled_bookings_dont_pile_up(before, after, tx.now),
    )
    proved require kept_few

    kept_fates = tx.keeps_rule(
      "a booking ends once, and is only missed 30 minutes after its time",
      booking_rules.bookings_end_once(before, after, tx.now),
    )
    proved require kept_fates

    kept_whole = tx.keeps_rule(
      "a booking joins whole and as booked, as an order that's placed at that moment",
      booking_rules.bookings_join_whole(before, after, tx.now),
    )
    proved require kept_whole

    kept_one_order = tx.keeps_rule(
      "a booking is only ever one order",
      booking_rules.no_booking_is_ordered_twice(before, after),
    )
    proved require kept_one_order

    kept_asking = tx.keeps_rule(
      "only staff have a drink made again, within 15 minutes of when it was finished",
      remake_rules.remakes_are_asked_for_in_time(before, after, is_staff, tx.now),
    )
    proved require kept_asking

    kept_one_remake = tx.keeps_rule(
      "a finished drink gets at most one replacement",
      remake_rules.no_cup_is_replaced_twice(before, after),
    )
    proved require kept_one_remake

    kept_likeness = tx.keeps_rule(
      "a replacement has the same order, customer, name, minutes and note",
      remake_rules.remakes_are_the_same_drink(before, after),
    )
    proved require kept_likeness

    // The tests that break a rule on purpose skip the proofs. package.stet lets no other code.
    if not tx.skips_proof {
      proved require remake_rules.replacements_are_distinct(before, after)
      proved require turn_taking.takes_turns(before, after)
      proved require if before.is_valid() { queue_rules.new_cups_go_last(before, after) }
    }
  }

  // These are also tested at a start, on rows that another release saved.
  fn invariants(before: State, after: State, edit checks: saved_state.Checks) {
    checks.guard_rule("orders are never removed", after.orders.size() >= before.orders.size())

    checks.guard_rule("remakes are never uncounted", after.remake_count >= before.remake_count)

    are_numbered = after.cups.all_changes(before.cups, (id, _, new_cup) => {
      new_cup is some(cup) and after.has_given_out(id, cup)
    })

    checks.guard_rule("a cup's id is from an order or a remake that was asked for", are_numbered)
    prove if checks.have_passed() { are_numbered }
    prove if before.is_valid() and checks.have_passed() {
      every id: Int {
        after.cups.row(id) == before.cups.row(id)
          or (after.cups.row(id) is some(cup) and after.has_given_out(id, cup))
      }
    }

    proved require if before.is_valid() and checks.have_passed() { after.is_valid() }
  }
}
