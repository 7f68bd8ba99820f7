// What the server saves, and the rules that it follows. Rows are held in memory, and each change is
// synced to a log on disk before the reply is sent.
part lookups/queue, lookups/orders, lookups/bookings, lookups/limits, lookups/bar

import server/members
import server/private_rows { Private }
import server/saved_state
import server/store
import ../share/limits { max_note_length }
import ../share/requests { RequestId }
import ./booked_trays { Booking, BookingIndexes }
import ./cups { Cup, CupIndexes, Status }
import ./fairness { Turns, Waiting }
import ./forecast { Forecast }
import ./queue_spec { Queue, is_oldest_first }
import ./roles { Role }
import ./rules
import ./rush { Rush }

// A form shows the message that follows each `where`.
pub type UserName = Text
  where not it.is_blank() and it.char_count() <= 100, "Enter a name of up to 100 characters."

pub type DrinkName = Text
  where not it.is_blank() and it.char_count() <= 40, "Enter a name of up to 40 characters."

pub type Minutes = Int where 1 <= it <= 30, "Enter from 1 to 30 minutes."

pub type Note = Text where it.char_count() <= max_note_length, "That note is too long."

pub data Drink { name: DrinkName, minutes: Minutes, is_sold_out: Bool = false }

pub data Order {
  customer_id: Text,
  placed_at: Moment,
  is_picked_up: Bool = false,
  booking_id: Text? = none,  // if it joined the queue as a booking
}

pub data OrderIndexes { customer: store.Index<Text> }

pub OrderIndexes is store.Indexes<Int, Order> {
  fn add_keys(edit self, _number: Int, order: Order) { @customer.add(order.customer_id) }
}

pub type State {
  // By user id. Show these to others, and not email addresses.
  pub names: store.Table<Text, UserName> = store.Table(),
  pub menu: store.Table<Text, Drink> = store.Table(),  // by id

  // Orders are numbered from 1 as they come in, and are never removed.
  pub orders: store.Table<Int, Order, store.InMemory, OrderIndexes> = store.Table(),
  pub cups: store.Table<Int, Cup, store.InMemory, CupIndexes> = store.Table(),

  // By cup id. They're private, since one may name an allergy.
  pub notes: store.Table<Int, Private<Note>> = store.Table(),

  // By id, which sorts as they were booked. They're never removed.
  pub bookings: store.Table<Text, Booking, store.InMemory, BookingIndexes> = store.Table(),

  // The trays that were ordered or booked, by customer, request and purpose (sent_trays.stet).
  pub sent_trays: store.Table<(Text, RequestId, Moment), ()> = store.Table(),

  // When each barista stops counting in estimates, if nothing more is heard from them.
  pub at_bar_until: store.Table<Text, Moment> = store.Table(),

  pub turns: Turns = Turns {},
  pub remake_count: Size = 0,
  last_busy: Moment = Moment.epoch(),  // when a drink was last finished
}

pub State is store.Tables

pub fn State.set_status(edit self, cup_id: Int, status: Status) {
  cup = @cups.get(cup_id) else panic("cups are never removed")
  @cups.put(cup_id, Cup { ..cup, status })
}

// Whether this id is lower than any that the next order's cups will get, or the next remake.
fn State.has_given_out(self, cup_id: Int, cup: Cup) -> Bool {
  if cup.replaces is none {
    return cup_id >= 0 and cups.order_number_in(cup_id) <= @orders.size()
  }

  cup_id < 0 and cup_id < cups.first_remake_id + @remake_count
}

pub spec fn State.is_valid(self) -> Bool {
  every id: Int {
    if @cups.row(id) is some(cup) { @has_given_out(id, cup) }
  }
}

pub proof fn new_state_is_valid() {
  claim State {}.is_valid() and State {}.queue().has_no_stale_remake()
}

pub const database = saved_state.Database<State>.new()

// Users sign in with an email address that they've shown is theirs. Their session is in a cookie.
pub const store_options: saved_state.Options = saved_state.Options {
  members: members.Options {
    token_transport: :cookie,
    names: :confirmed_emails,
    // So that an admin who leaves can be removed by another.
    top_role: Role.admin.rank(),
  },
}

pub State is saved_state.Stored {
  keeps_members = true
  keeps_jobs = true
  staff_role = Role.staff.rank()  // The lowest rank for an export that takes `Staff`.

  fn add_to_change(before: State, edit after: State, edit tx: saved_state.Tx) {
    none_is_done = after.cups.all_changes(before.cups, (_, _, cup) => cup?.done_at() is none)
    if not none_is_done { after.last_busy = tx.now }
  }

  // This runs after every change, whichever mutation or job made it. If a rule is broken,
  // nothing is saved. They're all in rules.stet.
  fn rules(before: State, after: State, edit tx: saved_state.Tx) {
    // A new field won't compile until it's listed here, so that its rules aren't forgotten.
    State {
      names: _,
      menu: _,
      notes: _,
      at_bar_until: _,
      sent_trays: _,
      orders: _,
      cups: _,
      bookings: _,
      turns: _,
      remake_count: _,
      last_busy: _,
    } = after

    rules.for_records(before, after, edit tx)
    rules.for_the_queue(before, after, edit tx)
    rules.for_bookings(before, after, edit tx)
    rules.for_remakes(before, after, edit tx)

    // The tests that break a rule on purpose skip the proofs. package.stet lets no other code.
    if not tx.skips_proof {
      proved require rules.hold_without_checks(before, after)
    }
  }

  // These are also tested at a start, on rows that another release saved.
  fn invariants(before: State, after: State, edit checks: saved_state.Checks) {
    checks.guard_rule("orders are never removed", after.orders.size() >= before.orders.size())

    checks.guard_rule("remakes are never uncounted", after.remake_count >= before.remake_count)

    are_numbered = after.cups.all_changes(before.cups, (id, _, new_cup) => {
      new_cup is some(cup) and after.has_given_out(id, cup)
    })

    checks.guard_rule("a cup's id is from an order or a remake that was asked for", are_numbered)
    prove if checks.have_passed() { are_numbered }
    prove if before.is_valid() and checks.have_passed() {
      every id: Int {
        after.cups.row(id) == before.cups.row(id)
          or (after.cups.row(id) is some(cup) and after.has_given_out(id, cup))
      }
    }

    proved require if before.is_valid() and checks.have_passed() { after.is_valid() }
  }
}
