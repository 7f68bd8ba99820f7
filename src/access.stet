// Who may see and do what. An export that's only for staff says so by taking `Staff`.
import calls
import server/backend { User }
import server/private_rows { Private }
import ./booked_trays { Booking }
import ./cups { Cup }
import ./roles { Role }
import ./state { Note, Order, State }

// Any user may see a cup, as they could on the counter.
pub fn cup(db: State, id: Int) -> Cup {
  db.cups.get(id) else fail calls.not_found("There's no such drink.")
}

pub fn cup_to_cancel(db: State, user: User, id: Int) -> Cup {
  found = cup(db, id)
  if found.customer_id != user.id and not is_staff(user) {
    fail calls.forbidden("That isn't your drink.")
  }

  found
}

pub fn is_own_order(db: State, user: User, number: Int) -> Bool {
  db.orders.get(number)?.customer_id == user.id
}

pub fn own_order(db: State, user: User, number: Int) -> Order {
  if db.orders.get(number) is some(order) and order.customer_id == user.id { return order }
  fail calls.not_found("You have no such order.")
}

pub fn latest_orders(db: State, user: User, count: Int) -> List<(Int, Order)> {
  db.orders.all_with_key(it => it.customer, user.id).reversed().limit(count).to_list()
}

// Another customer is told just what they would be if there were no such booking.
pub fn booking(db: State, user: User, id: Text) -> Booking {
  claim if succeeds {
    result.customer_id == user.id or user.role >= Role.staff.rank()
  }

  if db.bookings.get(id) is some(found) and (found.customer_id == user.id or is_staff(user)) {
    return found
  }

  fail calls.not_found("You have no such booking.")
}

pub fn booking_to_move(db: State, user: User, id: Text) -> Booking {
  found = booking(db, user, id)
  if found.customer_id != user.id {
    fail calls.forbidden("Only its customer can move a booking.")
  }

  found
}

// Those for after `start`, soonest first.
pub fn own_bookings(db: State, user: User, start: Moment) -> List<(Text, Booking)> {
  claim every (id, found) in result {
    db.bookings.row(id) == found and found.customer_id == user.id
  }

  db.bookings.all_by(it => it.listed).under(user.id).after((user.id, start)).to_list()
}

// Gives "" if the cup has no note, or if it isn't for this user to read.
pub fn note_on(db: State, user: User, cup_id: Int) -> Text {
  claim result == "" or db.notes.row(cup_id)?.owner == user.id or user.role >= Role.staff.rank()

  stored = db.notes.get(cup_id) else return ""
  read_note(user, stored) else ""
}

pub spec fn is_note_on(db: State, user: User, cup_id: Int, text: Text) -> Bool {
  stored = db.notes.row(cup_id) else return text == ""
  text == (read_note(user, stored) else "")
}

pub fn read_note(user: User, stored: Private<Note>) -> read Note? {
  from stored

  claim if result is not none { stored.owner == user.id or user.role >= Role.staff.rank() }
  claim if stored.owner == user.id { result is not none }

  stored.read(private_rows.read_as(if is_staff(user) { stored.owner } else { user.id }))
}

fn is_staff(user: User) -> Bool { user.role >= Role.staff.rank() }
