// What customers and staff do with bookings.
import calls
import fields { Fields }
import server/backend { Now, Staff, Tx, User }
import ./access
import ./account
import ./booked_trays { Booking }
import ./orders { Line }
import ./schedule
import ./state { State }

const max_ahead = 168h

pub data BookedLine { drink: Text, note: Text, quantity: Int }

pub type Stage = coming | missed

// `minutes` is what its drinks take in all.
pub data ListedBooking {
  key id: Text,
  customer: Text,
  at: Moment,
  lines: List<BookedLine>,
  minutes: Int,
  stage: Stage,
}

pub Stage is Fields
pub BookedLine is Fields
pub ListedBooking is Fields

// Returns the booking's id.
export mutation book(
  user: User,
  edit db: State,
  edit tx: Tx,
  lines: List<Line>,
  at: Moment,
) -> Text {
  drinks = orders.drinks_on_tray(db, user, lines, tx.now)
  check_time(at, tx.now)
  id = tx.new_id()
  db.bookings.insert(id, Booking { customer_id: user.id, at, drinks })
  schedule.look(edit db, tx.now)
  id
}

fn check_time(at: Moment, now: Moment) {
  if at <= now {
    fail calls.invalid("Choose a time that's later than now.", field: "at")
  }

  if at > now + max_ahead {
    fail calls.invalid("You can book up to seven days ahead.", field: "at")
  }

  if at != at.round_down(1m) { fail calls.invalid("Choose a whole minute.", field: "at") }
}

// Soonest first.
export query mine(user: User, db: State, now: Now) -> List<ListedBooking> {
  access.own_bookings(db, user, now - 24h).map(((id, booking)) => listed(db, user, id, booking))
}

// Everyone's that are still to join, soonest first.
export query coming(staff: Staff, db: State) -> List<ListedBooking> {
  db.bookings
    .all_by(it => it.coming)
    .to_list()
    .map(((id, booking)) => listed(db, User.of_staff(staff), id, booking))
}

fn listed(db: State, user: User, id: Text, booking: Booking) -> ListedBooking {
  var counts = Map<(Text, Text), Int>()
  for drink in booking.drinks {
    note: Text = if drink.note is some(stored) {
      access.read_note(user, stored) else ""
    } else {
      ""
    }

    counts.get_or_insert((drink.name, note), 0) += 1
  }

  ListedBooking {
    id,
    customer: account.name_of(db, booking.customer_id),
    at: booking.at,
    lines: counts.map(((drink, note), quantity) => BookedLine { drink, note, quantity }),
    minutes: booking.drinks.sum(drink => Int(drink.minutes)),
    stage: if booking.fate is :missed { :missed } else { :coming },
  }
}
