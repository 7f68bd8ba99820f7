// What customers and staff do with bookings.
import calls { Seen }
import fields { Fields }
import server/backend { Now, Staff, Tx, User }
import ../share/requests { RequestId }
import ./access
import ./account
import ./booked_trays { Booking, Fate }
import ./schedule
import ./sent_trays
import ./state { State }
import ./trays { Line }

const max_ahead = 168h

pub data BookedLine { drink: Text, note: Text, quantity: Int }

pub type Stage = coming | canceled | missed

// `minutes` is what its drinks take in all.
pub data ListedBooking {
  key id: Text,
  customer: Text,
  at: Moment,
  lines: List<BookedLine>,
  minutes: Int,
  stage: Stage,
}

pub Stage is Fields
pub BookedLine is Fields
pub ListedBooking is Fields

// Returns the booking's id.
export mutation book(
  user: User,
  edit db: State,
  edit tx: Tx,
  lines: List<Line>,
  at: Moment,
  request: RequestId? = none,
) -> Text {
  claim if succeeds { schedule.gives_no_priority(old db, db, tx.now) }

  // It has as many drinks as were asked for, and they fit within the limit.
  spec asked = lines.sum(line => line.quantity)
  claim if succeeds {
    db.bookings.row(result) is some(booking)
      and (booking.customer_id, booking.at, booking.drinks.size) == (user.id, at, asked)
      and tx.now < at <= tx.now + 168h
  }

  claim if succeeds {
    waiting = (old db).queue().waiting.count(drink => drink.customer_id == user.id)
    waiting + (old db).booked_by(user.id) + asked <= 50
  }

  claim if succeeds {
    sent_trays.is_first_try(old db, db, user.id, request, :booking(at))
  }

  sent_trays.record(edit db, user.id, request, :booking(at))
  drinks = trays.drinks_on_tray(db, user, lines, tx.now)
  check_time(at, tx.now)
  id = tx.new_id()
  db.bookings.insert(id, Booking { customer_id: user.id, at, drinks })
  schedule.look(edit db, tx.now)
  id
}

export mutation move(
  user: User,
  edit db: State,
  edit tx: Tx,
  id: Text,
  at: Moment,
  _request: RequestId? = none,
) {
  claim if succeeds { schedule.gives_no_priority(old db, db, tx.now) }
  claim if succeeds {
    db.bookings.row(id)?.at == at and tx.now < at <= tx.now + 168h
  }

  booking = access.booking_to_move(db, user, id)
  check_can_move(booking, tx.now)
  check_time(at, tx.now)
  db.bookings.put(id, Booking { ..booking, at })
  schedule.look(edit db, tx.now)
}

export mutation cancel(user: User, edit db: State, edit tx: Tx, seen: Seen<ListedBooking>) {
  // Nobody is told that a booking was canceled when it has joined, or still could.
  claim if succeeds {
    db.bookings.row(seen.value.id)?.fate is some(:canceled(_, _))
  }

  claim identical(db.cups, old db.cups) and db.turns == old db.turns

  id = seen.value.id
  booking = access.booking(db, user, id)
  if booking.fate is :canceled(_, _) { return }

  check_is_coming(booking.fate, "canceled")
  seen.check_unchanged(
    listed(db, user, id, booking),
    message: "That booking has just been moved, so it wasn't canceled.",
  )
  db.bookings.put(id, Booking { ..booking, fate: :canceled(user.id, tx.now) })
}

// Just after an outage, the look that marks a booking as missed may not have been made yet.
fn check_can_move(booking: Booking, now: Moment) {
  is_missed = booking.fate is :coming and booking.is_too_late(now)
  check_is_coming(if is_missed { :missed } else { booking.fate }, "moved")
}

fn check_is_coming(fate: Fate, refused: Str) {
  reason: Text = match fate {
    :coming => return
    :joined(number) => "has joined the queue as order #{number}"
    :canceled(_, _) => "has been canceled"
    :missed => "was missed"
  }

  fail calls.invalid("That booking {reason}, so it can't be {refused}.")
}

fn check_time(at: Moment, now: Moment) {
  if at <= now {
    fail calls.invalid("Choose a time that's later than now.", field: "at")
  }

  if at > now + max_ahead {
    fail calls.invalid("You can book up to seven days ahead.", field: "at")
  }

  if at != at.round_down(1m) { fail calls.invalid("Choose a whole minute.", field: "at") }
}

// Soonest first.
export query mine(user: User, db: State, now: Now) -> List<ListedBooking> {
  claim succeeds and every shown in result { db.bookings.row(shown.id)?.customer_id == user.id }

  access.own_bookings(db, user, now - 24h).map(((id, booking)) => listed(db, user, id, booking))
}

// Everyone's that are still to join, soonest first.
export query coming(staff: Staff, db: State) -> List<ListedBooking> {
  db.bookings
    .all_by(it => it.coming)
    .to_list()
    .map(((id, booking)) => listed(db, User.of_staff(staff), id, booking))
}

fn listed(db: State, user: User, id: Text, booking: Booking) -> ListedBooking {
  claim result.id == id

  var counts = Map<(Text, Text), Int>()
  for drink in booking.drinks {
    note: Text = if drink.note is some(stored) {
      access.read_note(user, stored) else ""
    } else {
      ""
    }

    counts.get_or_insert((drink.name, note), 0) += 1
  }

  ListedBooking {
    id,
    customer: account.name_of(db, booking.customer_id),
    at: booking.at,
    lines: counts.map(((drink, note), quantity) => BookedLine { drink, note, quantity }),
    minutes: booking.minutes(),
    stage: match booking.fate {
      :coming | :joined(_) => :coming
      :canceled(_, _) => :canceled
      :missed => :missed
    },
  }
}
