// Proves that adding someone else's note changes nothing in the queue or the quote that a customer
// is sent, or in a refusal, and that a booking changes nothing in the queue. Nothing calls this
// code. access.tests tries the other calls.
import server/backend { Now, User }
import server/private_rows { Private }
import ./booked_trays { Booking }
import ./orders
import ./queue
import ./roles { Role }
import ./state { Note, State }
import ./trays { Line }

type Outcome<T, E> = replied(T) | refused(E)

fn outcome<T, E>(ask: fn() -> T fails E) -> Outcome<T, E> {
  :replied(ask() catch refusal { return :refused(refusal) })
}

fn is_new_secret(db: State, user: User, cup_id: Int, note: Private<Note>) -> Bool {
  note.owner != user.id and user.role < Role.staff.rank() and not db.notes.has(cup_id)
}

pub fn board_hides_note(
  edit db: State,
  user: User,
  now: Now,
  cup_id: Int,
  note: Private<Note>,
) -> ProofOnly<Bool> fails nothing {
  claim result

  if not is_new_secret(db, user, cup_id, note) { return proof_only(true) }
  before = outcome(() => queue.board(user, db, now))
  db.notes.put(cup_id, note)
  after = outcome(() => queue.board(user, db, now))
  proof_only(identical(before, after))
}

pub fn quote_hides_note(
  edit db: State,
  user: User,
  now: Now,
  lines: List<Line>,
  cup_id: Int,
  note: Private<Note>,
) -> ProofOnly<Bool> fails nothing {
  claim result

  if not is_new_secret(db, user, cup_id, note) { return proof_only(true) }
  before = outcome(() => orders.quote(user, db, now, lines))
  db.notes.put(cup_id, note)
  after = outcome(() => orders.quote(user, db, now, lines))
  proof_only(identical(before, after))
}

pub fn board_hides_booking(
  edit db: State,
  user: User,
  now: Now,
  id: Text,
  booking: Booking,
) -> ProofOnly<Bool> fails nothing {
  claim result

  before = outcome(() => queue.board(user, db, now))
  db.bookings.put(id, booking)
  after = outcome(() => queue.board(user, db, now))
  proof_only(identical(before, after))
}
