// The record of which trays have been ordered or booked, so that a repeated try is saved only once.
// The page only knows of an earlier try until it's reloaded or leaves the screen, and a tray lasts
// longer than that.
import calls
import ../share/requests { RequestId, already_sent }
import ./state { State }

// The same request for another purpose is a new one.
pub type Purpose = order | booking(at: Moment)

// Refuses a request that has already been recorded.
pub fn record(edit db: State, customer_id: Text, request: RequestId?, purpose: Purpose) {
  id = request else return
  key = (customer_id, id, purpose.as_saved())
  if db.sent_trays.has(key) {
    fail calls.invalid("That was the same as your earlier try, so it's been saved only once.")
      .with_code(already_sent)
  }

  db.sent_trays.insert(key, ())
}

// The saved keys end in a time, so an order is given one that nobody can book.
fn Purpose.as_saved(self) -> Moment {
  if self is :booking(at) { at } else { Moment.epoch() }
}

pub spec fn is_first_try(
  before: State,
  after: State,
  customer_id: Text,
  request: RequestId?,
  purpose: Purpose,
) -> Bool {
  id = request else return true
  key = (customer_id, id, if purpose is :booking(at) { at } else { Moment.epoch() })
  before.sent_trays.row(key) is none and after.sent_trays.row(key) is not none
}
