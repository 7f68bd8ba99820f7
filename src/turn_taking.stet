// Proves that nobody gets a second turn while someone is left waiting, over any history of the
// saved data. `State.rules` shows that every change, whichever call makes it, `takes_turns`.
import ./fairness { Waiting }
import ./queue_spec { after_turn, place_in }
import ./state { State }

pub spec fn starts(before: State, after: State, drink: Waiting) -> Bool {
  before.is_waiting(drink) and after.cups.row(drink.id)?.status is some(:making(_, _) | :done(_))
}

// Only the next drink is started. Nothing else changes the turns, apart from a rest.
pub spec fn takes_turns(before: State, after: State) -> Bool {
  queue = before.queue()
  is_in_turn = every drink in queue.waiting {
    if starts(before, after, drink) {
      queue.is_next(drink) and after.turns.served == after_turn(queue.served, drink.customer_id)
    }
  }

  is_in_turn
    and (after.turns == before.turns
      or after.turns.served == queue.after_rest().served
      or any drink in queue.waiting { starts(before, after, drink) })
}

spec fn leaves_waiting(before: State, after: State, customer_id: Text) -> Bool {
  waiting = before.queue().waiting
  (any drink in waiting { drink.customer_id == customer_id }) and every drink in waiting {
    drink.customer_id != customer_id or not starts(before, after, drink)
  }
}

// `history` is the saved data after each of a run of changes, none of which serves `patient`.
spec fn is_wait_of(patient: Text, history: [State]) -> Bool {
  every i in 1..history.size {
    takes_turns(history[i - 1], history[i]) and leaves_waiting(history[i - 1], history[i], patient)
  }
}

// Any two drinks that are started while someone is left waiting are for different customers.
pub proof fn nobody_is_served_twice(
  history: [State],
  patient: Text,
  first: Waiting,
  last: Waiting,
) {
  require history.size >= 2, is_wait_of(patient, history)
  require starts(history[0], history[1], first)
  require starts(history[history.size - 2], history[history.size - 1], last)
  claim first == last or first.customer_id != last.customer_id

  if history.size > 2 { stays_behind(history, patient, first, history.size - 2) }
}

proof fn stays_behind(history: [State], patient: Text, first: Waiting, at: Int) {
  require 1 <= at < history.size, is_wait_of(patient, history)
  require starts(history[0], history[1], first)

  spec served = history[at].turns.served
  claim place_in(served, first.customer_id) > place_in(served, patient)

  if at == 1 {
    queue_spec.moves_up(history[0].turns.served, first.customer_id, patient)
  } else {
    stays_behind(history, patient, first, at - 1)
    keeps_order(history[at - 1], history[at], patient, first.customer_id)
  }
}

proof fn keeps_order(before: State, after: State, patient: Text, other_id: Text) {
  require takes_turns(before, after), leaves_waiting(before, after, patient)
  require place_in(before.turns.served, other_id) > place_in(before.turns.served, patient)
  claim place_in(after.turns.served, other_id) > place_in(after.turns.served, patient)

  queue_spec.rest_keeps_order(before.queue(), other_id)
  if before.queue().waiting.first_where(drink => starts(before, after, drink)) is some(started) {
    queue_spec.moves_up(before.turns.served, started.customer_id, patient)
  }
}
