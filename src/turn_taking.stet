// Proves that nobody gets a second turn while someone is left waiting, over any history of the
// saved data. `State.rules` shows that every change, whichever call makes it, `takes_turns`.
import ./fairness { Waiting }
import ./queue_spec { Queue, Wait, place_in, remakes_stay_behind }
import ./state { State }

pub spec fn starts(before: State, after: State, drink: Waiting) -> Bool {
  before.is_waiting(drink) and after.cups.row(drink.id)?.status is some(:making(_, _) | :done(_))
}

// Only the next drink is started. Nothing else changes the line, apart from a rest, or lets a
// remake pass someone who is owed a turn.
pub spec fn takes_turns(before: State, after: State) -> Bool {
  queue = before.queue()
  is_in_turn = every drink in queue.waiting {
    if starts(before, after, drink) {
      queue.is_next(drink)
        and after.turns.served == queue.after_starting(drink).served
        and after.turns.waits() == queue.after_starting(drink).remakes
    }
  }

  keeps_line = after.turns.served == queue.served or after.turns.served == queue.after_rest().served
  keeps_remakes = after.turns.waits() == queue.remakes or remakes_still_wait(queue, after.queue())
  is_in_turn
    and ((keeps_line and keeps_remakes)
      or any drink in queue.waiting { starts(before, after, drink) })
}

pub spec fn remakes_still_wait(before: Queue, after: Queue) -> Bool {
  opaque

  every customer_id: Text {
    every other_id: Text {
      if has_drink(before, other_id)
          and has_drink(after, other_id)
          and place_in(after.served, customer_id) > place_in(after.served, other_id)
          and remakes_stay_behind(before.remakes, customer_id, other_id) {
        remakes_stay_behind(after.remakes, customer_id, other_id)
      }
    }
  }
}

pub proof fn canceling_keeps_waits(before: Queue, longer: [Wait], after: Queue) {
  require queue_spec.keeps_every_wait(before.remakes, longer)
  require after.remakes == queue_spec.waits_after_canceling(longer, after.waiting)
  claim remakes_still_wait(before, after)

  prove every remake in longer {
    any was in before.remakes {
      was.drink == remake.drink
        and every id in was.customers_ahead { remake.customers_ahead.has(id) }
    }
  }
}

pub proof fn remake_keeps_waits(before: Queue, added: Waiting, after: Queue) {
  require after.remakes == Queue { ..before, served: after.served }.with_remake(added).remakes
  claim remakes_still_wait(before, after)

  unfold Queue { ..before, served: after.served }.with_remake(added)
}

spec fn has_drink(queue: Queue, customer_id: Text) -> Bool {
  any drink in queue.waiting { drink.customer_id == customer_id }
}

spec fn is_behind(queue: Queue, customer_id: Text, other_id: Text) -> Bool {
  place_in(queue.served, customer_id) > place_in(queue.served, other_id)
    and remakes_stay_behind(queue.remakes, customer_id, other_id)
}

spec fn leaves_waiting(before: State, after: State, customer_id: Text) -> Bool {
  waiting = before.queue().waiting
  (any drink in waiting { drink.customer_id == customer_id }) and every drink in waiting {
    drink.customer_id != customer_id or not starts(before, after, drink)
  }
}

// `history` is the saved data after each of a run of changes, none of which serves `patient`.
spec fn is_wait_of(patient: Text, history: [State]) -> Bool {
  every i in 1..history.size {
    takes_turns(history[i - 1], history[i]) and leaves_waiting(history[i - 1], history[i], patient)
  }
}

// Any two drinks that are started while someone is left waiting are for different customers. If
// there's just one change, `first` and `last` may both be the drink that it starts.
pub proof fn nobody_is_served_twice(
  history: [State],
  patient: Text,
  first: Waiting,
  last: Waiting,
) {
  require history.size >= 2, is_wait_of(patient, history)
  require starts(history[0], history[1], first)
  require starts(history[history.size - 2], history[history.size - 1], last)
  claim first.customer_id != last.customer_id or (history.size == 2 and first == last)

  at = history.size - 2
  prove takes_turns(history[at], history[at + 1])
    and leaves_waiting(history[at], history[at + 1], patient)
  prove history[at].queue().is_next(last)
  if at > 0 {
    stays_behind(history, patient, first, at)
    prove not history[at].queue().is_due(first.customer_id)
  } else {
    prove history[0].queue().is_next(first)
  }
}

proof fn stays_behind(history: [State], patient: Text, first: Waiting, at: Int) {
  require 1 <= at < history.size - 1, is_wait_of(patient, history)
  require starts(history[0], history[1], first)
  claim is_behind(history[at].queue(), first.customer_id, patient)

  if at == 1 {
    turn_leaves_behind(history[0].queue(), first, first.customer_id, patient)
  } else {
    stays_behind(history, patient, first, at - 1)
    keeps_order(history[at - 1], history[at], patient, first.customer_id)
  }
}

proof fn keeps_order(before: State, after: State, patient: Text, other_id: Text) {
  require takes_turns(before, after), leaves_waiting(before, after, patient)
  require has_drink(after.queue(), patient), is_behind(before.queue(), other_id, patient)
  claim is_behind(after.queue(), other_id, patient)

  queue_spec.rest_keeps_order(before.queue(), other_id)
  if before.queue().waiting.first_where(drink => starts(before, after, drink)) is some(started) {
    turn_leaves_behind(before.queue(), started, other_id, patient)
  }
}

proof fn turn_leaves_behind(queue: Queue, started: Waiting, other_id: Text, patient: Text) {
  require queue.is_valid(), has_drink(queue, patient), started.customer_id != patient
  require other_id == started.customer_id or is_behind(queue, other_id, patient)
  claim is_behind(queue.after_starting(started), other_id, patient)

  queue_spec.rest_keeps_order(queue, other_id)
  queue_spec.rest_keeps_order(queue, patient)
  queue_spec.moves_up(queue.after_rest().served, started.customer_id, patient)
  queue_spec.still_waits(queue.remakes, started, queue.waiting, other_id, patient)
}
