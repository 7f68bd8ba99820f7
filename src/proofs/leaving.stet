// Proves that once the order is fixed, a customer can leave without changing anyone else's place.
// Their hand is taken out, and the rest are still in turn: a remake that was due at its turn still
// is, and none is due any sooner, since it waits for every hand that's ahead of it.
part of fairness

spec fn owner(hand: [Waiting]) -> Text { hand.first()?.customer_id else "" }

// `fixed` is the queue's remakes, each of which now also waits for just the hands ahead of it.
spec fn fixes_order(queue: Queue, fixed: [Wait], hands: [List<Waiting>]) -> Bool {
  queue.is_valid()
    and are_hands(queue.waiting, hands)
    and are_in_turn(queue, hands, [])
    and (every remake in fixed { queue.waiting.has(remake.drink) })
    and (every j in 0..hands.size {
      every i in 0..j {
        queue_spec.remakes_stay_behind(fixed, owner(hands[j]), owner(hands[i]))
      }
    })
    and every i in 0..hands.size {
      if is_due_after(queue.remakes, hands[..i], owner(hands[i])) {
        is_due_after(fixed, hands[..i], owner(hands[i]))
      }
    }
}

spec fn is_ahead_in(line: [Text], id: Text, customer_id: Text) -> Bool {
  0 <= queue_spec.place_in(line, id) < queue_spec.place_in(line, customer_id)
}

spec fn adds_those_ahead(remake: Wait, fixed: Wait, line: [Text]) -> Bool {
  customer_id = remake.drink.customer_id
  fixed.drink == remake.drink
    and (every id in line {
      if is_ahead_in(line, id, customer_id) { fixed.customers_ahead.has(id) }
    })
    and every id in fixed.customers_ahead {
      remake.customers_ahead.has(id) or is_ahead_in(line, id, customer_id)
    }
}

// `line` has the owner of each hand.
proof fn order_is_fixed(queue: Queue, fixed: [Wait], hands: [List<Waiting>], line: [Text]) {
  require queue.is_valid(), queue.has_no_stale_remake()
  require are_hands(queue.waiting, hands), are_in_turn(queue, hands, [])
  require line.size == hands.size, every i in 0..hands.size { line[i] == owner(hands[i]) }
  require fixed.size == queue.remakes.size
  require every i, remake in queue.remakes { adds_those_ahead(remake, fixed[i], line) }
  claim fixes_order(queue, fixed, hands)

  prove every i in 0..hands.size { line.find(owner(hands[i])) == i }
  prove every i in 0..hands.size {
    if is_due_after(queue.remakes, hands[..i], owner(hands[i])) {
      is_due_after(fixed, hands[..i], owner(hands[i]))
    }
  } by {
    stays_due(queue.remakes, fixed, hands[..i], line, owner(hands[i]))
  }
}

proof fn stays_due(
  remakes: [Wait],
  fixed: [Wait],
  gone: [List<Waiting>],
  line: [Text],
  customer_id: Text,
) {
  require fixed.size == remakes.size,
    every i, remake in remakes { adds_those_ahead(remake, fixed[i], line) }
  require every id in line {
    if is_ahead_in(line, id, customer_id) { has_hand(gone, id) }
  }

  require is_due_after(remakes, gone, customer_id)
  claim is_due_after(fixed, gone, customer_id)
}

proof fn anyone_may_leave(queue: Queue, fixed: [Wait], hands: [List<Waiting>]) {
  require fixes_order(queue, fixed, hands)
  claim every leaver: Text {
    Queue { ..queue, remakes: fixed }.without_customer(leaver).order_of_making()
      == not_for(leaver, queue.order_of_making())
  } by {
    others_keep_their_order(queue, fixed, hands, leaver)
  }
}

// The position of the leaver's hand, or else the number of hands.
spec fn is_hand_of(leaver: Text, hands: [List<Waiting>], at: Int) -> Bool {
  0 <= at <= hands.size and every i in 0..hands.size { (owner(hands[i]) == leaver) == (i == at) }
}

spec fn without_hand(hands: [List<Waiting>], at: Int) -> List<List<Waiting>> {
  if 0 <= at < hands.size { hands[..at] + hands[at + 1..] } else { hands }
}

proof fn others_keep_their_order(
  queue: Queue,
  fixed: [Wait],
  hands: [List<Waiting>],
  leaver: Text,
) {
  spec after = Queue { ..queue, remakes: fixed }.without_customer(leaver)

  require fixes_order(queue, fixed, hands)

  claim after.order_of_making() == not_for(leaver, queue.order_of_making())

  at = hands.find_where(hand => owner(hand) == leaver) else hands.size
  rest = without_hand(hands, at)
  rounds = hands.sum(hand => hand.size)
  other_hands_are_kept(queue.waiting, hands, leaver, at)
  prove every i in 0..rest.size {
    every j in i + 1..rest.size { goes_first(after, rest[..i], rest[i], rest[j]) }
  } by {
    goes_first_without(queue, fixed, hands, leaver, at, i, j)
  }

  deal_is_order_of_making(queue, hands, rounds)
  deal_is_order_of_making(after, rest, rounds)
  deal_loses_one_hand(hands, leaver, at, 0, rounds)
}

proof fn other_hands_are_kept(waiting: [Waiting], hands: [List<Waiting>], leaver: Text, at: Int) {
  require are_hands(waiting, hands), is_hand_of(leaver, hands, at)
  claim are_hands(not_for(leaver, waiting), without_hand(hands, at))
}

proof fn goes_first_without(
  queue: Queue,
  fixed: [Wait],
  hands: [List<Waiting>],
  leaver: Text,
  at: Int,
  i: Int,
  j: Int,
) {
  spec after = Queue { ..queue, remakes: fixed }.without_customer(leaver)
  spec rest = without_hand(hands, at)

  require fixes_order(queue, fixed, hands), is_hand_of(leaver, hands, at), 0 <= i < j < rest.size

  claim goes_first(after, rest[..i], rest[i], rest[j])

  (was_i, was_j) = (i + Int(i >= at), j + Int(j >= at))
  prove rest[i] == hands[was_i] and rest[j] == hands[was_j]
  other_hands_are_kept(queue.waiting, hands, leaver, at)
  is_no_sooner_due(fixed, after.waiting, rest[..i], owner(rest[j]), rest[i][0])
  if is_due_after(queue.remakes, hands[..was_i], owner(rest[i])) {
    is_still_due(fixed, queue.waiting, hands[..was_i], rest[..i], owner(rest[i]), leaver)
  }
}

proof fn is_no_sooner_due(
  fixed: [Wait],
  left: [Waiting],
  gone: [List<Waiting>],
  customer_id: Text,
  ahead: Waiting,
) {
  require queue_spec.remakes_stay_behind(fixed, customer_id, ahead.customer_id)
  require left.has(ahead), not has_hand(gone, ahead.customer_id)
  claim not is_due_after(queue_spec.waits_after_canceling(fixed, left), gone, customer_id)

  prove queue_spec.remakes_stay_behind(
    queue_spec.waits_after_canceling(fixed, left),
    customer_id,
    ahead.customer_id,
  )
}

proof fn is_still_due(
  fixed: [Wait],
  waiting: [Waiting],
  was_gone: [List<Waiting>],
  gone: [List<Waiting>],
  customer_id: Text,
  leaver: Text,
) {
  require is_due_after(fixed, was_gone, customer_id), customer_id != leaver
  require every remake in fixed { waiting.has(remake.drink) }
  require every id: Text {
    if id != leaver and has_hand(was_gone, id) { has_hand(gone, id) }
  }

  claim is_due_after(
    queue_spec.waits_after_canceling(fixed, not_for(leaver, waiting)),
    gone,
    customer_id,
  )
}

proof fn deal_loses_one_hand(hands: [List<Waiting>], leaver: Text, at: Int, from: Int, to: Int) {
  require is_hand_of(leaver, hands, at), every hand in hands { is_hand(hand) }
  decreases to - from
  claim dealt(without_hand(hands, at), from, to) == not_for(leaver, dealt(hands, from, to))

  if from < to {
    round_loses_one_hand(hands, leaver, at, from)
    deal_loses_one_hand(hands, leaver, at, from + 1, to)
  }
}

proof fn round_loses_one_hand(hands: [List<Waiting>], leaver: Text, at: Int, round: Int) {
  require is_hand_of(leaver, hands, at), every hand in hands { is_hand(hand) }
  claim round_of(without_hand(hands, at), round) == not_for(leaver, round_of(hands, round))
}

// ## With no remakes
// The code deals no hands then, so this follows the two queues a turn at a time.

proof fn anyone_may_leave_a_line(queue: Queue) {
  require queue.is_valid(), queue.remakes.is_empty()
  claim every leaver: Text {
    queue.without_customer(leaver).order_of_making() == not_for(leaver, queue.order_of_making())
  } by {
    line_keeps_its_order(queue, queue.without_customer(leaver), leaver)
  }
}

spec fn is_line_without(leaver: Text, queue: Queue, others: Queue) -> Bool {
  queue.is_valid()
    and others.is_valid()
    and queue.remakes.is_empty()
    and others.remakes.is_empty()
    and (every drink in others.waiting { queue.waiting.has(drink) and drink.customer_id != leaver })
    and (every drink in queue.waiting { drink.customer_id == leaver or others.waiting.has(drink) })
    and every drink in others.waiting {
      every other in others.waiting {
        goes_before(others.served, drink, other) == goes_before(queue.served, drink, other)
      }
    }
}

proof fn line_keeps_its_order(queue: Queue, others: Queue, leaver: Text) {
  require is_line_without(leaver, queue, others)
  decreases queue.waiting.size
  claim others.order_of_making() == not_for(leaver, queue.order_of_making())

  if queue.next() is some(next) {
    if next.customer_id == leaver {
      line_keeps_its_order(queue.after_starting(next), others, leaver)
    } else {
      prove others.next() == some(next)
      shared_turn_keeps_line(queue, others, leaver, next)
      line_keeps_its_order(queue.after_starting(next), others.after_starting(next), leaver)
    }
  }
}

proof fn shared_turn_keeps_line(queue: Queue, others: Queue, leaver: Text, started: Waiting) {
  spec after = queue.after_starting(started)
  spec others_after = others.after_starting(started)

  require is_line_without(leaver, queue, others), others.waiting.has(started)

  claim is_line_without(leaver, after, others_after)

  prove every drink in others_after.waiting {
    every other in others_after.waiting {
      goes_before(others_after.served, drink, other) == goes_before(after.served, drink, other)
    }
  } by {
    order_after_turn(queue, started, drink, other)
    order_after_turn(others, started, drink, other)
  }
}

proof fn order_after_turn(queue: Queue, started: Waiting, drink: Waiting, other: Waiting) {
  require queue.is_valid(), queue.waiting.has(drink), queue.waiting.has(other)
  claim goes_before(queue.after_starting(started).served, drink, other)
    == if (drink.customer_id == started.customer_id) == (other.customer_id == started.customer_id) {
      goes_before(queue.served, drink, other)
    } else {
      other.customer_id == started.customer_id
    }

  queue_spec.stay_in_order(queue, started, drink, other)
}
