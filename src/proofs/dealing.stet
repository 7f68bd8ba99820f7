// Proves that dealing the drinks in rounds gives the order in which they'll be made. The next drink
// is always the top of the first hand, and its turn moves the rest of that hand to the back.
part of fairness

spec fn are_hands(waiting: [Waiting], hands: [List<Waiting>]) -> Bool {
  are_shared_out(waiting, hands) and have_different_owners(hands)
}

spec fn are_hands_in_line(served: [Text], waiting: [Waiting], hands: [List<Waiting>]) -> Bool {
  are_shared_out(waiting, hands) and are_in_line(served, hands)
}

spec fn are_shared_out(waiting: [Waiting], hands: [List<Waiting>]) -> Bool {
  (every hand in hands { is_hand(hand) })
    and (every hand in hands {
      every drink in hand { waiting.has(drink) }
    })
    and (every drink in waiting {
      any hand in hands { hand.has(drink) }
    })
}

spec fn have_different_owners(hands: [List<Waiting>]) -> Bool {
  every j in 0..hands.size {
    every i in 0..j {
      hands[i].size > 0 and hands[j].size > 0 and hands[i][0].customer_id != hands[j][0].customer_id
    }
  }
}

spec fn is_hand(hand: [Waiting]) -> Bool {
  hand.size > 0
    and is_oldest_first(hand)
    and every drink in hand { drink.customer_id == hand[0].customer_id }
}

spec fn are_in_line(served: [Text], hands: [List<Waiting>]) -> Bool {
  every j in 0..hands.size {
    every i in 0..j { is_ahead(served, hands[i], hands[j]) }
  }
}

spec fn is_ahead(served: [Text], hand: [Waiting], other: [Waiting]) -> Bool {
  hand.size > 0
    and other.size > 0
    and hand[0].customer_id != other[0].customer_id
    and goes_before(served, hand[0], other[0])
}

spec fn has_hand(hands: [List<Waiting>], customer_id: Text) -> Bool {
  any hand in hands { hand.size > 0 and hand[0].customer_id == customer_id }
}

// They have a remake that's due, once the owners of `gone` have each had a turn.
spec fn is_due_after(remakes: [Wait], gone: [List<Waiting>], customer_id: Text) -> Bool {
  any remake in remakes {
    remake.drink.customer_id == customer_id and is_over(remake, gone)
  }
}

spec fn is_over(wait: Wait, gone: [List<Waiting>]) -> Bool {
  every id in wait.customers_ahead { has_hand(gone, id) }
}

spec fn goes_first(queue: Queue, gone: [List<Waiting>], hand: [Waiting], other: [Waiting]) -> Bool {
  if hand.is_empty() or other.is_empty() { return false }

  is_due = is_due_after(queue.remakes, gone, hand[0].customer_id)
  if is_due == is_due_after(queue.remakes, gone, other[0].customer_id) {
    goes_before(queue.served, hand[0], other[0])
  } else {
    is_due
  }
}

// When each hand's turn comes, it goes before those that follow it, and before all those in `left`.
spec fn are_in_turn(queue: Queue, hands: [List<Waiting>], left: [List<Waiting>]) -> Bool {
  every i in 0..hands.size {
    (every j in i + 1..hands.size { goes_first(queue, hands[..i], hands[i], hands[j]) })
      and every other in left { goes_first(queue, hands[..i], hands[i], other) }
  }
}

proof fn one_more_in_turn(queue: Queue, hands: [List<Waiting>], left: [List<Waiting>], at: Int) {
  require 0 <= at < left.size, are_hands(queue.waiting, hands + left)
  require are_in_line(queue.served, left), are_in_turn(queue, hands, left)
  require every i in 0..at {
    not is_due_after(queue.remakes, hands, left[i][0].customer_id)
  }

  require is_due_after(queue.remakes, hands, left[at][0].customer_id)
    or (at == 0
      and every other in left { not is_due_after(queue.remakes, hands, other[0].customer_id) })

  spec longer = hands + [left[at]]
  spec rest = left[..at] + left[at + 1..]
  claim are_hands(queue.waiting, longer + rest)
  claim are_in_line(queue.served, rest)
  claim are_in_turn(queue, longer, rest)
}

spec fn round_of(hands: [List<Waiting>], round: Int) -> List<Waiting> {
  hands.flat_map(hand => if 0 <= round < hand.size { [hand[round]] } else { [] })
}

spec fn are_rounds_of(hands: [List<Waiting>], rounds: [List<Waiting>]) -> Bool {
  (every i, round in rounds { round == round_of(hands, i) })
    and every hand in hands { hand.size <= rounds.size }
}

proof fn rounds_have_one_each(hands: [List<Waiting>], rounds: [List<Waiting>]) {
  require have_different_owners(hands), are_rounds_of(hands, rounds)
  require every hand in hands { is_hand(hand) }
  claim every round in rounds { round.all_distinct(drink => drink.customer_id) }
  claim every i in 1..rounds.size { has_every_customer(rounds[i - 1], rounds[i]) }

  prove every i in 0..rounds.size { rounds[i].all_distinct(drink => drink.customer_id) } by {
    round_has_no_repeats(hands, i)
  }
}

proof fn round_has_no_repeats(hands: [List<Waiting>], round: Int) {
  require have_different_owners(hands), every hand in hands { is_hand(hand) }
  claim round_of(hands, round).all_distinct(drink => drink.customer_id)

  if hands.size > 0 { round_has_no_repeats(hands[..hands.size - 1], round) }
}

// The drinks of the rounds in `from..to`, one round after another.
spec fn dealt(hands: [List<Waiting>], from: Int, to: Int) -> List<Waiting> {
  decreases to - from

  if from >= to { [] } else { round_of(hands, from) + dealt(hands, from + 1, to) }
}

proof fn rounds_join(hands: [List<Waiting>], rounds: [List<Waiting>], from: Int) {
  require 0 <= from <= rounds.size, are_rounds_of(hands, rounds)
  decreases rounds.size - from
  claim rounds[from..].flat_map(round => round) == dealt(hands, from, rounds.size)

  if from < rounds.size { rounds_join(hands, rounds, from + 1) }
}

spec fn after_first_turn(hands: [List<Waiting>]) -> List<List<Waiting>> {
  require hands.size > 0

  if hands[0].size > 1 { hands[1..] + [hands[0][1..]] } else { hands[1..] }
}

proof fn rest_of_deal_is_kept(hands: [List<Waiting>], from: Int, to: Int) {
  require hands.size > 0, hands[0].size <= to, 0 <= from
  decreases to - from
  claim dealt(hands, from, to)
    == round_of([hands[0]], from) + dealt(after_first_turn(hands), from, to)

  if from < to { rest_of_deal_is_kept(hands, from + 1, to) }
}

proof fn first_hand_is_next(queue: Queue, hands: [List<Waiting>]) {
  require queue.is_valid(),
    are_hands(queue.waiting, hands),
    are_in_turn(queue, hands, []),
    hands.size > 0
  claim queue.next() == some(hands[0][0])
}

proof fn turn_keeps_hands(queue: Queue, hands: [List<Waiting>]) {
  require queue.is_valid(), are_hands(queue.waiting, hands), hands.size > 0

  spec after = queue.after_starting(hands[0][0])
  claim are_hands(after.waiting, after_first_turn(hands))

  rest = after_first_turn(hands)
  prove every hand in rest { is_hand(hand) }
  prove every hand in rest {
    every drink in hand { after.waiting.has(drink) }
  }
}

proof fn turn_keeps_turns(queue: Queue, hands: [List<Waiting>]) {
  require queue.is_valid(),
    are_hands(queue.waiting, hands),
    are_in_turn(queue, hands, []),
    hands.size > 0

  spec after = queue.after_starting(hands[0][0])
  spec rest = after_first_turn(hands)
  claim are_in_turn(after, rest, [])

  prove every i in 0..rest.size {
    every j in i + 1..rest.size { goes_first(after, rest[..i], rest[i], rest[j]) }
  } by {
    still_goes_first(queue, hands, i, j)
  }
}

proof fn still_goes_first(queue: Queue, hands: [List<Waiting>], i: Int, j: Int) {
  require queue.is_valid(),
    are_hands(queue.waiting, hands),
    are_in_turn(queue, hands, []),
    hands.size > 0

  spec started = hands[0][0]
  spec rest = after_first_turn(hands)

  require 0 <= i < j < rest.size

  claim goes_first(queue.after_starting(started), rest[..i], rest[i], rest[j])

  prove rest[..i] == hands[1..i + 1] and rest[i] == hands[i + 1]
  queue_spec.stay_in_order(queue, started, rest[i][0], rest[j][0])
  is_due_as_before(queue, hands, i + 1, rest[i][0].customer_id)
  if j + 1 < hands.size {
    is_due_as_before(queue, hands, i + 1, rest[j][0].customer_id)
  } else {
    is_not_due_again(queue, started, rest[..i], rest[i][0])
  }
}

proof fn is_due_as_before(queue: Queue, hands: [List<Waiting>], gone: Int, customer_id: Text) {
  require 1 <= gone <= hands.size, hands[0].size > 0, customer_id != hands[0][0].customer_id
  claim is_due_after(queue.after_starting(hands[0][0]).remakes, hands[1..gone], customer_id)
    == is_due_after(queue.remakes, hands[..gone], customer_id)

  prove every id: Text {
    has_hand(hands[..gone], id) == (id == hands[0][0].customer_id or has_hand(hands[1..gone], id))
  }

  (started, after) = (hands[0][0], queue.after_starting(hands[0][0]))
  prove every remake in queue.remakes {
    if remake.drink.customer_id == customer_id {
      later = remake.after_turn_of(started.customer_id, queue.waiting)
      after.remakes.has(later) and is_over(later, hands[1..gone]) == is_over(remake, hands[..gone])
    }
  }
}

// After their turn, a customer's remakes wait for anyone who hasn't had one since.
proof fn is_not_due_again(queue: Queue, started: Waiting, gone: [List<Waiting>], other: Waiting) {
  require queue.waiting.has(other), other.customer_id != started.customer_id
  require not has_hand(gone, other.customer_id)
  claim not is_due_after(queue.after_starting(started).remakes, gone, started.customer_id)

  prove queue_spec.remakes_stay_behind(
    queue.after_starting(started).remakes,
    started.customer_id,
    other.customer_id,
  )
}

proof fn deal_is_order_of_making(queue: Queue, hands: [List<Waiting>], rounds: Int) {
  require queue.is_valid(), are_hands(queue.waiting, hands), are_in_turn(queue, hands, [])
  require every hand in hands { hand.size <= rounds }
  decreases queue.waiting.size
  claim dealt(hands, 0, rounds) == queue.order_of_making()

  if hands.size > 0 {
    first_hand_is_next(queue, hands)
    turn_keeps_hands(queue, hands)
    turn_keeps_turns(queue, hands)
    rest_of_deal_is_kept(hands, 0, rounds)
    deal_is_order_of_making(queue.after_starting(hands[0][0]), after_first_turn(hands), rounds)
  }
}
