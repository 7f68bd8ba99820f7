// Proves that dealing the drinks in rounds gives the order in which they'll be made. The next drink
// is always the top of the first hand, and its turn moves the rest of that hand to the back.
part of fairness

spec fn are_hands(served: [Text], waiting: [Waiting], hands: [List<Waiting>]) -> Bool {
  (every hand in hands { is_hand(hand) })
    and (every hand in hands {
      every drink in hand { waiting.has(drink) }
    })
    and (every drink in waiting {
      any hand in hands { hand.has(drink) }
    })
    and are_in_line(served, hands)
}

spec fn is_hand(hand: [Waiting]) -> Bool {
  hand.size > 0
    and is_oldest_first(hand)
    and every drink in hand { drink.customer_id == hand[0].customer_id }
}

spec fn are_in_line(served: [Text], hands: [List<Waiting>]) -> Bool {
  every j in 0..hands.size {
    every i in 0..j { is_ahead(served, hands[i], hands[j]) }
  }
}

spec fn is_ahead(served: [Text], hand: [Waiting], other: [Waiting]) -> Bool {
  hand.size > 0
    and other.size > 0
    and hand[0].customer_id != other[0].customer_id
    and goes_before(served, hand[0], other[0])
}

spec fn round_of(hands: [List<Waiting>], round: Int) -> List<Waiting> {
  hands.flat_map(hand => if 0 <= round < hand.size { [hand[round]] } else { [] })
}

spec fn are_rounds_of(hands: [List<Waiting>], rounds: [List<Waiting>]) -> Bool {
  (every i, round in rounds { round == round_of(hands, i) })
    and every hand in hands { hand.size <= rounds.size }
}

proof fn rounds_have_one_each(hands: [List<Waiting>], rounds: [List<Waiting>]) {
  require are_rounds_of(hands, rounds)
  require every hand in hands { is_hand(hand) }
  claim every round in rounds { round.all_distinct(drink => drink.customer_id) }
  claim every i in 1..rounds.size { has_every_customer(rounds[i - 1], rounds[i]) }

  prove every i in 0..rounds.size { rounds[i].all_distinct(drink => drink.customer_id) } by {
    round_has_no_repeats([], hands, i)
  }
}

proof fn round_has_no_repeats(served: [Text], hands: [List<Waiting>], round: Int) {
  require are_in_line(served, hands), every hand in hands { is_hand(hand) }
  claim round_of(hands, round).all_distinct(drink => drink.customer_id)

  if hands.size > 0 { round_has_no_repeats(served, hands[..hands.size - 1], round) }
}

// The drinks of the rounds in `from..to`, one round after another.
spec fn dealt(hands: [List<Waiting>], from: Int, to: Int) -> List<Waiting> {
  decreases to - from

  if from >= to { [] } else { round_of(hands, from) + dealt(hands, from + 1, to) }
}

proof fn rounds_join(hands: [List<Waiting>], rounds: [List<Waiting>], from: Int) {
  require 0 <= from <= rounds.size, are_rounds_of(hands, rounds)
  decreases rounds.size - from
  claim rounds[from..].flat_map(round => round) == dealt(hands, from, rounds.size)

  if from < rounds.size { rounds_join(hands, rounds, from + 1) }
}

spec fn after_first_turn(hands: [List<Waiting>]) -> List<List<Waiting>> {
  require hands.size > 0

  if hands[0].size > 1 { hands[1..] + [hands[0][1..]] } else { hands[1..] }
}

proof fn rest_of_deal_is_kept(hands: [List<Waiting>], from: Int, to: Int) {
  require hands.size > 0, hands[0].size <= to, 0 <= from
  decreases to - from
  claim dealt(hands, from, to)
    == round_of([hands[0]], from) + dealt(after_first_turn(hands), from, to)

  if from < to { rest_of_deal_is_kept(hands, from + 1, to) }
}

proof fn first_hand_is_next(queue: Queue, hands: [List<Waiting>]) {
  require queue.is_valid(), are_hands(queue.served, queue.waiting, hands), hands.size > 0
  claim queue.next() == some(hands[0][0])

  prove queue.is_next(hands[0][0])
}

proof fn turn_keeps_hands(queue: Queue, hands: [List<Waiting>]) {
  require queue.is_valid(), are_hands(queue.served, queue.waiting, hands), hands.size > 0

  spec after = queue.after_starting(hands[0][0])
  claim are_hands(after.served, after.waiting, after_first_turn(hands))

  rest = after_first_turn(hands)
  prove every hand in rest { is_hand(hand) }
  prove every hand in rest {
    every drink in hand { after.waiting.has(drink) }
  }

  turn_keeps_line(queue.served, hands)
}

proof fn turn_keeps_line(served: [Text], hands: [List<Waiting>]) {
  require served.all_distinct(id => id),
    hands.size > 0,
    is_hand(hands[0]),
    are_in_line(served, hands)

  spec first = hands[0][0].customer_id
  claim are_in_line(after_turn(served, first), after_first_turn(hands))
}

proof fn deal_is_order_of_making(queue: Queue, hands: [List<Waiting>], rounds: Int) {
  require queue.is_valid(), are_hands(queue.served, queue.waiting, hands)
  require every hand in hands { hand.size <= rounds }
  decreases queue.waiting.size
  claim dealt(hands, 0, rounds) == queue.order_of_making()

  if hands.size > 0 {
    first_hand_is_next(queue, hands)
    turn_keeps_hands(queue, hands)
    rest_of_deal_is_kept(hands, 0, rounds)
    deal_is_order_of_making(queue.after_starting(hands[0][0]), after_first_turn(hands), rounds)
  }
}
