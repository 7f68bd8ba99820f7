// Whose turn it is. Nothing here knows about orders, only about drinks and whose they are, so it
// can't matter how a customer groups their drinks.
part proofs/dealing, proofs/leaving

import ./queue_spec { Queue, Wait, after_turn, goes_before, is_oldest_first, not_for }

// A drink that hasn't been started. Every list of these is in the order that they were asked for,
// and remakes count as asked for before the rest.
pub data Waiting { id: Int, customer_id: Text }

// A remake that's waiting. It's due once each of these customers has had a turn or has nothing left
// waiting, and it then goes ahead of the line.
pub data Remake { drink: Waiting, waits_for: List<Text> }

// `served` has the customers who have had a turn lately, with the latest last. They're remembered
// even if they have nothing waiting, since otherwise ordering one drink at a time would jump the
// queue.
pub data Turns { served: List<Text> = [], remakes: List<Remake> = [] } where has_no_repeats(served)

fn has_no_repeats(ids: [Text]) -> Bool {
  claim result == every i in 0..ids.size {
    every j in 0..i { ids[i] != ids[j] }
  }

  for i, id in ids {
    if ids[..i].has(id) { return false }
  }

  true
}

// A lower place goes first. Those who haven't had a turn share the lowest.
pub fn Turns.place_of(self, customer_id: Text) -> Int { @served.find(customer_id) else -1 }

fn Turns.is_due(self, customer_id: Text) -> Bool {
  claim result == @over([]).is_due(customer_id)

  @remakes.any(remake => remake.drink.customer_id == customer_id and remake.waits_for.is_empty())
}

pub spec fn Turns.over(self, waiting: [Waiting]) -> Queue {
  Queue { served: @served, waiting, remakes: @waits() }
}

pub spec fn Turns.waits(self) -> List<Wait> { waits_of(@remakes) }

spec fn waits_of(remakes: [Remake]) -> List<Wait> {
  remakes.map(remake => Wait { drink: remake.drink, customers_ahead: remake.waits_for })
}

// Returns the drink to make now.
pub fn Turns.next(self, waiting: [Waiting]) -> Waiting? {
  claim (result is none) == waiting.is_empty()
  claim if result is some(chosen) { waiting.has(chosen) }
  claim if result is some(chosen) and is_oldest_first(waiting) { @over(waiting).is_next(chosen) }

  // While someone is waiting for their first turn, only a remake that's due gets anyone another.
  claim if result is some(chosen) and @served.has(chosen.customer_id) {
    @is_due(chosen.customer_id) or every other in waiting { @served.has(other.customer_id) }
  }

  @first_in_line(waiting.filter(drink => @is_due(drink.customer_id))) else @first_in_line(waiting)
}

fn Turns.first_in_line(self, waiting: [Waiting]) -> Waiting? {
  claim (result is none) == waiting.is_empty()
  claim if result is some(chosen) {
    any at in 0..waiting.size {
      waiting[at] == chosen
        and every other in waiting {
          @place_of(chosen.customer_id) <= @place_of(other.customer_id)
        }
        and every earlier in waiting[..at] {
          @place_of(chosen.customer_id) < @place_of(earlier.customer_id)
        }
    }
  }

  waiting.min_by(drink => @place_of(drink.customer_id))
}

// The line comes round as it does in a rest, and the drink's customer goes to the back. If a remake
// that goes early brought it round any further, those it passed could gain by holding drinks back.
pub fn Turns.after_serving(self, drink: Waiting, waiting: [Waiting]) -> Turns {
  claim if is_oldest_first(waiting) { result.served == @over(waiting).after_starting(drink).served }
  claim result.served == after_turn(@after_rest(waiting).served, drink.customer_id)
  claim result.waits() == queue_spec.waits_after_starting(@waits(), drink, waiting)

  customer_id = drink.customer_id
  var served = @after_rest(waiting).served
  if served.find(customer_id) is some(at) { _ = served.remove(at) }
  served.push(customer_id)
  var remakes = List<Remake>()
  for at, remake in @remakes {
    invariant waits_of(remakes)
      == queue_spec.waits_after_starting(waits_of(@remakes[..at]), drink, waiting)

    if remake.drink == drink { continue }

    // Their next remake has to wait for everyone who is left waiting now.
    is_theirs = remake.drink.customer_id == customer_id
    ahead = if is_theirs { customers_of(waiting) } else { remake.waits_for }
    remakes.push(Remake { drink: remake.drink, waits_for: ahead.filter(id => id != customer_id) })
  }

  Turns { served, remakes }
}

// While the bar rests, the line comes round to whoever is first in it, and forgets their last turn
// too. So leaving a drink in the queue is as good as ordering it afterward. Anyone who was ahead of
// them has sat out a round. If nobody is waiting, the line goes all the way round.
pub fn Turns.after_rest(self, waiting: [Waiting]) -> Turns {
  claim result.remakes == @remakes
  claim if is_oldest_first(waiting) { result.served == @over(waiting).after_rest().served }

  first = @first_in_line(waiting) else return Turns { ..self, served: [] }
  Turns { ..self, served: @served[@place_of(first.customer_id) + 1..] }
}

// A remake waits for those who are ahead of its customer in the line when it's asked for.
pub fn Turns.with_remake(self, drink: Waiting, waiting: [Waiting]) -> Turns {
  claim result.served == @served and result.waits() == @over(waiting).with_remake(drink).remakes

  place = @place_of(drink.customer_id)
  waits_for = customers_of(waiting).filter(id => @place_of(id) < place)
  Turns { ..self, remakes: @remakes + [Remake { drink, waits_for }] }
}

// `left` is what's still waiting. Whoever has none of it counts as ordering anew, if they do.
pub fn Turns.after_canceling(self, left: [Waiting]) -> Turns {
  claim result.served == @served
    and result.waits() == queue_spec.waits_after_canceling(@waits(), left)

  if @remakes.is_empty() { return self }

  customers = customers_of(left)
  var remakes = List<Remake>()
  for at, remake in @remakes {
    invariant waits_of(remakes) == queue_spec.waits_after_canceling(waits_of(@remakes[..at]), left)

    if not left.has(remake.drink) { continue }
    remakes.push(Remake {
      drink: remake.drink,
      waits_for: remake.waits_for.filter(id => customers.has(id)),
    })
  }

  Turns { served: copy @served, remakes }
}

// Has each remake wait for everyone who is now ahead of it, so that it won't pass them if another
// customer leaves.
pub fn Turns.with_order_fixed(self, waiting: [Waiting]) -> Turns {
  claim result.served == @served
  claim queue_spec.keeps_every_wait(@waits(), result.waits())

  // Whoever leaves then, everyone else's drinks will be made in the order that they would have
  // been.
  spec queue = @over(waiting)
  claim if is_oldest_first(waiting) and queue.has_no_stale_remake() {
    every leaver: Text {
      result.over(waiting).without_customer(leaver).order_of_making()
        == not_for(leaver, queue.order_of_making())
    }
  }

  if @remakes.is_empty() {
    proof if is_oldest_first(waiting) { anyone_may_leave_a_line(queue) }
    return self
  }

  hands = @hands(waiting)
  line = hands.map(hand => hand[0].customer_id)
  remakes = @remakes.map(remake => {
    ahead = line[..line.find(remake.drink.customer_id) else 0]
    Remake {
      drink: remake.drink,
      waits_for: remake.waits_for + ahead.filter(id => not remake.waits_for.has(id)),
    }
  })

  proof if is_oldest_first(waiting) and queue.has_no_stale_remake() {
    order_is_fixed(queue, waits_of(remakes), hands, line)
    anyone_may_leave(queue, waits_of(remakes), hands)
  }

  Turns { served: @served, remakes }
}

fn customers_of(waiting: [Waiting]) -> List<Text> {
  claim result == queue_spec.customers_in(waiting)

  var customers = List<Text>()
  for drink in waiting {
    if not customers.has(drink.customer_id) { customers.push(drink.customer_id) }
  }

  customers
}

// Deals the drinks out in rounds, one for each customer. That's the order in which `next` will
// give them, if nobody orders or cancels.
pub fn Turns.deal(self, waiting: [Waiting]) -> List<List<Waiting>> {
  spec queue = @over(waiting)

  // Each drink is dealt exactly once, in the order that the baristas will be given them.
  claim if is_oldest_first(waiting) { is_permutation(result.flat_map(round => round), waiting) }
  claim if is_oldest_first(waiting) { result.flat_map(round => round) == queue.order_of_making() }

  // Nobody has two drinks in a round, or misses one while they have a drink to come.
  claim if is_oldest_first(waiting) {
    (every round in result { round.all_distinct(drink => drink.customer_id) })
      and every i in 1..result.size { has_every_customer(result[i - 1], result[i]) }
  }

  hands = @hands(waiting)
  rounds = in_rounds(hands)
  proof if is_oldest_first(waiting) {
    rounds_join(hands, rounds, 0)
    deal_is_order_of_making(queue, hands, rounds.size)
    rounds_have_one_each(hands, rounds)
  }

  rounds
}

// Each customer's drinks, with the customers in the order that they'll be served.
fn Turns.hands(self, waiting: [Waiting]) -> List<List<Waiting>> {
  spec queue = @over(waiting)
  claim if is_oldest_first(waiting) {
    are_hands(waiting, result) and are_in_turn(queue, result, [])
  }

  var left = @hands_in_line(waiting)
  if @remakes.is_empty() { return left }

  var hands = List<List<Waiting>>(), gone = Set<Text>()
  while not left.is_empty() {
    invariant if is_oldest_first(waiting) {
      are_hands(waiting, hands + left)
        and are_in_line(@served, left)
        and are_in_turn(queue, hands, left)
    }

    invariant every id: Text { gone.has(id) == has_hand(hands, id) }

    due = @remakes
      .filter(
        remake => not gone.has(remake.drink.customer_id)
          and remake.waits_for.all(id => gone.has(id))
      )
      .map(remake => remake.drink.customer_id)
    at = left.find_where(it => due.has(it[0].customer_id)) else 0
    proof if is_oldest_first(waiting) {
      prove every it in left {
        due.has(it[0].customer_id) == is_due_after(queue.remakes, hands, it[0].customer_id)
      }

      one_more_in_turn(queue, hands, left, at)
    }

    hand = left.remove(at)
    gone.add(hand[0].customer_id)
    hands.push(hand)
  }

  hands
}

// The same, if no remake went early.
fn Turns.hands_in_line(self, waiting: [Waiting]) -> List<List<Waiting>> {
  claim if is_oldest_first(waiting) { are_hands_in_line(@served, waiting, result) }

  var hands = Map<Text, List<Waiting>>()
  line = waiting.sorted_by(drink => @place_of(drink.customer_id))
  prove if is_oldest_first(waiting) {
    every j in 0..line.size {
      every i in 0..j { goes_before(@served, line[i], line[j]) }
    }
  }

  for at, drink in line {
    invariant if is_oldest_first(waiting) { are_hands_in_line(@served, line[..at], hands.values()) }
    invariant every customer_id, hand in hands { hand.first()?.customer_id == customer_id }

    hands.get_or_insert(drink.customer_id, []).push(drink)
  }

  var in_line = List<List<Waiting>>()
  spec all = hands.values()
  for at, (_, hand) in take hands.into_list() {
    invariant in_line == all[..at]

    in_line.push(hand)
  }

  in_line
}

fn in_rounds(hands: [List<Waiting>]) -> List<List<Waiting>> {
  claim are_rounds_of(hands, result)

  var rounds = List<List<Waiting>>()
  for at, hand in hands {
    invariant are_rounds_of(hands[..at], rounds)

    for round, drink in hand {
      invariant every i, drinks in rounds {
        drinks == round_of(hands[..if i < round { at + 1 } else { at }], i)
      }

      if round == rounds.size { rounds.push([]) }
      rounds[round].push(drink)
    }
  }

  rounds
}

spec fn has_every_customer(round: [Waiting], later: [Waiting]) -> Bool {
  every drink in later {
    any other in round { other.customer_id == drink.customer_id }
  }
}

// Someone who is already waiting can't change what's next by ordering more.
pub proof fn ordering_more_gains_nothing(turns: Turns, waiting: [Waiting], earlier: Int) {
  require 0 <= earlier < waiting.size - 1
  require waiting[earlier].customer_id == waiting[waiting.size - 1].customer_id
  claim turns.next(waiting) == turns.next(waiting[..waiting.size - 1])
}
