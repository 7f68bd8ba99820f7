// What the queue should do, for claims to compare the server with. None of this runs, and it calls
// nothing in fairness.stet, so that a slip there can't change both.
import ./fairness { Waiting }

// A remake, and the customers who each have to have a turn before it's due.
pub spec data Wait { drink: Waiting, customers_ahead: List<Text> }

// `served` has those who have had a turn lately, with the latest last.
pub spec data Queue { served: List<Text>, waiting: List<Waiting>, remakes: List<Wait> = [] }

pub spec fn Queue.is_valid(self) -> Bool {
  @served.all_distinct(id => id) and is_oldest_first(@waiting)
}

// No remake is remembered once it has been started or canceled.
pub spec fn Queue.has_no_stale_remake(self) -> Bool {
  every remake in @remakes { @waiting.has(remake.drink) }
}

// A drink that was asked for later has a higher id. Remakes count as asked for before the rest.
pub spec fn is_oldest_first(drinks: [Waiting]) -> Bool {
  every j in 0..drinks.size {
    every i in 0..j { drinks[i].id < drinks[j].id }
  }
}

// So the drinks that are waiting decide their order.
pub proof fn same_drinks(drinks: [Waiting], others: [Waiting]) {
  require is_oldest_first(drinks), is_oldest_first(others)
  require every drink in drinks { others.has(drink) }
  require every drink in others { drinks.has(drink) }
  claim drinks == others
}

pub spec fn place_in(served: [Text], customer_id: Text) -> Int { served.find(customer_id) else -1 }

// Whoever has gone longer without a turn is first, and then whichever drink is older.
pub spec fn goes_before(served: [Text], drink: Waiting, other: Waiting) -> Bool {
  place = place_in(served, drink.customer_id)
  other_place = place_in(served, other.customer_id)
  place < other_place or (place == other_place and drink.id < other.id)
}

pub spec fn Queue.is_first_in_line(self, drink: Waiting) -> Bool {
  @waiting.has(drink) and every other in @waiting { not goes_before(@served, other, drink) }
}

pub spec fn Queue.first_in_line(self) -> Waiting? {
  opaque

  decreases @waiting.size
  claim if result is some(drink) { @is_first_in_line(drink) } else { @waiting.is_empty() }

  oldest = try @waiting.first()
  best_of_rest = Queue { ..self, waiting: @waiting[1..] }.first_in_line() else return oldest
  if goes_before(@served, best_of_rest, oldest) { best_of_rest } else { oldest }
}

// They have a remake that has nobody left to wait for.
pub spec fn Queue.is_due(self, customer_id: Text) -> Bool {
  any remake in @remakes {
    remake.drink.customer_id == customer_id and remake.customers_ahead.is_empty()
  }
}

// Those who are due go first, and otherwise the line decides.
pub spec fn Queue.is_next(self, drink: Waiting) -> Bool {
  @waiting.has(drink) and every other in @waiting {
    if @is_due(other.customer_id) == @is_due(drink.customer_id) {
      not goes_before(@served, other, drink)
    } else {
      @is_due(drink.customer_id)
    }
  }
}

pub spec fn Queue.next(self) -> Waiting? {
  opaque

  claim if result is some(drink) { @is_next(drink) } else { @waiting.is_empty() }

  due = Queue { ..self, waiting: @waiting.filter(drink => @is_due(drink.customer_id)) }
  due.first_in_line() else @first_in_line()
}

// Each is listed once.
pub spec fn customers_in(drinks: [Waiting]) -> List<Text> {
  opaque

  decreases drinks.size
  claim every drink in drinks { result.has(drink.customer_id) }
  claim every id in result {
    any drink in drinks { drink.customer_id == id }
  }

  last = drinks.last() else return []
  earlier = customers_in(drinks[..drinks.size - 1])
  if earlier.has(last.customer_id) { earlier } else { earlier + [last.customer_id] }
}

// `left` is what's still waiting. A remake that isn't in it goes, and the rest stop waiting for
// anyone who has nothing in it.
pub spec fn waits_after_canceling(remakes: [Wait], left: [Waiting]) -> List<Wait> {
  remakes.filter(remake => left.has(remake.drink)).map(remake => Wait {
    drink: remake.drink,
    customers_ahead: remake.customers_ahead.filter(id => customers_in(left).has(id)),
  })
}

// They're the same remakes, and each still waits for everyone that it did.
pub spec fn keeps_every_wait(remakes: [Wait], later: [Wait]) -> Bool {
  later.size == remakes.size and every i, remake in remakes {
    later[i].drink == remake.drink
      and every id in remake.customers_ahead { later[i].customers_ahead.has(id) }
  }
}

pub spec fn Queue.without(self, ids: [Int]) -> Queue {
  opaque

  claim result.served == @served
    and result.remakes == waits_after_canceling(@remakes, result.waiting)
  claim every drink in result.waiting { @waiting.has(drink) and not ids.has(drink.id) }
  claim every drink in @waiting { ids.has(drink.id) or result.waiting.has(drink) }
  claim if is_oldest_first(@waiting) { is_oldest_first(result.waiting) }

  waiting = @waiting.filter(drink => not ids.has(drink.id))
  Queue { served: @served, waiting, remakes: waits_after_canceling(@remakes, waiting) }
}

pub spec fn not_for(customer_id: Text, drinks: [Waiting]) -> List<Waiting> {
  drinks.filter(drink => drink.customer_id != customer_id)
}

// All of this customer's drinks are canceled.
pub spec fn Queue.without_customer(self, customer_id: Text) -> Queue {
  waiting = not_for(customer_id, @waiting)
  Queue { served: @served, waiting, remakes: waits_after_canceling(@remakes, waiting) }
}

// The drink goes wherever its id puts it, and waits for those who are ahead of its customer.
pub spec fn Queue.with_remake(self, added: Waiting) -> Queue {
  opaque

  claim result.served == @served and result.waiting.has(added)
  claim every drink in result.waiting { @waiting.has(drink) or drink == added }
  claim every drink in @waiting { drink.id == added.id or result.waiting.has(drink) }
  claim if is_oldest_first(@waiting) { is_oldest_first(result.waiting) }

  ahead = @waiting.filter(drink => drink.id < added.id)
  place = place_in(@served, added.customer_id)
  customers_ahead = customers_in(@waiting).filter(id => place_in(@served, id) < place)
  Queue {
    served: @served,
    waiting: ahead + [added] + @waiting.filter(drink => drink.id > added.id),
    remakes: @remakes + [Wait { drink: added, customers_ahead }],
  }
}

// A turn sends a customer to the back.
pub spec fn after_turn(served: [Text], customer_id: Text) -> List<Text> {
  at = served.find(customer_id) else return served + [customer_id]
  served[..at] + served[at + 1..] + [customer_id]
}

// Everyone else keeps their order, ahead of the customer who has had the turn.
pub proof fn moves_up(served: [Text], customer_id: Text, other_id: Text) {
  require served.all_distinct(id => id)

  spec after = after_turn(served, customer_id)
  spec other_place = place_in(served, other_id)
  claim after.all_distinct(id => id) and place_in(after, customer_id) >= 0
  claim if other_id != customer_id {
    place_in(after, other_id) == other_place - Int(0 <= place_in(served, customer_id) < other_place)
      and place_in(after, other_id) < place_in(after, customer_id)
  }
}

// The line first comes round, as in a rest. The customer's other remakes then wait for everyone
// else, and nobody's waits for the customer any longer.
pub spec fn Queue.after_starting(self, drink: Waiting) -> Queue {
  claim if @is_valid() { result.is_valid() } by {
    rest_keeps_order(self, "")
    moves_up(@after_rest().served, drink.customer_id, "")
  }

  claim if @waiting.has(drink) { result.waiting.size < @waiting.size }
  claim if @is_valid() and @waiting.has(drink) {
    is_permutation([drink] + result.waiting, @waiting)
  }

  customer_id = drink.customer_id
  Queue {
    served: after_turn(@after_rest().served, customer_id),
    waiting: @without([drink.id]).waiting,
    remakes: waits_after_starting(@remakes, drink, @waiting),
  }
}

pub proof fn starting_leaves_no_stale_remake(queue: Queue, drink: Waiting) {
  require is_oldest_first(queue.waiting), queue.waiting.has(drink)
  claim if queue.has_no_stale_remake() { queue.after_starting(drink).has_no_stale_remake() }
}

pub spec fn waits_after_starting(
  remakes: [Wait],
  started: Waiting,
  waiting: [Waiting],
) -> List<Wait> {
  remakes
    .filter(remake => remake.drink != started)
    .map(remake => remake.after_turn_of(started.customer_id, waiting))
}

pub spec fn Wait.after_turn_of(self, customer_id: Text, waiting: [Waiting]) -> Wait {
  opaque

  claim result.drink == @drink
  claim every id: Text {
    result.customers_ahead.has(id)
      == (id != customer_id
        and if @drink.customer_id == customer_id {
          customers_in(waiting).has(id)
        } else {
          @customers_ahead.has(id)
        })
  }

  ahead = if @drink.customer_id == customer_id { customers_in(waiting) } else { @customers_ahead }
  Wait { drink: @drink, customers_ahead: ahead.filter(id => id != customer_id) }
}

// A rest forgets whoever is first in line and those ahead of them, or everyone if nobody is
// waiting.
pub spec fn Queue.after_rest(self) -> Queue {
  forgotten = if @first_in_line() is some(drink) {
    place_in(@served, drink.customer_id) + 1
  } else {
    @served.size
  }

  Queue { ..self, served: @served[forgotten..] }
}

// Those who are still remembered keep their order.
pub proof fn rest_keeps_order(queue: Queue, customer_id: Text) {
  require queue.is_valid()

  spec after = queue.after_rest()
  spec forgotten = queue.served.size - after.served.size
  claim after.is_valid()
  claim place_in(after.served, customer_id)
    == max(place_in(queue.served, customer_id) - forgotten, -1)
}

// Two customers who are waiting stay in the same order through a rest, or someone else's turn.
pub proof fn stay_in_order(queue: Queue, started: Waiting, drink: Waiting, other: Waiting) {
  spec rested = queue.after_rest().served

  require queue.is_valid(), queue.waiting.has(drink), queue.waiting.has(other)

  claim goes_before(rested, drink, other) == goes_before(queue.served, drink, other)
  claim if drink.customer_id != started.customer_id {
    goes_before(after_turn(rested, started.customer_id), drink, other)
      == (other.customer_id == started.customer_id or goes_before(queue.served, drink, other))
  }

  rest_keeps_order(queue, other.customer_id)
  moves_up(rested, started.customer_id, drink.customer_id)
}

pub proof fn rest_keeps_next(queue: Queue) {
  spec after = queue.after_rest()

  require queue.is_valid()

  claim after.is_valid() and after.next() == queue.next()
  claim after.first_in_line() == queue.first_in_line()

  if queue.next() is some(drink) and after.next() is some(other) {
    stay_in_order(queue, drink, drink, other)
  }

  if queue.first_in_line() is some(drink) and after.first_in_line() is some(other) {
    stay_in_order(queue, drink, drink, other)
  }
}

// Each of this customer's remakes waits for the other.
pub spec fn remakes_stay_behind(remakes: [Wait], customer_id: Text, other_id: Text) -> Bool {
  every remake in remakes {
    remake.drink.customer_id != customer_id or remake.customers_ahead.has(other_id)
  }
}

// After a turn, the remakes of whoever had it wait for anyone who was left waiting.
pub proof fn still_waits(
  remakes: [Wait],
  started: Waiting,
  waiting: [Waiting],
  customer_id: Text,
  patient: Text,
) {
  require patient != started.customer_id, any drink in waiting { drink.customer_id == patient }
  require customer_id == started.customer_id or remakes_stay_behind(remakes, customer_id, patient)
  claim remakes_stay_behind(waits_after_starting(remakes, started, waiting), customer_id, patient)
}

// The drinks that baristas will be given, one press after another, if nobody orders or cancels.
pub spec fn Queue.order_of_making(self) -> List<Waiting> {
  decreases @waiting.size
  claim if @is_valid() { is_permutation(result, @waiting) }

  drink = @next() else return []
  [drink] + @after_starting(drink).order_of_making()
}
