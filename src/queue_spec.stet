// What the queue should do, for claims to compare the server with. None of this runs, and it calls
// nothing in fairness.stet, so that a slip there can't change both.
import ./fairness { Remake, Waiting }

// `served` has those who have had a turn lately, with the latest last.
pub spec data Queue { served: List<Text>, waiting: List<Waiting>, remakes: List<Remake> = [] }

pub spec fn Queue.is_valid(self) -> Bool {
  @served.all_distinct(id => id) and is_oldest_first(@waiting)
}

// A drink that was asked for later has a higher id. Remakes count as asked for before the rest.
pub spec fn is_oldest_first(drinks: [Waiting]) -> Bool {
  every j in 0..drinks.size {
    every i in 0..j { drinks[i].id < drinks[j].id }
  }
}

// So the drinks that are waiting decide their order.
pub proof fn same_drinks(drinks: [Waiting], others: [Waiting]) {
  require is_oldest_first(drinks), is_oldest_first(others)
  require every drink in drinks { others.has(drink) }
  require every drink in others { drinks.has(drink) }
  claim drinks == others
}

pub spec fn place_in(served: [Text], customer_id: Text) -> Int { served.find(customer_id) else -1 }

// Whoever has gone longer without a turn is first, and then whichever drink is older.
pub spec fn goes_before(served: [Text], drink: Waiting, other: Waiting) -> Bool {
  place = place_in(served, drink.customer_id)
  other_place = place_in(served, other.customer_id)
  place < other_place or (place == other_place and drink.id < other.id)
}

pub spec fn Queue.is_first_in_line(self, drink: Waiting) -> Bool {
  @waiting.has(drink) and every other in @waiting { not goes_before(@served, other, drink) }
}

pub spec fn Queue.first_in_line(self) -> Waiting? {
  opaque

  decreases @waiting.size
  claim if result is some(drink) { @is_first_in_line(drink) } else { @waiting.is_empty() }

  oldest = try @waiting.first()
  best_of_rest = Queue { ..self, waiting: @waiting[1..] }.first_in_line() else return oldest
  if goes_before(@served, best_of_rest, oldest) { best_of_rest } else { oldest }
}

// They have a remake that has nobody left to wait for.
pub spec fn Queue.is_due(self, customer_id: Text) -> Bool {
  any remake in @remakes {
    remake.drink.customer_id == customer_id and remake.waits_for.is_empty()
  }
}

// Those who are due go first, and otherwise the line decides.
pub spec fn Queue.is_next(self, drink: Waiting) -> Bool {
  @waiting.has(drink) and every other in @waiting {
    if @is_due(other.customer_id) == @is_due(drink.customer_id) {
      not goes_before(@served, other, drink)
    } else {
      @is_due(drink.customer_id)
    }
  }
}

pub spec fn Queue.next(self) -> Waiting? {
  opaque

  claim if result is some(drink) { @is_next(drink) } else { @waiting.is_empty() }

  due = Queue { ..self, waiting: @waiting.filter(drink => @is_due(drink.customer_id)) }
  due.first_in_line() else @first_in_line()
}

pub spec fn customers_in(drinks: [Waiting]) -> List<Text> {
  Set.of(drinks.map(drink => drink.customer_id)).keys()
}

// The remakes that are among these drinks, each waiting only for customers who have one of them.
pub spec fn among(remakes: [Remake], drinks: [Waiting]) -> List<Remake> {
  remakes.filter(remake => drinks.has(remake.drink)).map(remake => Remake {
    drink: remake.drink,
    waits_for: remake.waits_for.filter(id => customers_in(drinks).has(id)),
  })
}

// They're the same remakes, and each still waits for everyone that it did.
pub spec fn wait_longer(remakes: [Remake], later: [Remake]) -> Bool {
  later.size == remakes.size and every i, remake in remakes {
    later[i].drink == remake.drink and every id in remake.waits_for { later[i].waits_for.has(id) }
  }
}

pub spec fn Queue.without(self, ids: [Int]) -> Queue {
  opaque

  claim result.served == @served and result.remakes == among(@remakes, result.waiting)
  claim every drink in result.waiting { @waiting.has(drink) and not ids.has(drink.id) }
  claim every drink in @waiting { ids.has(drink.id) or result.waiting.has(drink) }
  claim if is_oldest_first(@waiting) { is_oldest_first(result.waiting) }

  waiting = @waiting.filter(drink => not ids.has(drink.id))
  Queue { served: @served, waiting, remakes: among(@remakes, waiting) }
}

// The drink goes wherever its id puts it, and waits for those who are ahead of its customer.
pub spec fn Queue.with_remake(self, added: Waiting) -> Queue {
  opaque

  claim result.served == @served and result.waiting.has(added)
  claim every drink in result.waiting { @waiting.has(drink) or drink == added }
  claim every drink in @waiting { drink.id == added.id or result.waiting.has(drink) }
  claim if is_oldest_first(@waiting) { is_oldest_first(result.waiting) }

  ahead = @waiting.filter(drink => drink.id < added.id)
  place = place_in(@served, added.customer_id)
  waits_for = customers_in(@waiting).filter(id => place_in(@served, id) < place)
  Queue {
    served: @served,
    waiting: ahead + [added] + @waiting.filter(drink => drink.id > added.id),
    remakes: @remakes + [Remake { drink: added, waits_for }],
  }
}

// A turn sends a customer to the back, and those who were ahead of them are forgotten.
pub spec fn after_turn(served: [Text], customer_id: Text) -> List<Text> {
  served[place_in(served, customer_id) + 1..] + [customer_id]
}

// Everyone else keeps their order, ahead of the customer who has had the turn.
pub proof fn moves_up(served: [Text], customer_id: Text, other_id: Text) {
  require served.all_distinct(id => id)

  spec after = after_turn(served, customer_id)
  claim after.all_distinct(id => id) and place_in(after, customer_id) >= 0
  claim if other_id != customer_id {
    place_in(after, other_id)
        == max(place_in(served, other_id) - place_in(served, customer_id), 0) - 1
      and place_in(after, other_id) < place_in(after, customer_id)
  }
}

pub spec fn Queue.after_starting(self, drink: Waiting) -> Queue {
  claim if @is_valid() { result.is_valid() } by { moves_up(@served, drink.customer_id, "") }
  claim if @waiting.has(drink) { result.waiting.size < @waiting.size }
  claim if @is_valid() and @waiting.has(drink) {
    is_permutation([drink] + result.waiting, @waiting)
  }

  customer_id = drink.customer_id
  Queue {
    served: @after_rest().served.filter(id => id != customer_id) + [customer_id],
    waiting: @without([drink.id]).waiting,
    remakes: @remakes.filter(remake => remake.drink != drink).map(remake => {
      ahead = if remake.drink.customer_id == customer_id {
        customers_in(@waiting)
      } else {
        remake.waits_for
      }

      Remake { drink: remake.drink, waits_for: ahead.filter(id => id != customer_id) }
    }),
  }
}

// A rest forgets whoever is first in line and those ahead of them, or everyone if nobody is
// waiting.
pub spec fn Queue.after_rest(self) -> Queue {
  forgotten = if @first_in_line() is some(drink) {
    place_in(@served, drink.customer_id) + 1
  } else {
    @served.size
  }

  Queue { ..self, served: @served[forgotten..] }
}

// Those who are still remembered keep their order.
pub proof fn rest_keeps_order(queue: Queue, customer_id: Text) {
  require queue.is_valid()

  spec after = queue.after_rest()
  spec forgotten = queue.served.size - after.served.size
  claim after.is_valid()
  claim place_in(after.served, customer_id)
    == max(place_in(queue.served, customer_id) - forgotten, -1)
}

pub proof fn rest_keeps_next(queue: Queue) {
  spec after = queue.after_rest()

  require queue.is_valid()

  claim after.is_valid() and after.next() == queue.next()

  // A rest keeps any two customers in the same order, so it can't put another drink first.
  rest_keeps_order(queue, "")
  if queue.next() is some(drink) and after.next() is some(other) {
    rest_keeps_order(queue, drink.customer_id)
    rest_keeps_order(queue, other.customer_id)
  }
}

// The drinks that baristas will be given, one press after another, if nobody orders or cancels.
pub spec fn Queue.order_of_making(self) -> List<Waiting> {
  decreases @waiting.size
  claim if @is_valid() { is_permutation(result, @waiting) }

  drink = @next() else return []
  [drink] + @after_starting(drink).order_of_making()
}
