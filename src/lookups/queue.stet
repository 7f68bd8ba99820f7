// What's waiting, whose turn it is, and when each drink should be ready.
part of state

// The cups that are waiting or being made, by id, oldest first.
pub fn State.open_cups(self) -> Map<Int, Cup> {
  claim cups.is_in_id_order(result)
  claim every id, cup in result { @cups.row(id) == cup and cup.is_open() }
  claim every id: Int {
    if @cups.row(id) is some(cup) and cup.is_open() { result.has(id) }
  }

  // `to_map` would give the same, but doesn't tell a proof its order.
  rows = @cups.all_with_key(it => it.is_open, true).to_list()
  spec listed = rows
  var open = Map<Int, Cup>()
  for at, (id, cup) in take rows {
    invariant open.size == at
      and every i, entry in open.entry_list() { (entry.key, entry.value) == listed[i] }

    open[id] = cup
  }

  open
}

pub fn State.waiting(self) -> List<Waiting> {
  // Nobody who is waiting is left out when the next drink is chosen.
  claim every id: Int {
    if @cups.row(id) is some(cup) and cup.status is :waiting {
      result.has(Waiting { id, customer_id: cup.customer_id })
    }
  }

  // And only drinks that are waiting can be chosen.
  claim every drink in result {
    @cups.row(drink.id) is some(cup)
      and cup.status is :waiting
      and cup.customer_id == drink.customer_id
  }

  claim result == @queue().waiting

  waiting = cups.waiting_among(@open_cups())
  proof queue_spec.same_drinks(waiting, @queue().waiting)
  waiting
}

// The queue as the saved rows have it, with no help from an index or from the code above.
pub spec fn State.queue(self) -> Queue {
  opaque

  claim result.served == @turns.served
    and result.remakes == @turns.waits()
    and is_oldest_first(result.waiting)
  claim every drink in result.waiting { @is_waiting(drink) }
  claim every id: Int {
    if @cups.row(id) is some(cup) and cup.status is :waiting {
      result.waiting.has(Waiting { id, customer_id: cup.customer_id })
    }
  }

  waiting = @cups.entries()
    .filter(((_, cup)) => cup.status is :waiting)
    .map(((id, cup)) => Waiting { id, customer_id: cup.customer_id })
  Queue { served: @turns.served, waiting, remakes: @turns.waits() }
}

pub spec fn State.is_waiting(self, drink: Waiting) -> Bool {
  @cups.row(drink.id) is some(cup)
    and cup.status is :waiting
    and cup.customer_id == drink.customer_id
}

pub fn State.next_up(self) -> Waiting? {
  claim if result is some(drink) { @queue().is_next(drink) } else { @queue().waiting.is_empty() }

  @turns.next(@waiting())
}

pub fn State.turns_after_serving(self, drink: Waiting) -> Turns {
  @turns.after_serving(drink, @waiting())
}

// The queue as a new order or remake finds it. The turns are kept, unless the bar has rested.
pub spec fn State.queue_at(self, now: Moment) -> Queue {
  if @has_rested(now) { @queue().after_rest() } else { @queue() }
}

// The turns as they'll stand if an order is placed now.
pub fn State.turns_at(self, now: Moment) -> Turns {
  claim result.served == @queue_at(now).served
  claim result.remakes == @turns.remakes

  if @has_rested(now) { @turns.after_rest(@waiting()) } else { @turns }
}

// With no pause, someone could order again the moment their drink was done, and count as a
// newcomer. This ignores what's waiting, or a customer could bring it on by holding drinks back.
pub fn State.has_rested(self, now: Moment) -> Bool {
  claim result
    == (now >= @last_busy + 2m
      and every id: Int { @cups.row(id)?.status is not some(:making(_, _)) })

  now >= @last_busy + 2m and @open_cups().all((_, cup) => cup.status is :waiting)
}

pub fn State.forecast(self, now: Moment) -> Forecast {
  claim result.rounds.flat_map(round => round) == @queue().order_of_making()
  claim every id: Int {
    result.ready_at.has(id) == (@cups.row(id)?.is_open() == true)
  }

  open = @open_cups()
  proof queue_spec.same_drinks(cups.waiting_among(open), @queue().waiting)
  Forecast(open, @turns, @baristas(now), now)
}
