// The questions that queries, mutations and rules ask of the saved data.
part of state

// The cups that are waiting or being made, by id, oldest first.
pub fn State.open_cups(self) -> Map<Int, Cup> {
  claim cups.is_in_id_order(result)
  claim every id, cup in result { @cups.row(id) == cup and cup.is_open() }
  claim every id: Int {
    if @cups.row(id) is some(cup) and cup.is_open() { result.has(id) }
  }

  // `to_map` would give the same, but doesn't tell a proof its order.
  rows = @cups.all_with_key(it => it.is_open, true).to_list()
  spec listed = rows
  var open = Map<Int, Cup>()
  for at, (id, cup) in take rows {
    invariant open.size == at
      and every i, entry in open.entry_list() { (entry.key, entry.value) == listed[i] }

    open[id] = cup
  }

  open
}

pub fn State.waiting(self) -> List<Waiting> {
  // Nobody who is waiting is left out when the next drink is chosen.
  claim every id: Int {
    if @cups.row(id) is some(cup) and cup.status is :waiting {
      result.has(Waiting { id, customer_id: cup.customer_id })
    }
  }

  // And only drinks that are waiting can be chosen.
  claim every drink in result {
    @cups.row(drink.id) is some(cup)
      and cup.status is :waiting
      and cup.customer_id == drink.customer_id
  }

  claim result == @queue().waiting

  waiting = cups.waiting_among(@open_cups())
  proof queue_spec.same_drinks(waiting, @queue().waiting)
  waiting
}

// The queue as the saved rows have it, with no help from an index or from the code above.
pub spec fn State.queue(self) -> Queue {
  opaque

  claim result.served == @turns.served
    and result.remakes == @turns.waits()
    and is_oldest_first(result.waiting)
  claim every drink in result.waiting { @is_waiting(drink) }
  claim every id: Int {
    if @cups.row(id) is some(cup) and cup.status is :waiting {
      result.waiting.has(Waiting { id, customer_id: cup.customer_id })
    }
  }

  waiting = @cups.entries()
    .filter(((_, cup)) => cup.status is :waiting)
    .map(((id, cup)) => Waiting { id, customer_id: cup.customer_id })
  Queue { served: @turns.served, waiting, remakes: @turns.waits() }
}

pub spec fn State.is_waiting(self, drink: Waiting) -> Bool {
  @cups.row(drink.id) is some(cup)
    and cup.status is :waiting
    and cup.customer_id == drink.customer_id
}

pub fn State.next_up(self) -> Waiting? {
  claim if result is some(drink) { @queue().is_next(drink) } else { @queue().waiting.is_empty() }

  @turns.next(@waiting())
}

pub fn State.turns_after_serving(self, drink: Waiting) -> Turns {
  @turns.after_serving(drink, @waiting())
}

pub fn State.being_made(self) -> List<Int> { @cups.all_by(it => it.barista).keys() }

// This has the order's remakes too.
pub fn State.cups_of(self, order_number: Int) -> Map<Int, Cup> {
  claim every id: Int {
    result.has(id) == (@cups.row(id)?.order_number == order_number)
  }

  @cups.all_with_key(it => it.order, order_number).to_map()
}

pub fn State.ordered_cups_of(self, order_number: Int) -> Map<Int, Cup> {
  claim every id: Int {
    result.has(id)
      == (@cups.row(id) is some(cup) and cup.order_number == order_number and cup.replaces is none)
  }

  var ordered = @cups_of(order_number)
  ordered.retain((_, cup) => cup.replaces is none)
  ordered
}

pub fn State.replacement_of(self, cup_id: Int) -> (Int, Cup)? {
  claim (result is none) == every id: Int { @cups.row(id)?.replaces != some(cup_id) }

  @cups.find(it => it.replaced, cup_id)
}

// The cup that now stands for this one. That's its last remake, or else itself.
pub fn State.latest_for(self, cup_id: Int, take cup: Cup) -> (Int, Cup) {
  var latest = (cup_id, cup)
  while @replacement_of(latest.0) is some(fresh) { latest = fresh }
  latest
}

// One cup for each drink that was ordered, in that drink's place.
pub fn State.latest_cups_of(self, order_number: Int) -> List<(Int, Cup)> {
  @ordered_cups_of(order_number).map((id, cup) => @latest_for(id, cup))
}

pub fn State.wanted_cups_of(self, order_number: Int) -> Map<Int, Cup> {
  var wanted = Map<Int, Cup>()
  for (id, cup) in take @latest_cups_of(order_number) {
    if cup.status is not :canceled(_, _) { wanted[id] = cup }
  }

  wanted
}

// The time that an order was booked for, if it was.
pub fn State.booked_time_of(self, order_number: Int) -> Moment? {
  @bookings.get(try @orders.get(order_number)?.booking_id)?.at
}

pub fn State.has_ended(self, order_number: Int) -> Bool {
  not @cups_of(order_number).any((_, cup) => cup.is_open())
}

// How long an order is shown once it has ended, and a booked one after its time.
const time_to_collect = 15m

// The numbers of the orders that are under way, or that ended lately and haven't been picked up.
pub fn State.recent_orders(self, now: Moment) -> List<Int> {
  var numbers = Set<Int>()
  for _, cup in @open_cups() { numbers.add(cup.order_number) }
  for cup in @closed_since(now - time_to_collect) { numbers.add(cup.order_number) }
  numbers.keys().filter(number => @orders.get(number)?.is_picked_up == false).sorted()
}

// Those, and this customer's booked orders that they may still come for, whenever they ended.
pub fn State.orders_to_show(self, customer_id: Text, now: Moment) -> List<Int> {
  claim every id: Text {
    if @bookings.row(id) is some(booking)
        and booking.customer_id == customer_id
        and booking.fate is :joined(number)
        and now <= booking.at + 15m
        and @orders.row(number)?.is_picked_up == false {
      result.has(number)
    }
  }

  recent = @recent_orders(now)
  booked = @joined_bookings(customer_id, now - time_to_collect)
    .filter_map(((_, booking)) => if booking.fate is :joined(number) { number } else { none })
    .filter(number => @orders.get(number)?.is_picked_up == false and not recent.has(number))
  (recent + booked).sorted()
}

fn State.joined_bookings(self, customer_id: Text, start: Moment) -> List<(Text, Booking)> {
  claim every id: Text {
    if @bookings.row(id) is some(booking)
        and booking.customer_id == customer_id
        and booking.fate is :joined(_)
        and start <= booking.at {
      result.has((id, booking))
    }
  }

  @bookings.all_by(it => it.joined).under(customer_id).from((customer_id, start)).to_list()
}

pub fn State.closed_since(self, start: Moment) -> List<Cup> {
  @cups.all_by(it => it.closed_at).from(start).values()
}

// Those that are still to join, and are for no later than `end`. The earliest time is first, and
// then the first booked.
pub fn State.coming_bookings(self, end: Moment) -> List<(Text, Booking)> {
  claim every (id, booking) in result {
    @bookings.row(id) == booking and booking.fate is :coming and booking.at <= end
  }

  claim every id: Text {
    if @bookings.row(id) is some(booking) and booking.fate is :coming and booking.at <= end {
      result.has((id, booking))
    }
  }

  @bookings.all_by(it => it.coming).through(end).to_list()
}

// How many drinks a customer has in bookings that are still to join.
pub fn State.booked_by(self, customer_id: Text) -> Int {
  @bookings
    .all_with_key(it => it.coming_for, customer_id)
    .values()
    .sum(booking => booking.drinks.size)
}

// How many of their own drinks a customer has canceled, whether they were waiting or booked.
pub fn State.withdrawn_since(self, customer_id: Text, start: Moment) -> Int {
  ordered = @cups.all_by(it => it.withdrawn).under(customer_id).from((customer_id, start)).count()
  trays =
    @bookings.all_by(it => it.withdrawn).under(customer_id).from((customer_id, start)).values()
  ordered + trays.sum(booking => booking.drinks.size)
}

pub fn State.baristas(self, now: Moment) -> List<Text> {
  claim every id: Text {
    result.has(id) == (@at_bar_until.row(id) is some(until) and now < until)
  }

  @at_bar_until.all().to_list().filter(((_, until)) => now < until).map(((id, _)) => id)
}

pub fn State.rush(self, now: Moment) -> Rush {
  closed = @closed_since(now - 1m * rush.window_minutes)
  Rush { finished: closed.filter(cup => cup.status is :done(_)), baristas: @baristas(now).size }
}

pub fn State.forecast(self, now: Moment) -> Forecast {
  claim result.rounds.flat_map(round => round) == @queue().order_of_making()
  claim every id: Int {
    result.ready_at.has(id) == (@cups.row(id)?.is_open() == true)
  }

  open = @open_cups()
  proof queue_spec.same_drinks(cups.waiting_among(open), @queue().waiting)
  Forecast(open, @turns, @baristas(now), now)
}

// The turns as they'll stand if an order is placed now.
pub fn State.turns_at(self, now: Moment) -> Turns {
  claim result.served == if @has_rested(now) { @queue().after_rest().served } else { @turns.served }
  claim result.remakes == @turns.remakes

  if @has_rested(now) { @turns.after_rest(@waiting()) } else { @turns }
}

// With no pause, someone could order again the moment their drink was done, and count as a
// newcomer. This ignores what's waiting, or a customer could bring it on by holding drinks back.
pub fn State.has_rested(self, now: Moment) -> Bool {
  claim result
    == (now >= @last_busy + 2m
      and every id: Int { @cups.row(id)?.status is not some(:making(_, _)) })

  now >= @last_busy + 2m and @open_cups().all((_, cup) => cup.status is :waiting)
}
