// An order's cups, and which orders have a card or are listed under Queue.
part of state

// This has the order's remakes too.
pub fn State.cups_of(self, order_number: Int) -> Map<Int, Cup> {
  claim every id: Int {
    result.has(id) == (@cups.row(id)?.order_number == order_number)
  }

  @cups.all_with_key(it => it.order, order_number).to_map()
}

pub fn State.ordered_cups_of(self, order_number: Int) -> Map<Int, Cup> {
  claim every id: Int {
    result.has(id)
      == (@cups.row(id) is some(cup) and cup.order_number == order_number and cup.replaces is none)
  }

  var ordered = @cups_of(order_number)
  ordered.retain((_, cup) => cup.replaces is none)
  ordered
}

pub fn State.replacement_of(self, cup_id: Int) -> (Int, Cup)? {
  claim (result is none) == every id: Int { @cups.row(id)?.replaces != some(cup_id) }

  @cups.find(it => it.replaced, cup_id)
}

// The cup that now stands for this one. That's its last remake, or else itself.
pub fn State.latest_for(self, cup_id: Int, take cup: Cup) -> (Int, Cup) {
  var latest = (cup_id, cup)
  while @replacement_of(latest.0) is some(fresh) { latest = fresh }
  latest
}

// One cup for each drink that was ordered, in that drink's place.
pub fn State.latest_cups_of(self, order_number: Int) -> List<(Int, Cup)> {
  @ordered_cups_of(order_number).map((id, cup) => @latest_for(id, cup))
}

pub fn State.wanted_cups_of(self, order_number: Int) -> Map<Int, Cup> {
  var wanted = Map<Int, Cup>()
  for (id, cup) in take @latest_cups_of(order_number) {
    if cup.status is not :canceled(_, _) { wanted[id] = cup }
  }

  wanted
}

pub fn State.has_ended(self, order_number: Int) -> Bool {
  not @cups_of(order_number).any((_, cup) => cup.is_open())
}

// How long an order is shown once it has ended, and a booked one after its time.
const time_to_collect = 15m

// The numbers of the orders that are under way, or that ended lately and haven't been picked up.
pub fn State.recent_orders(self, now: Moment) -> List<Int> {
  var numbers = Set<Int>()
  for _, cup in @open_cups() { numbers.add(cup.order_number) }
  for cup in @closed_since(now - time_to_collect) { numbers.add(cup.order_number) }
  numbers.keys().filter(number => @orders.get(number)?.is_picked_up == false).sorted()
}

// Those, and this customer's booked orders that they may still come for, whenever they ended.
pub fn State.orders_to_show(self, customer_id: Text, now: Moment) -> List<Int> {
  claim every id: Text {
    if @bookings.row(id) is some(booking)
        and booking.customer_id == customer_id
        and booking.fate is :joined(number)
        and now <= booking.at + 15m
        and @orders.row(number)?.is_picked_up == false {
      result.has(number)
    }
  }

  recent = @recent_orders(now)
  booked = @joined_bookings(customer_id, now - time_to_collect)
    .filter_map(((_, booking)) => if booking.fate is :joined(number) { number } else { none })
    .filter(number => @orders.get(number)?.is_picked_up == false and not recent.has(number))
  (recent + booked).sorted()
}

pub fn State.closed_since(self, start: Moment) -> List<Cup> {
  @cups.all_by(it => it.closed_at).from(start).values()
}
