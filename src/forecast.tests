const noon = Moment.epoch() + 12h

fn drink(customer_id: Str, minutes: Int, status: cups.Status = :waiting) -> Cup {
  Cup { order_number: 1, customer_id, drink: "Tea", minutes, status }
}

// Each cup's id is its position.
fn at_noon(open_cups: [Cup], barista_ids: [Text]) -> Forecast {
  var by_id = Map<Int, Cup>()
  for id, cup in open_cups { by_id[id] = cup }
  Forecast(by_id, Turns {}, barista_ids, noon)
}

fn minutes_for(open_cups: [Cup], barista_ids: [Text]) -> List<Int> {
  forecast = at_noon(open_cups, barista_ids)
  List.filled_by(open_cups.size, id => forecast.estimate([id], noon)?.minutes else -1)
}

test "with one barista or none, the minutes add up in the order of the rounds" {
  open_cups = [drink("ann", 3), drink("ann", 4), drink("bo", 1)]
  expect minutes_for(open_cups, ["sam"]) == [3, 8, 4]
  expect minutes_for(open_cups, []) == [3, 8, 4]
}

test "each drink goes to whichever barista is free first" {
  started = drink("cy", 5, status: :making("sam", noon - 1m))
  open_cups = [started, drink("ann", 3), drink("ann", 3), drink("bo", 2)]
  expect minutes_for(open_cups, ["sam", "tia"]) == [4, 3, 7, 5]
}

test "a late drink is never expected in the past" {
  late = drink("cy", 2, status: :making("sam", noon - 5m))
  expect minutes_for([late, drink("ann", 3)], ["sam"]) == [1, 4]
  expect at_noon([late], ["sam"]).ready_at.get(0) == noon + 30s
}

test "a barista who has left a drink behind is given no more" {
  abandoned = drink("cy", 2, status: :making("sam", noon - 24h))
  expect minutes_for([abandoned, drink("ann", 3), drink("bo", 3)], ["tia"]) == [1, 3, 6]
}

test "an order is complete when its slowest drink is, which may not be its last" {
  forecast = at_noon([drink("ann", 5), drink("ann", 1)], ["sam", "tia"])
  expect forecast.estimate([0, 1], noon) == Estimate { at: noon + 5m, minutes: 5 }
}

test "the drinks ahead of an order's last one include its own" {
  forecast = at_noon([drink("ann", 1), drink("ann", 1), drink("bo", 1), drink("bo", 1)], [])
  expect (forecast.ahead_of_last([0, 1]) else []).map(ahead => ahead.id) == [0, 2]
  expect forecast.ahead_of_last([7]) is none and forecast.estimate([7], noon) is none
}

type Customer = ann | bo | cy
type Short = Int where 1 <= it <= 5

// Each barista has `minutes_left` on the drink in their hands, or else is free.
test "every estimate comes true, if baristas work without a break and nobody orders" (
  minutes_left: List<Short?>,
  ordered: List<(Customer, Short)>,
) {
  var open_cups = ordered.map(((customer, minutes)) => drink(customer.name, minutes))
  names = List.filled_by(minutes_left.size, i => "barista {i}")
  for i, left in minutes_left {
    if left is some(minutes) {
      open_cups.push(drink("di", minutes + 1, status: :making(names[i], noon - 1m)))
    }
  }

  estimates = minutes_for(open_cups, names)
  var waiting = List.filled_by(ordered.size, id => Waiting { id, customer_id: ordered[id].0.name })
  var busy_until: List<Int> = if names.is_empty() {
    [0]
  } else {
    minutes_left.map(left => left else 0)
  }

  var turns = Turns {}, minute = 0
  while turns.next(waiting) is some(next) {
    if busy_until.find_where(until => until <= minute) is some(free) {
      busy_until[free] = minute + ordered[next.id].1
      expect estimates[next.id] == busy_until[free]
      turns = turns.after_serving(next, waiting)
      waiting.retain(other => other != next)
    } else {
      minute += 1
    }
  }
}
