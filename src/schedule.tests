import server/scenarios { TestClient, kill, start }
import ./bar
import ./booked_trays { Fate }
import ./bookings
import ./cups { Status }
import ./fairness { Turns }
import ./helpers {
  barista, book_for, booking_of, expect_to_join, make_five_lattes, make_one, member, open_bar,
  order, own, placed, rounds, scene_time, signed_in, today_at, wait_until,
}
import ./history
import ./main { play }
import ./orders
import ./tracking
import ./trays { Line }

test "a tray joins just in time, with its customer signed out and after a restart" with scenarios {
  play(() => {
    (_, sam, ann) = (open_bar(), barista("sam"), member("ann"))
    _ = book_for(ann, today_at(10, 30), "Latte", quantity: 12)
    expect ann.post("/_calls/sign_out", "").status() == 204
    wait_until(9, 20)
    kill()
    start([])
    wait_until(9, 53)
    expect sam.send(Server.bookings.coming()).map(it => it.minutes) == [36]
    expect_to_join(sam, 9, 54, ["#1 ann 12"])
    expect sam.send(Server.bookings.coming()).is_empty() and own(signed_in("ann")).is_empty()
  })
}

test "a booking never joins over two hours early" with scenarios {
  play(() => {
    (admin, ann) = (open_bar(), member("ann"))
    _ = book_for(ann, today_at(12, 0), "Latte", quantity: 50)
    expect_to_join(admin, 10, 0, ["#1 ann 50"])
  })
}

test "a booking allows for the rush, and joins at once if it has to" with scenarios {
  play(() => {
    (_, sam, ann) = (open_bar(), barista("sam"), member("ann"))
    make_five_lattes(sam, member("bo"))
    wait_until(9, 20)
    minute = each(10, 15)
    _ = book_for(ann, today_at(10, minute), "Latte", quantity: 12)
    if minute == 15 { expect_to_join(sam, 9, 22, ["#2 ann 12"]) }
    expect placed(sam) == ["#1 bo 5", "#2 ann 12"]
  })
}

test "bookings for the same time allow for each other" with scenarios {
  play(() => {
    (admin, ann, bo, cy) = (open_bar(), member("ann"), member("bo"), member("cy"))
    for customer in [ann, bo] {
      _ = book_for(customer, today_at(10, 30), "Latte", quantity: 6)
    }

    _ = book_for(cy, today_at(10, 30), "Espresso")
    expect_to_join(admin, 9, 53, ["#1 ann 6", "#2 bo 6"])
    expect_to_join(admin, 10, 23, ["#3 cy 1"])
    expect rounds(admin).starts_with("ann Latte, bo Latte, cy Espresso | ")
  })
}

test "a booking allows for an earlier one, and for a later that would get ahead of it"
    with scenarios {
  play(() => {
    (admin, ann, bo) = (open_bar(), member("ann"), member("bo"))
    _ = book_for(bo, today_at(10, 1), "Tea")
    _ = book_for(ann, today_at(10, 0), "Espresso")
    expect_to_join(admin, 9, 57, ["#1 ann 1"])
    expect_to_join(admin, 9, 58, ["#2 bo 1"])
  })
}

test "one person's booking can bring another's in at once" with scenarios {
  play(() => {
    (admin, ann, bo) = (open_bar(), member("ann"), member("bo"))
    _ = ann.send(Server.bookings.book([Line { drink: "Tea", note: "Weak" }], today_at(9, 5)))
    expect placed(admin).is_empty()
    _ = book_for(bo, today_at(9, 5), "Mocha")
    expect placed(admin) == ["#1 ann 1", "#2 bo 1"]
    expect ann.send(Server.tracking.current())[0].cups[0].note == "Weak"
  })
}

test "a booking has no place until it joins, and then no priority" with scenarios {
  play(() => {
    (admin, ann, bo) = (open_bar(), member("ann"), member("bo"))
    _ = book_for(ann, today_at(10, 0), "Latte", quantity: 3)
    wait_until(9, 40)
    expect bo.send(Server.orders.quote([Line { drink: "Tea", quantity: 3 }])) == 6
    order(bo, "Tea", quantity: 3)
    expect bo.send(Server.tracking.current())[0].ahead?.total == 2
    expect_to_join(admin, 9, 45, ["#2 ann 3"])
    expect rounds(admin) == "bo Tea, ann Latte | bo Tea, ann Latte | bo Tea, ann Latte"
  })
}

test "a booking's customer is a newcomer just when they would be if they ordered" with scenarios {
  play(() => {
    (admin, ann, bo) = (open_bar(), member("ann"), member("bo"))
    (minute, expected) = each((3, "bo Tea, ann Tea"), (10, "ann Tea, bo Tea"))
    order(ann, "Latte")
    make_one(admin)
    _ = book_for(ann, today_at(9, minute), "Tea")
    wait_until(9, minute - 2)
    order(bo, "Tea")
    expect rounds(admin) == expected
  })
}

test "after an outage a booking joins late and once, or else is missed" with scenarios {
  play(() => {
    (admin, ann) = (open_bar(), member("ann"))
    (first, _) = (book_for(ann, today_at(10, 15), "Tea"), book_for(ann, today_at(10, 45), "Tea"))
    wait_until(9, 5)
    for minute in [0, 5] {
      kill()
      wait_until(11, minute)
      start([])
      wait_until(11, minute + 1)
      expect rounds(admin) == "ann Tea"
        and own(ann).map(it => (it.id, it.stage)) == [(first, :missed)]
    }

    expect admin.send(Server.bookings.coming()).is_empty()
    order(ann, "Tea", quantity: 49)
    wait_until(24 + 10, 14)
    expect own(ann).size == 1
    wait_until(24 + 10, 15)
    expect own(ann).is_empty()
  })
}

test "a booking is missed from 30 minutes after its time" with scenarios {
  play(() => {
    (admin, ann, minute) = (open_bar(), member("ann"), each(29, 30))
    _ = book_for(ann, today_at(10, 0), "Tea")
    kill()
    wait_until(10, minute)
    start([])
    wait_until(10, 32)
    expect rounds(admin) == if minute == 29 { "ann Tea" } else { "" }
  })
}

test "a booking joins once and whole, even if the server crashes or its disk fails" with scenarios {
  set_time_limit(5m)
  play(() => {
    (admin, ann) = (open_bar(), member("ann"))
    _ = book_for(ann, today_at(9, 7), "Tea", quantity: 3)
    simulate(() => wait_until(9, 1))
    wait_until(9, 5)
    expect placed(admin) == ["#1 ann 3"] and own(ann).is_empty()
  })
}

// ## Later bookings

// Sam takes each drink as soon as he can, and makes it in its minutes. Gives when each customer's
// last drink of each kind was done, as in "ann Latte".
fn work_until(sam: TestClient, hour: Int) -> Map<Text, Moment> {
  var done = Map<Text, Moment>(), minute = 0
  while minute < (hour - 9) * 60 {
    if sam.post_call(Server.bar.take_next()).status() != 200 {
      minute += 1
      wait_until(9, minute)
      continue
    }

    job = sam.send(Server.bar.station()).job else panic("it was just taken")
    minute += job.minutes
    wait_until(9, minute)
    sam.send(Server.bar.finish(job.id))
    done["{job.customer} {job.drink}"] = scene_time().round_down(1m)
  }

  done
}

fn is_in_good_time(done: Moment?, at: Moment) -> Bool {
  done is some(ready) and at - 45m <= ready <= at + 1m
}

test "two meetings' trays, half an hour apart, are both ready in time" with scenarios {
  play(() => {
    (sam, ann, bo) = (open_bar(), member("ann"), member("bo"))
    _ = book_for(ann, today_at(10, 30), "Latte", quantity: 12)
    _ = book_for(bo, today_at(11, 0), "Latte", quantity: 12)
    done = work_until(sam, 12)
    for (client, name, joined_at, ready_at) in [
      (ann, "ann", today_at(9, 18), today_at(10, 0)),
      (bo, "bo", today_at(9, 46), today_at(10, 30)),
    ] {
      expect client.send(Server.history.list())[0].placed_at.round_down(1m) == joined_at
      expect done.get("{name} Latte") == ready_at
    }
  })
}

test "a customer's later tray doesn't hold up their espresso" with scenarios {
  play(() => {
    (sam, ann) = (open_bar(), member("ann"))
    var trays = [("Espresso", 1, today_at(10, 0)), ("Latte", 20, today_at(10, 30))]
    if each(true, false) { trays.reverse() }
    for (drink, quantity, at) in trays { _ = book_for(ann, at, drink, quantity: quantity) }
    done = work_until(sam, 12)
    for (drink, _, at) in trays { expect is_in_good_time(done.get("ann {drink}"), at) }
  })
}

test "a tray brings in all of its customer's earlier bookings, earliest first" with scenarios {
  play(() => {
    (sam, ann) = (open_bar(), member("ann"))
    _ = book_for(ann, today_at(10, 30), "Latte", quantity: 20)
    _ = book_for(ann, today_at(10, 15), "Tea")
    _ = book_for(ann, today_at(10, 0), "Espresso")
    expect_to_join(sam, 9, 27, ["#1 ann 1", "#2 ann 1", "#3 ann 20"])
    expect rounds(sam) == "ann Espresso | ann Tea" + " | ann Latte".repeat(20)
  })
}

test "a later booking that wouldn't delay a tray doesn't bring it in sooner" with scenarios {
  play(() => {
    (admin, ann, bo) = (open_bar(), member("ann"), member("bo"))
    (drink, quantity, hour) = each(("Espresso", 1, 11), ("Latte", 12, 14))
    _ = book_for(ann, today_at(10, 30), "Latte", quantity: 12)
    _ = book_for(bo, today_at(hour, 0), drink, quantity: quantity)
    expect_to_join(admin, 9, 54, ["#1 ann 12"])
  })
}

// ## A plain model of one look
// It's written from NOTES.md, apart from the exact minutes in `plain_delays`.

type Customer = ann | bo | cy
type Length = Int where 1 <= it <= 12
type Lengths = List<Length> where 1 <= it.size <= 4
type Crew = Int where 0 <= it <= 2
type Ago = Int where 0 <= it <= 40

// Times are a few steps apart, so that bookings often share one.
type Slot = Int where 0 <= it <= 11
const minutes_left = [-30, -29, 0, 5, 10, 15, 20, 30, 45, 60, 120, 121]

data Bar {
  waiting: List<(Customer, Length)>,
  served: List<Customer>,
  finished: List<(Customer, Length, Ago)>,
  baristas: Crew,
  has_rested: Bool,
}

data Wish { customer: Customer, slot: Slot, drinks: Lengths }
type Wishes = List<Wish> where it.size <= 6

fn Wish.as_ordered(self) -> List<(Customer, Length)> { @drinks.map(length => (@customer, length)) }

// When the last `count` of these would all be done.
fn plain_quote(bar: Bar, asked: [(Customer, Length)], count: Int) -> Int {
  var left = List.filled_by(asked.size, i => i), line = copy bar.served
  var busy_for = List.filled(max(1, bar.baristas), 0), quote = 0
  while not left.is_empty() {
    at = left.find_where(i => not line.has(asked[i].0)) else {
      _ = line.remove(0)
      continue
    }

    i = left.remove(at)
    line.push(asked[i].0)
    busy_for.sort()
    busy_for[0] += asked[i].1
    if i >= asked.size - count { quote = max(quote, busy_for[0]) }
  }

  quote
}

fn plain_allowance(bar: Bar, wish: Wish, also_made: Int = 0) -> Int {
  var for_others = also_made, later = 0, allowance = 0
  for (customer, length, ago) in bar.finished {
    if customer != wish.customer and ago <= 30 { for_others += length }
  }

  for length in wish.drinks[1..] { later += length }
  while allowance < later and allowance * 30 * max(1, bar.baristas) < later * for_others {
    allowance += 1
  }

  allowance
}

// Whether wish `later` would be due before the last drink of wish `earlier` was started.
// NOTES.md says only that much. The two drinks that are left out of `made`, and the minutes to
// spare, follow the reasoning in clashes.stet, so this can catch a slip there but not a wrong
// reason. punctuality.tests checks those, by playing whole mornings.
fn plain_delays(bar: Bar, wishes: [Wish], coming: [Int], later: Int, earlier: Int) -> Bool {
  (wish, first) = (wishes[later], wishes[earlier])
  if wish.slot <= first.slot { return false }

  var work = 0
  for other in coming {
    if wishes[other].slot == wish.slot or plain_delays(bar, wishes, coming, other, later) {
      for length in wishes[other].drinks { work += length }
    }
  }

  var made = 0
  for length in first.drinks.reversed()[min(2, first.drinks.size)..] { made += length }
  lead = min(120, work.ceil_div(max(1, bar.baristas)) + plain_allowance(bar, wish, also_made: made))
  to_spare = minutes_left[wish.slot] - lead - minutes_left[first.slot]
  if first.drinks.size == 1 { return to_spare < 0 }
  if wish.drinks.size == 1 { return to_spare + first.drinks.reversed()[0] <= 1 }
  to_spare <= 1
}

// What becomes of each wish, where the first to join is order 2.
fn plain_look(take bar: Bar, wishes: [Wish]) -> List<Fate> {
  var fates = wishes.map(wish => if minutes_left[wish.slot] <= -30 { Fate.missed } else { :coming })
  var number = 2
  while bar.has_rested
      and not bar.served.is_empty()
      and bar.waiting.all(it => bar.served.has(it.0)) {
    _ = bar.served.remove(0)
  }

  in_turn = List.filled_by(wishes.size, i => i).sorted_by(i => (wishes[i].slot, i))
  coming = in_turn.filter(i => fates[i] is :coming)
  for i in in_turn {
    (wish, left) = (wishes[i], minutes_left[wishes[i].slot])
    if fates[i] is :missed or left > 120 { continue }
    others = in_turn.filter(j => j != i and fates[j] is :coming)
    before = others.filter(j => {
      wishes[j].slot <= wish.slot
        or (wishes[j].customer != wish.customer and plain_delays(bar, wishes, coming, j, i))
    })

    asked = bar.waiting + before.flat_map(j => wishes[j].as_ordered()) + wish.as_ordered()
    if left <= plain_quote(bar, asked, wish.drinks.size) + plain_allowance(bar, wish) {
      own = others.filter(j => wishes[j].customer == wish.customer and wishes[j].slot < wish.slot)
      for j in own + [i] {
        fates[j] = :joined(number)
        number += 1
        bar.waiting += wishes[j].as_ordered()
      }
    }
  }

  fates
}

fn state_of(bar: Bar, wishes: [Wish], now: Moment) -> State {
  var db = state.last_busy_at(if bar.has_rested { now - 2m } else { now })
  db.turns = Turns { served: bar.served.map(it => Text(it.name)) }
  db.orders.insert(1, Order { customer_id: "ann", placed_at: now - 1h })
  statuses = bar.waiting.map(((customer, length)) => (customer, length, Status.waiting))
    + bar.finished.map(((customer, length, ago)) => (customer, length, Status.done(now - 1m * ago)))
  for id, (customer, minutes, status) in statuses {
    cup = Cup { order_number: 1, customer_id: customer.name, drink: "Tea", minutes, status }
    db.cups.insert(2000 - statuses.size + id, cup)
  }

  for i in 0..bar.baristas { db.at_bar_until.insert("barista {i}", now + 5m) }
  for i, wish in wishes {
    at = now + 1m * minutes_left[wish.slot]
    db.bookings.insert("{i}", booking_of(wish.customer.name, at, wish.drinks.map(it => Int(it))))
  }

  db
}

test "a look agrees with a plain model" (generated: Bar, wishes: Wishes) {
  (bar, now) = (Bar { ..generated, served: Set.of(generated.served).keys() }, today_at(9, 0))
  var db = state_of(bar, wishes, now)
  look(edit db, now)
  expect db.bookings.all().values().map(booking => booking.fate) == plain_look(bar, wishes)
}

test "the least quote is never more than the quote, even if every drink takes a minute" (
  generated: Bar,
  last: Customer,
) {
  bar = Bar { ..generated, served: Set.of(generated.served).keys() }
  asked = (bar.waiting.map(it => it.0) + [last]).map(customer => (customer, Length(1)))
  counts = Map.of(Customer.all, who => (Text(who.name), asked.count(it => it.0 == who)))
  crowd = Crowd { drink_counts: counts, baristas: bar.baristas }
  expect crowd.least_quote(last.name) <= plain_quote(bar, asked, 1)
}

// With a forecast for each, the look ran out of time, and so none of these ever joined.
test "11,000 bookings for one minute all join" {
  set_time_limit(2m)
  now = today_at(9, 0)
  var db = state.last_busy_at(now)
  for i in 0..11_000 {
    db.bookings.insert(i.zero_pad(5), booking_of("{i / 50}", now + 2h, [1]))
  }

  look(edit db, now)
  expect db.waiting().size == 11_000
}

test "a look keeps up when 300 bookings each have 11,000 later ones in their way" {
  set_time_limit(2m)
  now = today_at(9, 0)
  var db = state.last_busy_at(now)
  for i in 0..300 {
    db.bookings.insert("early {i}", booking_of("early {i}", now + 2h - 1m * (i % 60), [1]))
  }

  for i in 0..11_000 {
    db.bookings.insert(i.zero_pad(5), booking_of("{i / 50}", now + 2h + 30m, [1]))
  }

  look(edit db, now)
  expect db.waiting().size == 300
}
