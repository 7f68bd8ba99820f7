// Plays each day twice on the real server: once with Ann's tray ordered whole, and once split.
import server/scenarios { TestClient, wait }
import ./bar
import ./counter { Counter, Customer }
import ./fairness { Turns }
import ./helpers { barista, make_one, member, open_bar, order, rounds }
import ./main { play }
import ./orders
import ./remakes
import ./tracking

type Other = bo | cy
type Few = Int where 1 <= it <= 3

// A cancellation counts `back` from the latest drink. One `pause` is too short for a fresh start,
// and two are enough. `break_then_orders` is a run of steps that's seldom drawn by chance.
type Step =
  | ann_orders(Few)
  | ann_cancels(back: Few)
  | other_orders(Other, Few)
  | other_cancels(back: Few)
  | make(Few)
  | pause(Few)
  | break_then_orders(Other)

type Steps = List<(Step, Step, Step)> where it.size <= 8

const tray_size = 6

data Day {
  barista: TestClient,
  ann: TestClient,
  others: List<TestClient>,
  anns_cups: List<Int> = [],
  has_whole_tray: Bool = false,  // after which Ann takes no more steps
  others_cups: List<(Other, Int)> = [],
  too_late: List<Int> = [],  // positions in `others_cups` that couldn't be canceled
  presses: List<Int?> = [],  // the cup that each one started
}

fn place(customer: TestClient, quantity: Int) -> List<Int> {
  if quantity == 0 { return [] }

  order(customer, "Latte", quantity: quantity)
  latest = customer.send(Server.tracking.current()).last() else panic("it was just ordered")
  latest.cups.map(cup => cup.id)
}

fn Day.press(edit self) {
  if rounds(@barista).is_empty() {
    @presses.push(none)
  } else {
    id = @barista.send(Server.bar.take_next())
    @barista.send(Server.bar.finish(id))
    @presses.push(id)
  }
}

fn Day.apply(edit self, step: Step) {
  if @has_whole_tray and step is :ann_orders(_) | :ann_cancels(_) { return }

  match step {
    :ann_orders(count) => @anns_cups.extend(place(@ann, count))
    :ann_cancels(back) => if @anns_cups.last_items(back).first() is some(id) {
      _ = @ann.post_call(Server.orders.cancel([id]))
    }
    :other_orders(other, count) => {
      @others_cups.extend(place(@others[Int(other)], count).map(id => (other, id)))
    }
    :other_cancels(back) => {
      at = @others_cups.size - back
      (other, id) = @others_cups.get(at) else return
      if @too_late.has(at) { return }
      if @others[Int(other)].post_call(Server.orders.cancel([id])).status() != 200 {
        @too_late.push(at)
      }
    }
    :make(count) => for _ in 0..count { @press() }
    :pause(count) => wait(70s * count)
    :break_then_orders(other) => {
      steps: [Step] = [:make(1), :pause(2), :ann_orders(1), :other_orders(other, 1)]
      for part in steps { @apply(part) }
    }
  }
}

// Empties the queue, and gives the presses that started Ann's drinks.
fn Day.close(edit self) -> List<Int> {
  while not rounds(@barista).is_empty() { @press() }
  wait(121s)
  @anns_cups.filter_map(id => @presses.find(id)).sorted()
}

test "on the server, splitting a tray makes none of its drinks sooner" (
  opening: (Step, Step, Step),
  steps: Steps,
) with scenarios {
  set_time_limit(5m)
  play(() => {
    var whole = Day {
      barista: open_bar(),
      ann: member("ann"),
      others: [member("bo"), member("cy")],
    }

    var split = copy whole
    later = steps.flat_map(((first, second, third)) => [first, second, third])

    for step in [opening.0, opening.1, opening.2] { whole.apply(step) }
    whole.anns_cups.extend(place(whole.ann, tray_size))
    whole.has_whole_tray = true
    for step in later { whole.apply(step) }
    as_a_tray = whole.close()

    // Nobody cancels a drink that had been started beside the whole tray (NOTES.md).
    split.too_late = whole.too_late
    for step in [opening.0, opening.1, opening.2] { split.apply(step) }
    for step in later { split.apply(step) }
    for i, press in split.close().first_items(as_a_tray.size) { expect press >= as_a_tray[i] }
  })
}

test "if the barista takes a break, holding a drink back or ordering it again gains no place"
    with scenarios {
  play(() => {
    (admin, ann, bo) = (open_bar(), member("ann"), member("bo"))
    (at_first, canceled, later) = each((2, 0, 0), (1, 0, 1), (2, 1, 1))
    tray = place(ann, at_first)
    make_one(admin)
    ann.send(Server.orders.cancel(tray.last_items(canceled)))
    wait(121s)
    _ = place(ann, later)
    _ = place(bo, 1)
    expect rounds(admin) == "ann Latte, bo Latte"
  })
}

// NOTES.md counts this as luck. Neither barista pauses, and nobody cancels.
test "with two baristas, a split order can be complete a minute sooner" with scenarios {
  play(() => {
    (sam, tia, ann, bo) = (open_bar(), barista("tia"), member("ann"), member("bo"))
    (is_split, minutes_left) = each((false, 8), (true, 7))
    order(ann, "Tea")
    if not is_split { order(ann, "Pour-over", quantity: 2) }
    _ = sam.send(Server.bar.take_next())
    if not is_split { _ = tia.send(Server.bar.take_next()) }

    wait(1m)
    order(bo, "Tea")
    if is_split {
      _ = tia.send(Server.bar.take_next())
      order(ann, "Pour-over", quantity: 2)
    }

    expect ann.send(Server.tracking.current()).last()?.estimate?.minutes == minutes_left
  })
}

// ## With remakes, including those that the proof leaves out

// Bo is ahead of Ann in the line, with a tea to come that he may be holding back.
test "holding a drink back while someone's remake goes early gains no place" with scenarios {
  play(() => {
    (sam, ann, bo, is_split) = (open_bar(), member("ann"), member("bo"), each(false, true))
    order(bo, "Tea", quantity: if is_split { 1 } else { 2 })
    order(ann, "Latte")
    for _ in 0..2 { make_one(sam) }
    _ = sam.send(Server.remakes.make_again(2001))
    order(member("cy"), "Mocha")
    make_one(sam)
    if is_split { order(bo, "Tea") }
    order(member("di"), "Mocha")
    expect rounds(sam)
      == if is_split { "cy Mocha, di Mocha, bo Tea" } else { "di Mocha, bo Tea, ann Latte" }
  })
}

// NOTES.md counts this as luck. Both lines follow from the rule for remakes.
test "someone's own remake can be a place sooner if they ordered later" with scenarios {
  play(() => {
    (sam, ann, bo, is_split) = (open_bar(), member("ann"), member("bo"), each(false, true))
    order(bo, "Tea", quantity: 2)
    if not is_split { order(ann, "Latte", quantity: 2) }
    for _ in 0..2 { make_one(sam) }
    if is_split { order(ann, "Latte", quantity: 2) }
    order(member("cy"), "Mocha")
    make_one(sam)
    _ = sam.send(Server.remakes.make_again(2001))
    order(member("di"), "Mocha")
    expect rounds(sam)
      == if is_split {
        "cy Mocha, ann Latte, di Mocha | ann Latte"
      } else {
        "di Mocha, bo Tea, ann Latte | ann Latte"
      }
  })
}

type Move = orders(Customer) | is_remade(Customer) | press(Few) | rest
type Moves = List<(Move, Move, Move, Move)> where it.size <= 10

fn is_going_early(counter: Counter, customer_id: Str) -> Bool {
  in_line = Turns { served: counter.turns.served }.next(counter.waiting)
  counter.turns.next(counter.waiting)?.customer_id == customer_id
    and in_line?.customer_id != customer_id
}

// A is the splitter.
test "until the splitter's own remake goes early, splitting a tray has had no more started" (
  moves: Moves,
) {
  var whole = Counter {}, split = Counter {}
  whole.order("a".repeat(tray_size))
  for i, move in moves.flat_map(((a, b, c, d)) => [a, b, c, d]) {
    match move {
      :orders(customer) => {
        if customer is not :a { whole.order(customer.name) }
        split.order(customer.name)
      }
      :is_remade(customer) => {
        whole.remake(customer.name)
        split.remake(customer.name)
      }
      :press(count) => for _ in 0..count {
        whole.make()
        if split.waiting.is_empty() and i % 2 == 0 { split.rest() }  // a lull
        if is_going_early(split, "a") { return }
        split.make()
        if whole.turns_of('a') >= tray_size { return }
        expect whole.turns_of('a') >= split.turns_of('a')
      }
      :rest => {
        whole.rest()
        split.rest()
      }
    }
  }
}
