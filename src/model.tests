// Runs generated days on the real server, and on a plain model that's written from NOTES.md.
import server/scenarios { TestClient, kill, start, wait }
import ./bar
import ./bookings
import ./helpers { book_for, id_of, member, open_bar, order, scene_time, signed_in }
import ./main { play }
import ./orders
import ./people
import ./queue
import ./remakes
import ./tracking
import ./trays { Line }

type Customer = ann | bo | cy
type Few = Int where 1 <= it <= 3

// `cancel` counts back from the customer's latest drink, whatever has become of it. One `pause` is
// too short for a fresh start, and two are enough. A booking is for tomorrow, until `bring_forward`
// moves the customer's latest to so soon that it joins. `remake` counts back from the latest drink
// that was started.
type Action =
  | order(Customer, quantity: Few)
  | cancel(Customer, back: Few)
  | book(Customer, quantity: Few)
  | bring_forward(Customer)
  | disable_and_enable(Customer)
  | remake(back: Few)
  | start_one
  | make(count: Few)
  | pause(count: Few)
  | restart

type Day = List<(Action, Action, Action)> where it.size <= 10

data ModelCup { id: Int, order_number: Int, customer: Customer, is_remake: Bool = false }

data ModelBooking { id: Text, customer: Customer, quantity: Few }

data Model {
  waiting: List<ModelCup> = [],
  started: List<ModelCup> = [],
  booked: List<ModelBooking> = [],
  in_hand: Int? = none,
  finished: List<(Int, Moment)> = [],  // those that haven't been replaced
  line: List<Customer> = [],           // those whose turn is remembered
  idle_for: Duration = 0s,

  // These times count events.
  clock: Int = 0,
  pressed_at: Map<Int, Int> = Map(),  // by remake
  last_turn_at: Map<Customer, Int> = Map(),
  came_at: Map<Customer, Int> = Map(),  // when they last had nothing waiting

  // Each remake, with each customer who was ahead of it when someone was disabled.
  kept_behind: List<(Int, Customer)> = [],
}

fn Model.tick(edit self) -> Int {
  @clock += 1
  @clock
}

fn Model.add(edit self, cup: ModelCup) {
  now = @tick()
  if @waiting.all(other => other.customer != cup.customer) {
    @came_at[cup.customer] = now
    @kept_behind.retain(((_, customer)) => customer != cup.customer)
  }

  if cup.is_remake { @pressed_at[cup.id] = now }
  @waiting.insert(
    if cup.is_remake { @waiting.count(it => it.is_remake) } else { @waiting.size },
    cup,
  )
}

fn Model.place_of(self, cup: ModelCup) -> Int { @line.find(cup.customer) else -1 }

// Whether this drink's customer was ahead of the remake at the press, or has been left waiting
// since its customer's last turn, and hasn't had their turn.
fn Model.holds_up(self, other: ModelCup, remake: ModelCup) -> Bool {
  since = max(@pressed_at.get(remake.id) else 0, @last_turn_at.get(remake.customer) else 0)
  (@place_of(other) < @place_of(remake) and (@came_at.get(other.customer) else 0) < since)
    or @kept_behind.has((remake.id, other.customer))
}

fn Model.take_next(edit self) -> ModelCup? {
  if @waiting.is_empty() { return none }

  @rest()
  in_line = @waiting.sorted_by(cup => @place_of(cup))
  remake =
    in_line.first_where(it => it.is_remake and not in_line.any(other => @holds_up(other, it)))
  cup = copy (remake else in_line[0])
  @waiting.retain(other => other != cup)
  @line.retain(customer => customer != cup.customer)
  @line.push(cup.customer)
  @last_turn_at[cup.customer] = @tick()
  @kept_behind.retain(((_, customer)) => customer != cup.customer)
  @started.push(cup)
  @in_hand = cup.id
  cup
}

// The line comes round to the first who has a drink waiting.
fn Model.rest(edit self) {
  while not @line.is_empty() and @waiting.all(cup => @line.has(cup.customer)) {
    _ = @line.remove(0)
  }
}

fn Model.still_to_come(self) -> List<ModelCup> {
  var future = copy self, cups = List<ModelCup>()
  while future.take_next() is some(cup) { cups.push(cup) }
  cups
}

fn Model.may_be_remade(self) -> List<Int> {
  @finished.filter(((_, at)) => scene_time() - at < 15m).map(((id, _)) => id).reversed()
}

data Scene {
  barista: TestClient,
  customers: List<TestClient>,
  ordered: List<ModelCup> = [],
  model: Model = Model {},
}

fn Scene.apply(edit self, action: Action) {
  match action {
    :order(customer, quantity) => @order(customer, quantity)
    :cancel(customer, back) => @cancel(customer, back)
    :book(customer, quantity) => @book(customer, quantity)
    :bring_forward(customer) => @bring_forward(customer)
    :disable_and_enable(customer) => @disable_and_enable(customer)
    :remake(back) => @remake(back)
    :start_one => @start_one()
    :make(count) => {
      for _ in 0..count { @start_one() }
      @finish()
    }
    :pause(count) => {
      wait(70s * count)
      @model.idle_for += 70s * count
    }
    :restart => {
      kill()
      start([])
    }
  }

  if @model.in_hand is none and @model.idle_for >= 2m { @model.rest() }
}

fn Scene.order(edit self, customer: Customer, quantity: Few) {
  client = @customers[Int(customer)]
  quote = client.send(Server.orders.quote([Line { drink: "Latte", quantity }]))
  order_number = client.send(Server.orders.place([Line { drink: "Latte", quantity }]))
  @expect_order(customer, order_number, quantity, quote)
}

fn Scene.book(edit self, customer: Customer, quantity: Few) {
  id = book_for(
    @customers[Int(customer)],
    scene_time().round_up(1m) + 24h,
    "Latte",
    quantity: quantity,
  )
  @model.booked.push(ModelBooking { id, customer, quantity })
}

// The model knows no difference between this and an order.
fn Scene.bring_forward(edit self, customer: Customer) {
  at = @model.booked.find_last_where(it => it.customer == customer) else return
  ModelBooking { id, quantity, .. } = @model.booked.remove(at)
  client = @customers[Int(customer)]
  quote = client.send(Server.orders.quote([Line { drink: "Latte", quantity }]))
  client.send(Server.bookings.move(id, scene_time().round_up(1m) + 1m))
  @expect_order(customer, (@ordered.map(cup => cup.order_number).max() else 0) + 1, quantity, quote)
}

fn Scene.expect_order(
  edit self,
  customer: Customer,
  order_number: Int,
  quantity: Few,
  quote: Int?,
) {
  tracked = @customers[Int(customer)].send(Server.tracking.current()).last()
    else panic("it was just ordered")
  expect tracked.number == order_number
  expect tracked.cups.size == quantity and tracked.estimate?.minutes == quote

  cups = tracked.cups.map(cup => ModelCup { id: cup.id, order_number, customer })
  @ordered.extend(cups)
  for cup in cups { @model.add(cup) }
}

fn Scene.cancel(edit self, customer: Customer, back: Few) {
  cup = @ordered.filter(it => it.customer == customer).last_items(back).first() else return
  reply = @customers[Int(customer)].post_call(Server.orders.cancel([cup.id]))
  if @model.started.has(cup) {
    expect reply.contains("already been started")
  } else {
    expect reply.status() == 200
    @model.waiting.retain(other => other != cup)
  }
}

fn Scene.disable_and_enable(edit self, customer: Customer) {
  id = id_of(@barista, customer.name)
  for is_disabled in [true, false] { @barista.send(Server.people.set_disabled(id, is_disabled)) }
  @customers[Int(customer)] = signed_in(customer.name)
  to_come = @model.still_to_come()
  for remake in to_come.filter(cup => cup.is_remake) {
    for ahead in to_come {
      if ahead.customer == remake.customer { break }
      @model.kept_behind.push((remake.id, ahead.customer))
    }
  }

  @model.waiting.retain(cup => cup.customer != customer)
  expect @model.still_to_come() == to_come.filter(cup => cup.customer != customer)
  @model.booked.retain(booking => booking.customer != customer)
}

fn Scene.remake(edit self, back: Few) {
  spilled = @model.started.last_items(back).first() else return
  call = Server.remakes.make_again(spilled.id)
  if not @model.may_be_remade().has(spilled.id) {
    expect @barista.send(call) fails e and e.kind is :invalid
    return
  }

  fresh = ModelCup { ..spilled, id: @barista.send(call), is_remake: true }
  @model.finished.retain(((id, _)) => id != spilled.id)
  @model.add(fresh)
  @ordered.push(fresh)
}

fn Scene.start_one(edit self) {
  @finish()
  if @model.take_next() is some(cup) {
    expect @barista.send(Server.bar.take_next()) == cup.id
  } else {
    expect @barista.send(Server.bar.take_next()) fails e and e.message.contains("nothing waiting")
  }
}

fn Scene.finish(edit self) {
  id = @model.in_hand.take() else return
  @barista.send(Server.bar.finish(id))
  @model.finished.push((id, scene_time()))
  @model.idle_for = 0s
}

fn Scene.check_screens(self) {
  to_come = @model.still_to_come()
  board = @barista.send(Server.queue.board())
  expect board.rounds.flatten().map(ticket => ticket.id) == to_come.map(cup => cup.id)
  expect board.making.first()?.id == @model.in_hand
  expect @barista.send(Server.bookings.coming()).map(it => it.id) == @model.booked.map(it => it.id)
  expect @barista.send(Server.remakes.finished()).map(it => it.id) == @model.may_be_remade()

  for customer in Customer.all {
    shown = @customers[Int(customer)].send(Server.tracking.current())
    for order in shown {
      expect order.cups.size
        == @ordered.count(it => it.order_number == order.number and not it.is_remake)
    }

    for cup in to_come.filter(it => it.customer == customer) {
      order = shown.first_where(it => it.number == cup.order_number)
      expect order?.ahead?.total
        == to_come.find_last_where(it => it.order_number == cup.order_number)
    }
  }
}

fn compare(actions: [Action]) {
  play(() => {
    var scene = Scene { barista: open_bar(), customers: Customer.all.map(it => member(it.name)) }
    for action in actions {
      scene.apply(action)
      scene.check_screens()
    }
  })
}

test "the server agrees with a plain model of the queue" (day: Day) with scenarios {
  set_time_limit(5m)
  compare(day.flat_map(((first, second, third)) => [first, second, third]))
}

// A generated day seldom has all that it takes to show whether the turns started over.
test "they agree on what comes between a turn and a fresh start" with scenarios {
  set_time_limit(5m)
  between: List<Action> = each(
    [:pause(1)],
    [:pause(2)],
    [:order(:cy, 1), :pause(2)],
    [:order(:cy, 2), :make(1), :pause(2)],
    [:order(:cy, 2), :make(1), :pause(2), :cancel(:ann, 1)],
    [:pause(1), :order(:ann, 1), :pause(1)],
    [:make(1), :pause(1)],
    [:make(1), :pause(2)],
    [:start_one, :pause(2)],
    [:pause(2), :cancel(:ann, 1)],
    [:cancel(:ann, 1), :pause(2)],
    [:disable_and_enable(:ann)],
    [:order(:cy, 2), :make(1), :pause(2), :disable_and_enable(:ann)],
    [:remake(1), :pause(2)],
    [:order(:cy, 2), :make(2), :pause(2), :remake(1), :remake(2), :cancel(:ann, 1)],
    [:order(:cy, 1), :make(2), :pause(2), :order(:bo, 1), :remake(1), :restart, :remake(2)],
    [:make(1), :restart],
    [:make(1), :pause(1), :restart, :pause(1)],
    [:cancel(:ann, 1), :pause(1), :cancel(:ann, 1), :make(1), :pause(1)],
  )
  opening: List<Action> = [:order(:ann, 2), :make(1)]
  ending: List<Action> = [:order(:ann, 1), :order(:bo, 1), :make(3)]
  booked_ending: List<Action> = [:book(:ann, 1), :bring_forward(:ann), :order(:bo, 1), :make(3)]
  compare(opening + between + each(ending, booked_ending))
}

// Nor does one often have several people come and go while a remake waits.
test "they agree on whatever happens around a remake" (
  before: (Action, Action),
  back: Few,
  after: (Action, Action, Action, Action),
) with scenarios {
  set_time_limit(5m)
  opening: List<Action> = [:order(:bo, 2), :order(:ann, 1), :make(2), before.0, before.1]
  compare(opening + [:remake(back), :order(:cy, 1), after.0, after.1, after.2, after.3, :make(3)])
}
