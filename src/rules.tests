// These tests break each rule on purpose. The mutations never do, so nothing else
// would notice if a rule were weakened or removed.
import server/private_rows { Private }
import ./fairness { Turns }
import ./state { Drink, Note, last_busy_at }

const noon = Moment.epoch() + 12h

// Sam is making cup 1, which is Ann's. Her cup 2 is waiting, but Bo's cup 3 is next.
fn busy_bar() -> State {
  var db = last_busy_at(noon)
  db.turns = Turns { served: ["ann"] }
  db.orders.insert(1, Order { customer_id: "ann", placed_at: noon })
  db.cups.insert(1, Cup { ..tea_for("ann"), status: :making("sam", noon) })
  db.cups.insert(2, tea_for("ann"))
  db.cups.insert(3, tea_for("bo"))
  db.at_bar_until.insert("sam", noon + 12m)
  db.notes.insert(1, Private<Note>("ann", "No nuts"))
  db.bookings.insert("meeting", meeting())
  db
}

// Changes are made at one o'clock, which is an hour before this.
fn meeting() -> Booking {
  mocha = cups.TrayDrink { name: "Mocha", minutes: 4, note: Private<Note>("ann", "No nuts") }
  drinks = [mocha, cups.TrayDrink { name: "Tea", minutes: 2 }]
  Booking { customer_id: "ann", at: noon + 2h, drinks }
}

fn tea_for(customer_id: Str) -> Cup {
  Cup { order_number: 1, customer_id, drink: "Tea", minutes: 2 }
}

// Sam and Tia are the staff.
fn is_allowed(user_id: Str, make_edit: fn(edit State)) -> Bool {
  is_allowed_from(busy_bar(), user_id, make_edit)
}

fn is_allowed_from(before: State, user_id: Str, make_edit: fn(edit State)) -> Bool {
  role = if user_id is "sam" | "tia" { Role.staff } else { Role.member }
  var after = copy before, tx = saved_state.fake_tx(user_id, noon + 1h, role.rank())
  make_edit(edit after)
  saved_state.run_rules(before, after, edit tx)
  tx.broken_rule is none
}

fn start(edit db: State, cup_id: Int, barista_id: Str) {
  db.turns = db.turns_after_serving(Waiting {
    id: cup_id,
    customer_id: db.cups.get(cup_id)?.customer_id else "",
  })

  db.set_status(cup_id, :making(barista_id, noon))
}

test "only staff can set someone else's name" {
  expect is_allowed(each("ann", "sam"), db => db.names.put("ann", "Ann"))
  expect not is_allowed("bo", db => db.names.put("ann", "Ann"))
}

test "only staff change the menu" {
  tea = Drink { name: "Tea", minutes: 2 }
  expect is_allowed("sam", db => db.menu.put("tea", tea))
  expect not is_allowed("ann", db => db.menu.put("tea", tea))
}

test "a note is its customer's, and is never changed" {
  note = Private<Note>("ann", "Oat milk")
  expect is_allowed("ann", db => db.notes.put(2, note))
  expect not is_allowed("bo", db => db.notes.put(2, note))
  expect not is_allowed("ann", db => db.notes.put(3, note))
  expect not is_allowed(each("ann", "sam"), db => db.notes.put(1, note))
}

test "only staff say who is at the bar" {
  expect is_allowed("sam", db => db.at_bar_until.put("sam", noon))
  expect not is_allowed("ann", db => db.at_bar_until.put(each("ann", "sam"), noon))
}

test "a barista only comes to the bar by taking a drink" {
  expect not is_allowed(each("sam", "tia"), db => db.at_bar_until.put("tia", noon))
  for arriving in ["tia", "bo"] {
    is_counted = is_allowed("tia", db => {
      start(edit db, 3, "tia")
      db.at_bar_until.put(arriving, noon)
    })

    expect is_counted == (arriving == "tia")
  }
}

test "customers order only for themselves" {
  expect is_allowed("ann", db => db.cups.put(4, tea_for("ann")))
  expect not is_allowed(each("bo", "sam"), db => db.cups.put(4, tea_for("ann")))
  expect not is_allowed("bo", db => db.orders.put(1, Order { customer_id: "bo", placed_at: noon }))
  expect not is_allowed("bo", db => db.orders.put(2, Order { customer_id: "ann", placed_at: noon }))
}

test "no id is left for a later order to get ahead with" {
  expect is_allowed("ann", db => db.cups.put(1999, tea_for("ann")))
  expect not is_allowed("ann", db => db.cups.put(2001, tea_for("ann")))
  expect not is_allowed("ann", db => db.orders.remove(1))
}

test "only its customer sends a tray, and it's never forgotten" {
  var before = busy_bar()
  before.sent_trays.insert(("ann", 1, noon), ())
  expect is_allowed_from(before, "ann", db => db.sent_trays.insert(("ann", 2, noon), ()))
  expect not is_allowed_from(before, "sam", db => db.sent_trays.insert(("ann", 2, noon), ()))
  expect not is_allowed_from(before, "ann", db => db.sent_trays.remove(("ann", 1, noon)))
}

test "a barista can only take the drink that's next" {
  expect is_allowed("tia", db => start(edit db, 3, "tia"))
  expect not is_allowed("tia", db => start(edit db, 2, "tia"))
}

test "a turn can't go uncounted, or be forgotten while the bar is busy" {
  expect not is_allowed("tia", db => db.set_status(3, :making("tia", noon)))
  expect not is_allowed(each("ann", "sam"), db => { db.turns = Turns {} })
}

test "only staff take a drink or finish one, and they take it for themselves" {
  expect not is_allowed(each("bo", "tia"), db => start(edit db, 3, "bo"))
  expect not is_allowed("ann", db => db.set_status(1, :done(noon)))
  expect is_allowed(each("sam", "tia"), db => db.set_status(1, :done(noon)))
}

test "a started drink can't be taken again, canceled or put back" {
  status: cups.Status = each(:making("tia", noon), :canceled("tia", noon), :waiting)
  expect not is_allowed(each("ann", "tia"), db => db.set_status(1, status))
}

test "the rules that name the harm refuse it by themselves" {
  before = busy_bar()
  var after = copy before
  after.set_status(1, each(:making("tia", noon), :waiting))
  expect not no_cup_is_taken_twice(before, after)
  after.set_status(1, :canceled("ann", noon))
  expect not no_started_cup_is_canceled(before, after)
}

test "a waiting drink is canceled by its customer or by staff" {
  expect is_allowed("ann", db => db.set_status(2, :canceled("ann", noon)))
  expect is_allowed("sam", db => db.set_status(2, :canceled("sam", noon)))
  expect not is_allowed("bo", db => db.set_status(2, :canceled("bo", noon)))
}

test "a cancellation can't be put down to someone else" {
  expect not is_allowed("ann", db => db.set_status(2, :canceled("sam", noon)))
  expect not is_allowed("sam", db => db.set_status(2, :canceled("ann", noon)))
}

test "nobody goes on ordering drinks only to cancel them" {
  canceled = each(499, 500)
  var before = busy_bar()
  for i in 0..canceled {
    before.cups.insert(4 + i, Cup { ..tea_for("ann"), status: :canceled("ann", noon) })
  }

  expect is_allowed_from(before, "ann", db => db.cups.put(1001, tea_for("ann"))) == (canceled < 500)
  expect is_allowed_from(before, "bo", db => db.cups.put(1001, tea_for("bo")))
  expect is_allowed_from(before, "ann", db => db.bookings.put("another", meeting()))
    == (canceled < 500)
  expect is_allowed_from(before, "", db => join_meeting(edit db))
}

type Someone = ann | anna | bo
type Hour = Int where 0 <= it <= 2
type Fate = waiting | done | canceled_by(Someone)

test "only your own cancellations of your own drinks count against you" (
  drinks: List<(Someone, Fate, Hour)>,
  trays: List<(Someone, Fate, Hour)>,
) {
  var db = last_busy_at(noon)
  for id, (customer, fate, hour) in drinks {
    status: cups.Status = match fate {
      :waiting => :waiting
      :done => :done(noon + 1h * hour)
      :canceled_by(canceler) => :canceled(canceler.name, noon + 1h * hour)
    }

    db.cups.insert(id, Cup { ..tea_for(customer.name), status })
  }

  // Each of these has two drinks.
  for id, (customer, fate, hour) in trays {
    var booking = Booking { ..meeting(), customer_id: customer.name }
    booking.fate = match fate {
      :waiting => :coming
      :done => :missed
      :canceled_by(canceler) => :canceled(canceler.name, noon + 1h * hour)
    }

    db.bookings.insert("{id}", booking)
  }

  for who in Someone.all {
    for since in 0..=3 {
      own = (drinks + trays + trays).count(((customer, fate, hour)) => {
        customer == who and fate == :canceled_by(who) and hour >= since
      })

      expect db.withdrawn_since(who.name, noon + 1h * since) == own
    }
  }
}

test "a drink isn't lost, swapped, or done without being made" {
  expect not is_allowed("sam", db => db.cups.remove(2))
  expect not is_allowed("sam", db => db.cups.put(1, Cup { ..tea_for("bo"), status: :done(noon) }))
  expect not is_allowed("sam", db => db.cups.put(each(2, 4), Cup {
    ..tea_for("ann"),
    status: :done(noon),
  }))
}

// ## Bookings

test "only its customer makes or moves a booking" {
  (id, user_id) = (each("meeting", "another"), each("ann", "bo", "sam", ""))
  is_saved = is_allowed(user_id, db => db.bookings.put(id, Booking { ..meeting(), at: noon + 3h }))
  expect is_saved == (user_id == "ann")
}

test "a booking's notes are its customer's" {
  bos = Booking { ..meeting(), customer_id: "bo" }
  expect not is_allowed("bo", db => db.bookings.put("another", bos))
  expect is_allowed("bo", db => db.bookings.put("another", Booking {
    ..bos,
    drinks: bos.drinks[1..],
  }))
}

test "a booking is canceled by its customer or by staff, in their own name" {
  (user_id, by_id) = (each("ann", "bo", "sam"), each("ann", "bo", "sam"))
  canceled = Booking { ..meeting(), fate: :canceled(by_id, noon) }
  expect is_allowed(user_id, db => db.bookings.put("meeting", canceled))
    == (user_id == by_id and user_id != "bo")
}

test "a booking isn't lost, handed on or given other drinks" {
  changed = each(
    Booking { ..meeting(), customer_id: "bo" },
    Booking { ..meeting(), drinks: meeting().drinks[1..] },
  )
  expect not is_allowed(each("ann", "bo"), db => db.bookings.put("meeting", changed))
  expect not is_allowed("ann", db => db.bookings.remove("meeting"))
}

// Ann's booking becomes order 2.
fn join_meeting(edit db: State) {
  db.orders.insert(2, Order { customer_id: "ann", placed_at: noon + 1h, booking_id: "meeting" })
  db.cups.insert(2001, Cup { order_number: 2, customer_id: "ann", drink: "Mocha", minutes: 4 })
  db.cups.insert(2002, Cup { ..tea_for("ann"), order_number: 2 })
  db.notes.insert(2001, Private<Note>("ann", "No nuts"))
  _ = db.bookings.update("meeting", booking => { booking.fate = :joined(2) })
}

type Slip =
  | leave_a_drink
  | add_a_drink
  | swap_a_drink
  | leave_the_note
  | add_a_note
  | backdate
  | stay_booked
  | order_twice

test "a booking joins whole and as booked, in anyone's change, and brings nothing else" {
  (user_id, slip) = (each("", "bo", "sam"), Slip.all[each(0..Slip.all.size)])
  expect is_allowed(user_id, db => join_meeting(edit db))
  expect not is_allowed(user_id, db => {
    join_meeting(edit db)
    match slip {
      :leave_a_drink => db.cups.remove(2002)
      :add_a_drink => db.cups.insert(2003, Cup { ..tea_for("ann"), order_number: 2 })
      :swap_a_drink => _ = db.cups.update(2001, cup => { cup.minutes = 10 })
      :leave_the_note => db.notes.remove(2001)
      :add_a_note => db.notes.insert(2002, Private<Note>("ann", "No nuts"))
      :backdate => _ = db.orders.update(2, order => { order.placed_at = noon })
      :stay_booked => db.bookings.put("meeting", meeting())
      :order_twice => db.orders.insert(3, db.orders.get(2) else panic("it has joined"))
    }
  })
}

test "not even its customer can order a booking twice, or bring it back" {
  var before = busy_bar()
  join_meeting(edit before)
  again = Order { customer_id: "ann", placed_at: noon + 1h, booking_id: "meeting" }
  expect not is_allowed_from(before, "ann", db => db.orders.insert(3, again))
  expect not is_allowed_from(before, "ann", db => db.bookings.put("meeting", meeting()))
}

test "a booking joins from two hours before its time, and is missed from 30 minutes after" {
  left = each(121, 120, -29, -30)
  (booking, missed) = (Booking { ..meeting(), at: noon + 1h + 1m * left }, booked_trays.Fate.missed)
  var before = busy_bar()
  before.bookings.put("meeting", booking)
  expect is_allowed_from(before, "", db => join_meeting(edit db)) == (left is 120 | -29)
  expect is_allowed_from(before, "", db => db.bookings.put("meeting", Booking {
    ..booking,
    fate: missed,
  })) == (left == -30)
}

// ## Remakes

const fresh_id = cups.first_remake_id

// Ann's cup 1 was finished this long before the change, and she has picked her order up.
fn after_a_spill(ago: Duration = 1m) -> State {
  var db = busy_bar()
  db.set_status(1, :done(noon + 1h - ago))
  _ = db.orders.update(1, order => { order.is_picked_up = true })
  db
}

fn remake(edit db: State) {
  id = cups.id_of_remake(db.remake_count)
  db.remake_count += 1
  db.cups.insert(id, Cup { ..tea_for("ann"), replaces: 1 })
  db.notes.insert(id, Private<Note>("ann", "No nuts"))
  _ = db.orders.update(1, order => { order.is_picked_up = false })
}

test "only staff have a drink made again, and only one that has just been finished" {
  (user_id, ago) = (each("ann", "bo", "sam", ""), each(0s, 15m - 1ms, 15m))
  expect is_allowed_from(after_a_spill(ago: ago), user_id, db => remake(edit db))
    == (user_id == "sam" and ago < 15m)

  var unfinished = after_a_spill()
  unfinished.set_status(1, each(:waiting, :making("sam", noon + 1h), :canceled("ann", noon + 1h)))
  expect not is_allowed_from(unfinished, "sam", db => remake(edit db))
}

test "a drink isn't replaced twice, even if its remake was canceled" {
  var before = after_a_spill()
  remake(edit before)
  before.set_status(fresh_id, each(:waiting, :done(noon + 1h), :canceled("sam", noon + 1h)))
  expect not is_allowed_from(before, "tia", db => remake(edit db))
  expect not is_allowed_from(after_a_spill(), "tia", db => {
    for _ in 0..2 { remake(edit db) }
  })
}

type Mixup = customer | name | minutes | order | note | no_note | count | placed_at

test "a replacement is the same drink, and brings nothing else" {
  mixup = Mixup.all[each(0..Mixup.all.size)]
  expect not is_allowed_from(after_a_spill(), "sam", db => {
    remake(edit db)
    match mixup {
      :customer => _ = db.cups.update(fresh_id, cup => { cup.customer_id = "sam" })
      :name => _ = db.cups.update(fresh_id, cup => { cup.drink = "Mocha" })
      :minutes => _ = db.cups.update(fresh_id, cup => { cup.minutes = 10 })
      :order => _ = db.cups.update(fresh_id, cup => { cup.order_number = 2 })
      :note => db.notes.put(fresh_id, Private<Note>("ann", "Nuts"))
      :no_note => db.notes.remove(fresh_id)
      :count => db.remake_count = 0
      :placed_at => _ = db.orders.update(1, order => { order.placed_at = noon + 1h })
    }
  })
}

test "neither a drink nor its replacement is given a note afterward" {
  var before = after_a_spill()
  remake(edit before)
  for id in [1, fresh_id] { before.notes.remove(id) }
  note = Private<Note>("ann", "No nuts")
  expect not is_allowed_from(before, "ann", db => db.notes.put(each(1, fresh_id), note))
}

test "only a remake goes before the drinks that were ordered, or brings an order back" {
  expect not is_allowed("ann", db => {
    db.remake_count += 1
    db.cups.put(fresh_id, tea_for("ann"))
  })

  expect not is_allowed_from(after_a_spill(), "sam", db => {
    _ = db.orders.update(1, order => { order.is_picked_up = false })
  })
}
