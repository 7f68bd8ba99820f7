import calls
import tasks
import test_tabs { BrowserTab, css }
import server/scenarios { TestClient, becomes_true, kill, start, wait }
import ./bar
import ./cups
import ./helpers {
  barista, book_for, finish_next_at, invited, make_one, member, menu_item, open_bar, order,
  order_and_cancel, rounds, summary, today_at, wait_until,
}
import ./history { PastCup }
import ./main { play }
import ./menu { Details }
import ./orders
import ./people
import ./queue
import ./tracking
import ./trays { Line }

fn remake(staff: TestClient, cup_id: Int) -> Int { staff.send(Server.remakes.make_again(cup_id)) }

test "a remake is the drink that was made, whatever has happened to the menu" with scenarios {
  play(() => {
    (_, sam, tia, bo) = (open_bar(), barista("sam"), barista("tia"), member("bo"))
    order(bo, "Mocha")
    finish_next_at(sam, 4)
    item = menu_item(sam, "Mocha").id
    slower =
      calls.Edit.of(Details { name: "Mocha", minutes: 4 }, Details { name: "Mocha", minutes: 10 })
    _ = sam.send(Server.menu.update(item, slower))
    sam.send(Server.menu.set_sold_out(item, true))
    if each(true, false) {
      sam.send(Server.menu.remove(calls.Seen.of(menu_item(sam, "Mocha"))))
    }

    _ = remake(tia, 1001)
    expect rounds(bo) == "bo Mocha" and bo.send(Server.queue.board()).minutes_to_clear == 4
  })
}

test "only staff have a drink made again, and only a finished one" with scenarios {
  play(() => {
    (_, sam, ann, bo) = (open_bar(), barista("sam"), member("ann"), member("bo"))
    _ = ann.send(Server.orders.place([Line { drink: "Mocha", note: "No nuts" }]))
    make_one(sam)
    for customer in [ann, bo] {
      expect remake(customer, 1001) fails e and e.kind is :forbidden
    }

    fresh = remake(sam, 1001)
    board = bo.post_call(Server.queue.board())
    expect rounds(bo) == "ann Mocha" and not board.contains("nuts")

    unfinished = "That Mocha hasn't been finished, so it can't be made again."
    expect remake(sam, fresh) fails e and e.message == unfinished
    _ = sam.send(Server.bar.take_next())
    expect remake(sam, fresh) fails e and e.message == unfinished
    order_and_cancel(bo, bo, 1)
    expect remake(sam, 2001) fails e
      and e.message == "That Tea was canceled, so it can't be made again."
    expect remake(sam, 9) fails e and e.kind is :not_found
    expect rounds(bo) == ""
  })
}

test "of two presses at once, one is told that it's already being made again" with scenarios {
  play(() => {
    (_, staff) = (open_bar(), [barista("sam"), barista("tia")])
    order(member("ann"), "Latte")
    make_one(staff[0])
    simulate(only: [], () => {
      replies = tasks.map_index(2, i => staff[i].post_call(Server.remakes.make_again(1001)))
      expect replies.count(reply => reply.status() == 200) == 1
      expect replies.count(reply => reply.contains("That Latte is already being made again.")) == 1
    })

    expect rounds(staff[0]) == "ann Latte"
  })
}

test "a second press is refused, whatever became of the first" with scenarios {
  play(() => {
    (admin, ann) = (open_bar(), member("ann"))
    order(ann, "Latte")
    make_one(admin)
    fresh = remake(admin, 1001)
    make_one(admin)
    expect remake(admin, 1001) fails e and e.message == "That Latte has already been made again."
    ann.send(Server.orders.cancel([remake(admin, fresh)]))
    expect remake(admin, fresh) fails e
      and e.message == "That Latte has already had a remake, which was canceled."
  })
}

test "a remake is asked for once, even if the server crashes or its disk fails" with scenarios {
  play(() => {
    admin = open_bar()
    order(member("ann"), "Latte")
    make_one(admin)
    same_call = admin.with_header("idempotency-key", "spilled")
    _ = simulate(() => same_call.post_call(Server.remakes.make_again(1001)))
    expect remake(same_call, 1001) succeeds
    expect rounds(admin) == "ann Latte"
  })
}

test "a remake is its customer's next turn, and takes nobody else's" with scenarios {
  play(() => {
    (admin, ann, bo) = (open_bar(), member("ann"), member("bo"))
    _ = ann.send(Server.orders.place(["Latte", "Mocha", "Tea"].map(drink => Line { drink })))
    order(bo, "Espresso", quantity: 2)
    make_one(admin)
    _ = remake(admin, 1001)
    expect rounds(admin) == "bo Espresso, ann Latte | bo Espresso, ann Mocha | ann Tea"
    for _ in 0..2 { make_one(admin) }
    expect rounds(admin) == "bo Espresso, ann Mocha | ann Tea"
  })
}

test "remakes go first, as they were asked for, once their customers' turns are forgotten"
    with scenarios {
  play(() => {
    (admin, ann, bo, cy) = (open_bar(), member("ann"), member("bo"), member("cy"))
    order(ann, "Latte")
    order(bo, "Tea")
    for _ in 0..2 { make_one(admin) }
    (pause, is_cy_first, expected) = each(
      (1m, true, "cy Mocha, ann Latte, bo Tea"),
      (1m, false, "ann Latte, bo Tea, cy Mocha"),
      (3m, true, "bo Tea, ann Latte, cy Mocha"),
      (3m, false, "bo Tea, ann Latte, cy Mocha"),
    )
    wait(pause)
    if is_cy_first { order(cy, "Mocha") }
    for id in [2001, 1001] { _ = remake(admin, id) }
    if not is_cy_first { order(cy, "Mocha") }
    expect rounds(admin) == expected
  })
}

test "a drink is made again for someone who is at either limit" with scenarios {
  play(() => {
    (admin, ann) = (open_bar(), member("ann"))
    order(ann, "Latte")
    make_one(admin)
    is_full = each(true, false)
    if is_full {
      order(ann, "Tea", quantity: 50)
    } else {
      for _ in 0..10 { order_and_cancel(ann, ann, 50) }
    }

    _ = remake(admin, 1001)
    expect rounds(admin) == "ann Latte" + " | ann Tea".repeat(if is_full { 50 } else { 0 })
    expect order(ann, "Tea") fails e and e.kind is :invalid
  })
}

test "someone who is disabled has no remake waiting, whichever came first" with scenarios {
  play(() => {
    (admin, (ann, ann_id)) = (open_bar(), invited("ann"))
    order(ann, "Latte", quantity: 2)
    for _ in 0..2 { make_one(admin) }
    _ = remake(admin, 1001)
    admin.send(Server.people.set_disabled(ann_id, true))
    expect remake(admin, 1002) fails e
      and e.message == "ann has been disabled, so that Latte can't be made again."
    expect rounds(admin) == ""
    admin.send(Server.people.set_disabled(ann_id, false))
    _ = remake(admin, 1002)
    expect rounds(admin) == "ann Latte"
  })
}

// ## Those who order after the press

test "a remake goes before those who order after the press, and not those who were ahead of it"
    with scenarios {
  play(() => {
    (sam, ann, bo, cy) = (open_bar(), member("ann"), member("bo"), member("cy"))
    (is_bo_early, expected, bos_minutes, ids) = each(
      (false, "ann Latte, bo Tea, cy Mocha", 5, [cups.first_remake_id, 2001, 3001]),
      (true, "bo Tea, ann Latte, cy Mocha", 2, [2001, cups.first_remake_id, 3001]),
    )
    order(ann, "Latte")
    _ = sam.send(Server.bar.take_next())
    wait_until(9, 1)
    if is_bo_early { order(bo, "Tea") }
    wait_until(9, 3)
    sam.send(Server.bar.finish(1001))
    _ = remake(sam, 1001)
    if not is_bo_early {
      expect bo.send(Server.orders.quote([Line { drink: "Tea" }])) == 5
      order(bo, "Tea")
    }

    order(cy, "Mocha")
    if each(false, true) {
      kill()
      start([])
    }

    expect rounds(sam) == expected
    expect bo.send(Server.tracking.current())[0].estimate?.minutes == bos_minutes
    expect ann.send(Server.tracking.current())[0].ahead?.total == Int(is_bo_early)
    for id in ids {
      expect sam.send(Server.bar.take_next()) == id
      sam.send(Server.bar.finish(id))
    }
  })
}

test "a second remake waits for whoever the first left waiting, and for nobody later"
    with scenarios {
  play(() => {
    (sam, ann, bo, cy) = (open_bar(), member("ann"), member("bo"), member("cy"))
    order(ann, "Latte", quantity: 2)
    for _ in 0..2 { make_one(sam) }
    for id in [1001, 1002] { _ = remake(sam, id) }
    order(bo, "Tea")
    expect rounds(sam) == "ann Latte, bo Tea | ann Latte"
    make_one(sam)
    order(cy, "Mocha")
    expect rounds(sam) == "bo Tea, ann Latte, cy Mocha"
  })
}

test "a remake waits for a tray that's ahead of it, and so for the newcomers who go ahead of that"
    with scenarios {
  play(() => {
    (sam, ann, (bo, bo_id), cy) = (open_bar(), member("ann"), invited("bo"), member("cy"))
    order(bo, "Tea", quantity: 3)
    order(ann, "Latte")
    for _ in 0..2 { make_one(sam) }
    _ = remake(sam, 2001)
    order(cy, "Mocha")
    expect rounds(sam) == "cy Mocha, bo Tea, ann Latte | bo Tea"
    match each("has his turn", "cancels", "is disabled") {
      "has his turn" => {
        for _ in 0..2 { make_one(sam) }
        order(member("di"), "Tea")
        expect rounds(sam) == "ann Latte, di Tea, bo Tea"
      }
      "cancels" => {
        bo.send(Server.orders.cancel([1002, 1003]))
        order(bo, "Espresso")
        expect rounds(sam) == "ann Latte, cy Mocha, bo Espresso"
      }
      else => {
        sam.send(Server.people.set_disabled(bo_id, true))
        order(member("di"), "Tea")
        expect rounds(sam) == "cy Mocha, ann Latte, di Tea"
      }
    }
  })
}

test "a remake still waits for someone who swaps one drink for another" with scenarios {
  play(() => {
    (sam, ann, bo) = (open_bar(), member("ann"), member("bo"))
    order(ann, "Latte")
    order(bo, "Tea")
    make_one(sam)
    _ = remake(sam, 1001)
    order(bo, "Mocha")
    bo.send(Server.orders.cancel([2001]))
    expect rounds(sam) == "bo Mocha, ann Latte"
  })
}

// ## The order that it's in

test "an order isn't ready until its remake is done, and doesn't grow" with scenarios, test_tabs {
  play(() => {
    (_, sam, ann) = (open_bar(), barista("sam"), member("ann"))
    _ = ann.send(Server.orders.place([Line { drink: "Latte", note: "Oat milk" }]))
    finish_next_at(sam, 3)
    wait_until(9, 4)
    _ = remake(sam, 1001)
    (tab, at_bar) = (ann.open_tab("/"), sam.open_tab("/bar"))
    expect summary(tab) == ["Order #1", "You're next", "3 min"] and rounds(ann) == "ann Latte"
    expect tab.texts(css(".cup p, .cup small")) == ["Latte", "Oat milk", "Being made again"]
    expect ann.send(Server.orders.pick_up(1)) fails e and e.message == "That order isn't ready yet."
    expect ann.send(Server.history.list()).is_empty()

    at_bar.click("Take the next drink")
    expect at_bar.texts(css(".station :is(small, h2, .badge, .note)"))
      == ["Order #1 · drink 1 of 1", "Latte for ann", "Remake", "Oat milk"]
    expect summary(tab) == ["Order #1", "Being made now", "3 min"]
    expect tab.is_visible("Being made again")

    wait_until(9, 7)
    at_bar.click("Done")
    expect summary(tab) == ["Order #1", "Ready at the counter"]
    expect tab.texts(css(".cup p, .cup small")) == ["Latte", "Oat milk", "Ready"]
    expect sam.send(Server.queue.board()).made_in_last_hour == 2
    tab.visit("/history")
    expect tab.texts(css("tbody strong, tbody .badge")) == ["Latte", "Made"]
    expect tab.texts(css("tbody tr > :nth-child(4)")) == ["8"]  // It took just over 7 minutes.
    tab.click("Order again")
    expect tab.texts(css(".tray strong, .tray output")) == ["Latte", "1"]
    expect tab.value("Note for Latte") == "Oat milk"
  })
}

test "a booked drink's remake shows the booked time, and is expected late"
    with scenarios, test_tabs {
  play(() => {
    (_, sam, ann) = (open_bar(), barista("sam"), member("ann"))
    _ = book_for(ann, today_at(9, 10), "Latte")
    wait_until(9, 7)
    finish_next_at(sam, 10)
    (tab, at_bar) = (ann.open_tab("/"), sam.open_tab("/bar"))
    tab.click("Picked up")
    expect summary(tab).is_empty()

    wait_until(9, 12)
    at_bar.click("Make again")
    at_bar.click("Take the next drink")
    wait(1s)
    expect tab.texts(css(".order .badge, .cup small"))
      == ["Booked for 9:10 AM", "Expected late", "Being made again"]
    expect at_bar.texts(css(".station strong")) == ["Remake", "Booked for 9:10 AM"]
  })
}

test "a remake has its drink's place in the order, however often it's made" with scenarios {
  play(() => {
    (admin, ann) = (open_bar(), member("ann"))
    lines = [Line { drink: "Latte" }, Line { drink: "Tea", note: "Weak" }, Line { drink: "Mocha" }]
    _ = ann.send(Server.orders.place(lines))
    for _ in 0..2 { make_one(admin) }
    var tea = 1002
    for _ in 0..3 {
      tea = remake(admin, tea)
      expect ann.send(Server.tracking.current())[0].cups.map(it => (it.id, it.stage, it.is_remake))
        == [(1001, :ready, false), (tea, :waiting, true), (1003, :waiting, false)]
      expect ann.send(Server.queue.board()).orders.map(it => (it.made, it.wanted)) == [(1, 3)]
      expect admin.send(Server.bar.take_next()) == tea
      job = admin.send(Server.bar.station()).job else panic("it was just taken")
      expect (job.position, job.order_size, job.note, job.is_remake) == (2, 3, "Weak", true)
      admin.send(Server.bar.finish(tea))
    }

    mocha = admin.send(Server.bar.take_next())
    expect admin.send(Server.bar.station()).job.map(it => (it.position, it.is_remake)) == (3, false)
    admin.send(Server.bar.finish(mocha))
    expect ann.send(Server.history.list())[0].cups
      == lines.map(line => PastCup { drink: line.drink, note: line.note, is_made: true })
  })
}

test "a drink whose remake is canceled isn't called ready" with scenarios, test_tabs {
  play(() => {
    (admin, ann) = (open_bar(), member("ann"))
    order(ann, "Tea")
    make_one(admin)
    (fresh, is_by_bar) = (remake(admin, 1001), each(true, false))
    (if is_by_bar { admin } else { ann }).send(Server.orders.cancel([fresh]))
    expected: List<Text> = if is_by_bar {
      ["Order #1", "Sorry, the bar had to cancel this"]
    } else {
      []
    }

    expect summary(ann.open_tab("/")) == expected
    expect ann.send(Server.queue.board()).orders.is_empty()
    expect ann.send(Server.history.list()).map(past => (past.cups, past.minutes_waited))
      == [([PastCup { drink: "Tea", note: "", is_made: false }], none)]
  })
}

// ## The list under Bar

// Each row's drink, customer, note and time, once the page has caught up.
fn listed(tab: BrowserTab) -> List<Text> {
  wait(1s)
  tab.texts(css(".finished tbody tr > :not(:last-child)"))
    .chunks(4)
    .map(row => "{row[0]}, {row[1]}, {row[2]}, {row[3].first_bytes(4)}")
}

test "an order that was picked up comes back, and stays after a restart" with scenarios, test_tabs {
  play(() => {
    (_, sam, ann) = (open_bar(), barista("sam"), member("ann"))
    order(ann, "Tea", quantity: 3)
    for minute in [2, 4, 6] { finish_next_at(sam, minute) }
    ann.send(Server.orders.pick_up(1))
    wait_until(9, 7)
    (tab, at_bar) = (ann.open_tab("/"), sam.open_tab("/bar"))
    expect summary(tab).is_empty()
    expect listed(at_bar) == ["Tea, ann, , 9:06", "Tea, ann, , 9:04", "Tea, ann, , 9:02"]
    at_bar.click(css(".finished tbody tr:nth-child(2) button"))
    if each(false, true) {
      kill()
      start([])
      for open in [tab, at_bar] { open.reload() }
    }

    expect summary(tab) == ["Order #1 · 2 of 3 ready", "You're next", "2 min"]
    expect tab.texts(css(".cup small")) == ["Ready", "Being made again", "Ready"]
    expect listed(at_bar) == ["Tea, ann, , 9:06", "Tea, ann, , 9:02"]
  })
}

test "a drink is listed for 15 minutes, and then refused even from an old screen"
    with scenarios, test_tabs {
  play(() => {
    (_, sam, bo) = (open_bar(), barista("sam"), member("bo"))
    order(bo, "Espresso")
    finish_next_at(sam, 1)
    order_and_cancel(bo, bo, 1)
    wait_until(9, 15)
    tab = sam.open_tab("/bar")
    expect listed(tab) == ["Espresso, bo, , 9:01"]
    refusal = "That Espresso was finished at least 15 minutes ago, so it can't be made again."
    is_out_of_date = each(false, true)
    if is_out_of_date { tab.set_network(:offline) }
    wait_until(9, 17)
    if is_out_of_date {
      tab.click("Make again")
      tab.set_network(:ok)
      expect becomes_true(30s, () => tab.has_text(css("body"), refusal))
    }

    expect listed(tab).is_empty()
    expect remake(sam, 1001) fails e and e.message == refusal
    expect rounds(sam) == ""
  })
}

test "the list and the refusal agree on when 15 minutes are up" {
  (now, ago) = (today_at(10, 0), each(15m - 1ms, 15m))
  cup = Cup {
    order_number: 1,
    customer_id: "bo",
    drink: "Tea",
    minutes: 2,
    status: :done(now - ago),
  }

  var db = state.last_busy_at(now)
  db.cups.insert(1001, cup)
  expect replaceable(db, now).size == Int(ago < 15m)
  if ago < 15m {
    expect check_can_replace(db, 1001, cup, now) succeeds
  } else {
    expect check_can_replace(db, 1001, cup, now) fails _
  }
}

test "the slower of two baristas is told why, and the fresh drink is listed like any other"
    with scenarios, test_tabs {
  play(() => {
    (admin, ann) = (open_bar(), member("ann"))
    _ = ann.send(Server.orders.place([Line { drink: "Latte", note: "Oat milk" }]))
    make_one(admin)
    (sam, tia) = (barista("sam").open_tab("/bar"), barista("tia").open_tab("/bar"))
    tia.set_network(:late_request(2s))
    tia.click("Make again")
    tia.set_network(:ok)
    sam.click("Make again")
    wait(5s)
    expect tia.has_text(css("body"), "That Latte is already being made again.")
    expect rounds(ann) == "ann Latte" and listed(sam).is_empty() and listed(tia).is_empty()

    tia.click("Take the next drink")
    wait_until(9, 3)
    tia.click("Done")
    expect listed(tia) == ["Latte, ann, Oat milk, 9:03"]
    tia.click("Make again")
    expect rounds(ann) == "ann Latte" and ann.send(Server.tracking.current())[0].cups.size == 1
  })
}

test "one press remakes one drink, though another moves up into its row" with scenarios, test_tabs {
  play(() => {
    admin = open_bar()
    order(member("ann"), "Latte", quantity: 2)
    for _ in 0..2 { make_one(admin) }
    tab = admin.open_tab("/bar")
    tab.set_network(each(:ok, :lost_request(1), :lost_reply(1), :repeat(5s)))
    tab.double_click(css(".finished tbody tr:first-child button"))
    wait(45s)
    expect rounds(admin) == "ann Latte" and listed(tab).size == 1
  })
}
