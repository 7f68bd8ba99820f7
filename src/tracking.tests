import calls
import test_tabs { css }
import server/scenarios { TestClient, wait }
import ./bar
import ./helpers {
  barista, book_for, expect_to_join, finish_next_at, make_one, member, menu_item, open_bar, order,
  rounds, summary, today_at, wait_until,
}
import ./main { play }
import ./menu
import ./orders
import ./queue
import ./remakes
import ./trays { Line }

// For their latest order.
fn minutes_left(customer: TestClient) -> Int? {
  customer.send(Server.tracking.current()).last()?.estimate?.minutes
}

test "twelve lattes don't hold up an espresso" with scenarios, test_tabs {
  play(() => {
    (admin, ann, bo) = (open_bar(), member("ann"), member("bo"))
    order(ann, "Latte", quantity: 12)
    order(bo, "Espresso")
    (meeting, single) = (ann.open_tab("/"), bo.open_tab("/"))
    expect summary(single) == ["Order #2", "1 drink ahead of yours", "4 min"]
    expect single.has_text(css(".estimate"), "around 9:05")
    expect summary(meeting) == [
      "Order #1 · 0 of 12 ready", "12 drinks ahead of your last one",
      "That includes 11 of your own.", "37 min",
    ]
    expect single.has_text(css(".alert"), "Nobody is making drinks just now")

    make_one(admin)
    expect summary(single) == ["Order #2", "You're next", "1 min"]
    expect single.count(css(".alert")) == 0
    espresso = admin.send(Server.bar.take_next())
    expect summary(single) == ["Order #2", "Being made now", "1 min"]
    admin.send(Server.bar.finish(espresso))
    expect summary(single) == ["Order #2", "Ready at the counter"]
    expect single.title() == "Your order is ready"
    expect summary(meeting) == [
      "Order #1 · 1 of 12 ready", "10 drinks ahead of your last one",
      "That includes 10 of your own.", "33 min",
    ]

    single.click("Picked up")
    expect summary(single).is_empty()
  })
}

test "a customer cancels one drink from the middle of a tray" with scenarios, test_tabs {
  play(() => {
    (_, ann) = (open_bar(), member("ann"))
    _ = ann.send(Server.orders.place(["Latte", "Tea", "Mocha"].map(drink => Line { drink })))
    tab = ann.open_tab("/")
    tab.click("Cancel Tea")
    tab.click("Yes, cancel")
    expect tab.texts(css(".cup p")) == ["Latte", "Mocha"] and tab.title() == "7 min to go"
  })
}

test "a customer cancels what's left of a tray" with scenarios, test_tabs {
  play(() => {
    (admin, ann) = (open_bar(), member("ann"))
    order(ann, "Latte", quantity: 4)
    make_one(admin)
    _ = admin.send(Server.bar.take_next())
    tab = ann.open_tab("/")
    expect tab.texts(css(".cup small")) == ["Ready", "Being made", "Waiting", "Waiting"]
    tab.click("Cancel the rest")
    tab.click("Yes, cancel")
    expect summary(tab) == ["Order #1 · 1 of 2 ready", "Being made now", "3 min"]
  })
}

test "a customer is told if their drink is started while they're canceling it"
    with scenarios, test_tabs {
  play(() => {
    (admin, ann) = (open_bar(), member("ann"))
    order(ann, "Tea")
    tab = ann.open_tab("/")
    tab.click("Cancel Tea")
    tab.set_network(:late_request(2s))
    tab.click("Yes, cancel")
    _ = admin.send(Server.bar.take_next())
    wait(5s)
    expect tab.has_text(css("body"), "That Tea has already been started, so nothing was canceled.")
  })
}

test "the question is withdrawn if the drink is started before it's answered"
    with scenarios, test_tabs {
  play(() => {
    (admin, ann) = (open_bar(), member("ann"))
    order(ann, "Tea")
    tab = ann.open_tab("/")
    tab.click("Cancel Tea")
    _ = admin.send(Server.bar.take_next())
    expect summary(tab) == ["Order #1", "Being made now", "2 min"]
    expect tab.has_text(css("body"), "This page changed before you could answer")
  })
}

test "an order that the bar cancels says so, and one's own just goes" with scenarios, test_tabs {
  play(() => {
    (admin, ann) = (open_bar(), member("ann"))
    order(ann, "Tea")
    order(ann, "Latte")
    ann.send(Server.orders.cancel([1001]))
    admin.send(Server.orders.cancel([2001]))
    expect summary(ann.open_tab("/")) == ["Order #2", "Sorry, the bar had to cancel this"]
  })
}

test "only its customer picks an order up, and it's shown for 15 minutes once it's done"
    with scenarios {
  play(() => {
    (admin, ann, bo) = (open_bar(), member("ann"), member("bo"))
    order(ann, "Tea")
    expect ann.send(Server.orders.pick_up(1)) fails e and e.message == "That order isn't ready yet."
    wait(20m)
    make_one(admin)
    expect bo.send(Server.orders.pick_up(1)) fails e and e.kind is :not_found
    wait(14m)
    expect ann.send(Server.tracking.current()).size == 1
    wait(2m)
    expect ann.send(Server.tracking.current()).is_empty()
  })
}

test "an estimate counts a barista until they step away or go quiet" with scenarios {
  play(() => {
    (admin, ann, sam, tia) = (open_bar(), member("ann"), barista("sam"), barista("tia"))
    order(ann, "Latte", quantity: 9)
    make_one(sam)
    wait(9m)
    make_one(tia)
    make_one(admin)
    expect minutes_left(ann) == 6
    wait(2m)
    expect minutes_left(ann) == 9
    tia.send(Server.bar.step_away())
    expect minutes_left(ann) == 18

    left_behind = tia.send(Server.bar.take_next())
    expect tia.send(Server.bar.step_away()) fails e and e.message.starts_with("Finish the Latte")
    expect minutes_left(ann) == 9
    admin.send(Server.bar.finish(left_behind))
    expect minutes_left(ann) == 15
  })
}

test "a quote counts a barista who is late with a slow drink" with scenarios {
  play(() => {
    (admin, ann, sam) = (open_bar(), member("ann"), barista("sam"))
    order(ann, "Pour-over", quantity: 2)
    _ = sam.send(Server.bar.take_next())
    wait(12m)
    make_one(admin)
    for name in ["bo", "cy"] { order(member(name), "Mocha") }

    // Each barista makes a mocha first, and then one of them makes the espresso.
    expect ann.send(Server.orders.quote([Line { drink: "Espresso" }])) == 5
    order(ann, "Espresso")
    expect minutes_left(ann) == 5
  })
}

test "an espresso and two pour-overs are quoted 11 minutes, and then estimated at 11"
    with scenarios {
  play(() => {
    (_, ann) = (open_bar(), member("ann"))
    tray = [Line { drink: "Espresso" }, Line { drink: "Pour-over", quantity: 2 }]
    expect ann.send(Server.orders.quote(tray)) == 11
    _ = ann.send(Server.orders.place(tray))
    expect minutes_left(ann) == 11
  })
}

test "a newcomer's quote puts them ahead of a tray that has had a turn" with scenarios {
  play(() => {
    admin = open_bar()
    order(member("ann"), "Latte", quantity: 12)
    make_one(admin)
    expect member("bo").send(Server.orders.quote([Line { drink: "Espresso" }])) == 1
  })
}

test "a waiting drink outlasts its place on the menu" with scenarios {
  play(() => {
    (admin, ann) = (open_bar(), member("ann"))
    order(ann, "Tea")
    admin.send(Server.menu.remove(calls.Seen.of(menu_item(admin, "Tea"))))
    expect rounds(ann) == "ann Tea" and minutes_left(ann) == 2
  })
}

// ## How long a booked order's card stays

test "a booked drink that's made early is shown until 15 minutes after its time"
    with scenarios, test_tabs {
  play(() => {
    (admin, ann) = (open_bar(), member("ann"))
    _ = book_for(ann, today_at(9, 50), "Latte")
    for i in 0..9 { _ = book_for(member("guest{i}"), today_at(9, 50), "Latte") }
    wait_until(9, 20)
    finish_next_at(admin, 23)
    wait_until(9, 37)
    expect admin.send(Server.remakes.finished()).size == 1
    wait_until(9, 38)
    expect admin.send(Server.remakes.finished()).is_empty()

    wait_until(9, 45)
    tab = ann.open_tab("/")
    expect tab.texts(css(".order h2")) == ["Ready at the counter"]
    expect admin.send(Server.queue.board()).orders.all(listed => listed.number != 1)
    wait_until(10, 4)
    expect tab.texts(css(".order h2")) == ["Ready at the counter"]
    wait_until(10, 6)
    expect summary(tab).is_empty()
  })
}

test "a booked drink that's made late is shown for 15 minutes" with scenarios, test_tabs {
  play(() => {
    (sam, ann) = (open_bar(), member("ann"))
    _ = book_for(ann, today_at(9, 10), "Latte")
    expect_to_join(sam, 9, 7, ["#1 ann 1"])
    wait_until(9, 37)
    finish_next_at(sam, 40)
    wait_until(9, 54)
    tab = ann.open_tab("/")
    expect summary(tab) == ["Order #1", "Ready at the counter", "Booked for 9:10 AM"]
    wait_until(9, 56)
    expect summary(tab).is_empty()
  })
}

test "a booked order that the bar cancels says so until it's dismissed" with scenarios, test_tabs {
  play(() => {
    (admin, bo) = (open_bar(), member("bo"))
    _ = book_for(bo, today_at(10, 30), "Latte", quantity: 12)
    wait_until(9, 55)
    admin.send(Server.orders.cancel(List.filled_by(12, i => 1001 + i)))
    wait_until(10, 44)
    tab = bo.open_tab("/")
    expect tab.texts(css(".order h2")) == ["Sorry, the bar had to cancel this"]
    tab.click("Dismiss")
    expect summary(tab).is_empty()
  })
}
