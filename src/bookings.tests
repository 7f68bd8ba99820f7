import calls { Edit }
import tasks
import test_tabs { BrowserTab, css }
import server/scenarios { TestClient, anonymous, kill, start, wait }
import ./bar
import ./cups
import ./helpers {
  barista, book_for, expect_to_join, invited, make_one, member, menu_item, open_bar, order, own,
  placed, rounds, scene_time, sign_in_by_form, signed_in, today_at, wait_until,
}
import ./main { play }
import ./menu { Details }
import ./orders
import ./people
import ./queue

fn call_off(client: TestClient, booking: ListedBooking) {
  client.send(Server.bookings.cancel(Seen.of(booking)))
}

test "a booking is saved, and is in nobody's rounds, counts or estimates" with scenarios {
  play(() => {
    (_, ann, bo) = (open_bar(), member("ann"), member("bo"))
    order(bo, "Tea")
    board = bo.send(Server.queue.board())
    id = book_for(ann, today_at(10, 30), "Latte", quantity: 12)
    kill()
    start([])
    lines: List<BookedLine> = [BookedLine { drink: "Latte", note: "", quantity: 12 }]
    expect own(ann).map(it => (it.id, it.at, it.lines)) == [(id, today_at(10, 30), lines)]
    expect bo.send(Server.queue.board()) == board
    expect bo.send(Server.orders.quote([Line { drink: "Tea" }])) == 4
  })
}

test "customers see their own bookings and staff see everyone's, soonest first" with scenarios {
  play(() => {
    (_, sam, ann, bo) = (open_bar(), barista("sam"), member("ann"), member("bo"))
    tray = [
      Line { drink: "Mocha", note: "No nuts" },
      Line { drink: "Mocha", quantity: 2 },
      Line { drink: "Tea", note: "Weak" },
    ]
    late = ann.send(Server.bookings.book(tray, today_at(15, 0)))
    (bos, early) = (book_for(bo, today_at(11, 0), "Tea"), book_for(ann, today_at(11, 0), "Latte"))
    expect own(ann).map(it => it.id) == [early, late] and own(bo).map(it => it.id) == [bos]

    everyones = sam.send(Server.bookings.coming())
    expect everyones.map(it => "{it.customer} {it.minutes}") == ["bo 2", "ann 3", "ann 14"]
    expect everyones[2].lines.map(line => "{line.quantity} {line.drink} {line.note}")
      == ["1 Mocha No nuts", "2 Mocha ", "1 Tea Weak"]
    expect own(sam).is_empty()
    expect bo.send(Server.bookings.coming()) fails e and e.kind is :forbidden
    expect own(anonymous()) fails e and e.kind is :signed_out
  })
}

test "a booking is for a whole minute, later than now and at most seven days ahead" with scenarios {
  play(() => {
    (_, bo) = (open_bar(), member("bo"))
    for (at, refusal) in [
      (today_at(8, 59), "Choose a time that's later than now."),
      (today_at(9, 0), "Choose a time that's later than now."),
      (today_at(9, 1) + 168h, "You can book up to seven days ahead."),
      (today_at(10, 0) + 30s, "Choose a whole minute."),
    ] {
      expect book_for(bo, at, "Tea") fails e and e.message == refusal
    }

    expect own(bo).is_empty()
    for at in [today_at(9, 1), today_at(9, 0) + 168h] { expect book_for(bo, at, "Tea") succeeds }
  })
}

test "an empty tray or a sold-out drink can't be booked" with scenarios {
  play(() => {
    (admin, bo) = (open_bar(), member("bo"))
    admin.send(Server.menu.set_sold_out(menu_item(admin, "Tea").id, true))
    tray = [Line { drink: "Latte" }, Line { drink: "Tea" }]
    expect bo.send(Server.bookings.book(tray, today_at(11, 0))) fails e
      and e.message == "Tea has sold out."
    expect bo.send(Server.bookings.book([], today_at(11, 0))) fails e and e.kind is :invalid
    expect own(bo).is_empty()
  })
}

test "the limit of 50 covers booked and waiting drinks together" with scenarios {
  play(() => {
    (_, ann, bo, tomorrow) = (open_bar(), member("ann"), member("bo"), today_at(9, 0) + 24h)
    refusal = "You can have 50 drinks booked or waiting, and this would make 51."
    _ = book_for(ann, tomorrow, "Tea", quantity: 40)
    expect order(ann, "Tea", quantity: 11) fails e and e.message == refusal
    expect book_for(ann, tomorrow, "Tea", quantity: 11) fails e and e.message == refusal
    order(ann, "Tea", quantity: 10)
    expect book_for(ann, tomorrow, "Tea") fails e and e.message == refusal
    expect book_for(bo, tomorrow, "Tea", quantity: 50) succeeds
  })
}

// ## Moving and canceling

test "only its customer moves a booking, and it joins as it was booked" with scenarios {
  play(() => {
    (_, sam, ann, bo) = (open_bar(), barista("sam"), member("ann"), member("bo"))
    id = ann.send(
      Server.bookings.book([Line { drink: "Mocha", note: "No nuts" }], today_at(10, 30))
    )
    ann.send(Server.bookings.move(id, today_at(11, 0)))
    (shown, moving) = (own(ann)[0], Server.bookings.move(id, today_at(12, 0)))
    expect own(bo).is_empty() and sam.send(Server.bookings.coming()) == [shown]
    expect bo.send(moving) fails e and e.kind is :not_found
    expect call_off(bo, shown) fails e and e.kind is :not_found
    expect sam.send(moving) fails e and e.kind is :forbidden

    mocha = menu_item(sam, "Mocha").id
    slower = Edit.of(Details { name: "Mocha", minutes: 4 }, Details { name: "Mocha", minutes: 10 })
    _ = sam.send(Server.menu.update(mocha, slower))
    sam.send(Server.menu.set_sold_out(mocha, true))
    if each(false, true) {
      sam.send(Server.menu.remove(Seen.of(menu_item(sam, "Mocha"))))
    }

    expect_to_join(sam, 10, 56, ["#1 ann 1"])
    expect ann.send(moving) fails e
      and e.message == "That booking has joined the queue as order #1, so it can't be moved."
    for client in [ann, copy sam] {
      expect call_off(client, shown) fails e and e.message.contains("has joined the queue")
    }

    _ = sam.send(Server.bar.take_next())
    job = sam.send(Server.bar.station()).job else panic("it was just taken")
    expect job.drink == "Mocha" and job.minutes == 4 and job.note == "No nuts"
  })
}

test "a booking moves only to a time that can be booked, and joins at once if that's near"
    with scenarios {
  play(() => {
    (admin, ann) = (open_bar(), member("ann"))
    id = book_for(ann, today_at(10, 30), "Tea")
    for at in [today_at(9, 0), today_at(9, 1) + 168h, today_at(11, 0) + 1s] {
      expect ann.send(Server.bookings.move(id, at)) fails e and e.kind is :invalid
    }

    expect own(ann).map(it => it.at) == [today_at(10, 30)]
    ann.send(Server.bookings.move(id, today_at(9, 2)))
    expect rounds(admin) == "ann Tea"
  })
}

test "a booking that's been moved isn't canceled by someone who saw its old time" with scenarios {
  play(() => {
    (admin, ann) = (open_bar(), member("ann"))
    id = book_for(ann, today_at(10, 30), "Tea")
    shown = admin.send(Server.bookings.coming())[0]
    ann.send(Server.bookings.move(id, today_at(14, 0)))
    expect call_off(admin, shown) fails e and e.message.contains("has just been moved")
    expect own(ann).map(it => it.stage) == [:coming]
  })
}

test "a missed booking can't be moved, even before it's been marked" {
  drinks = [cups.TrayDrink { name: "Tea", minutes: 2 }]
  booking = Booking { customer_id: "ann", at: today_at(10, 0), drinks }
  expect check_can_move(booking, today_at(10, 29)) succeeds
  expect check_can_move(booking, today_at(10, 30)) fails e and e.message.contains("was missed")
}

test "a booking that the bar cancels says so for a day, and never joins" with scenarios {
  play(() => {
    (_, sam, ann, (bo, bo_id), cy) =
      (open_bar(), barista("sam"), member("ann"), invited("bo"), member("cy"))
    ids = [ann, bo, cy].map(customer => book_for(customer, today_at(10, 30), "Latte"))
    for _ in 0..2 { call_off(sam, own(ann)[0]) }
    for is_disabled in [true, false] { sam.send(Server.people.set_disabled(bo_id, is_disabled)) }
    expect sam.send(Server.bookings.coming()).map(it => it.id) == [ids[2]]
    call_off(cy, own(cy)[0])
    expect ann.send(Server.bookings.move(ids[0], today_at(11, 0))) fails e
      and e.message == "That booking has been canceled, so it can't be moved."

    customers = [ann, signed_in("bo"), cy]
    wait_until(24 + 10, 29)
    expect customers.map(it => own(it).map(booking => booking.stage))
      == [[:canceled], [:canceled], []]
    wait_until(24 + 10, 30)
    expect customers.all(it => own(it).is_empty()) and placed(sam).is_empty()
  })
}

test "canceling your own bookings counts toward the 500, and the rest still move and join"
    with scenarios {
  play(() => {
    (admin, cy, tomorrow) = (open_bar(), member("cy"), today_at(9, 0) + 24h)
    is_own = each(true, false)
    kept = book_for(cy, today_at(10, 30), "Tea")
    for _ in 0..20 {
      id = book_for(cy, tomorrow, "Tea", quantity: 25)
      call_off(
        if is_own { cy } else { admin },
        own(cy).first_where(it => it.id == id) else panic("listed"),
      )
    }

    if not is_own { return order(cy, "Tea") }
    expect order(cy, "Tea") fails e and e.message.starts_with("You've canceled too many")
    expect book_for(cy, tomorrow, "Tea") fails e
      and e.message.starts_with("You've canceled too many")
    cy.send(Server.bookings.move(kept, today_at(11, 0)))
    expect_to_join(admin, 10, 58, ["#1 cy 1"])
    wait_until(24 + 9, 1)
    order(cy, "Tea")
  })
}

test "a booking that's canceled as it's due is one or the other, and never both" with scenarios {
  play(() => {
    (admin, bo, cy) = (open_bar(), member("bo"), member("cy"))
    _ = book_for(cy, today_at(9, 7), "Tea", quantity: 3)
    canceling = Server.bookings.cancel(Seen.of(own(cy)[0]))
    wait(today_at(9, 1) - scene_time() - each(20ms, 1ms, 0ms))
    simulate(only: [], () => {
      replies = tasks.map_index(2, i => match i {
        0 => cy.post_call(canceling)
        else => bo.post_call(Server.bookings.book([Line { drink: "Tea" }], today_at(15, 0)))
      })

      wait(2m)
      if replies[0].status() == 200 {
        expect rounds(admin) == ""
      } else {
        expect replies[0].contains("has joined") and rounds(admin) == "cy Tea | cy Tea | cy Tea"
      }
    })
  })
}

test "a booking that races a disabling leaves nothing booked or waiting" with scenarios {
  play(() => {
    (admin, (ann, ann_id)) = (open_bar(), invited("ann"))
    id = book_for(ann, today_at(11, 0), "Tea")
    simulate(only: [], () => {
      replies = tasks.map_index(3, i => match i {
        0 => ann.post_call(Server.bookings.move(id, today_at(9, 1)))
        1 => admin.post_call(Server.people.set_disabled(ann_id, true))
        else => ann.post_call(Server.bookings.book([Line { drink: "Latte" }], today_at(12, 0)))
      })

      expect replies[1].status() == 200 and rounds(admin) == ""
      expect admin.send(Server.bookings.coming()).is_empty()
    })
  })
}

// ## Through the page

fn rows(tab: BrowserTab) -> List<Text> {
  wait(1s)
  tab.texts(css(".booking strong, .booking p, .booking .badge"))
}

test "a customer books a tray in their own time zone, moves it and cancels it"
    with scenarios, test_tabs {
  play(() => {
    (_, ann) = (open_bar(), member("ann"))
    _ = book_for(ann, today_at(9, 0) + 24h, "Espresso")
    tab = test_tabs.open_blank_tab()
    tab.set_time_zone("Asia/Kolkata")
    tab.visit("/")
    sign_in_by_form(tab, "ann", "a-password")
    tab.click("Add Mocha")
    tab.type("Note for Mocha", "No nuts")
    for button in ["Add Tea", "Add Tea", "Book for later"] { tab.click(button) }
    expect tab.value("Ready by") == "2027-03-01T16:00"
    tab.type("Ready by", "2027-03-01T14:00")
    tab.click("Book")
    expect tab.is_visible("Choose a time that's later than now.")
    tab.type("Ready by", "2027-03-01T16:15")
    tab.click("Book")
    expect own(ann)[0].at == today_at(10, 45) and tab.count(css(".tray li, dialog")) == 0
    expect rows(tab)
      == ["Mon, Mar 1, 4:15 PM", "Mocha No nuts", "2 × Tea", "Tue, Mar 2, 2:30 PM", "Espresso"]

    tab.click("Move the booking for Mon, Mar 1, 4:15 PM")
    expect tab.value("Ready by") == "2027-03-01T16:15"
    tab.type("Ready by", "2027-03-03T08:00")
    tab.click("Move it")
    tab.click("Cancel the booking for Tue, Mar 2, 2:30 PM")
    tab.click("Yes, cancel")
    expect rows(tab) == ["Wed, Mar 3, 8:00 AM", "Mocha No nuts", "2 × Tea"]
  })
}

test "a tray is booked once, whatever the network does" with scenarios, test_tabs {
  play(() => {
    (_, ann) = (open_bar(), member("ann"))
    tab = ann.open_tab("/")
    for button in ["Add Tea", "Book for later"] { tab.click(button) }
    tab.set_network(each(:lost_request(1), :lost_reply(1), :repeat(5s)))
    tab.click("Book")
    wait(45s)
    expect own(ann).size == 1 and tab.count(css(".tray li, dialog")) == 0
  })
}

test "a customer sees that a booking was missed, or that the bar canceled it"
    with scenarios, test_tabs {
  play(() => {
    (admin, ann) = (open_bar(), member("ann"))
    _ = (book_for(ann, today_at(10, 15), "Tea"), book_for(ann, today_at(10, 0), "Latte"))
    call_off(admin, own(ann)[0])
    kill()
    wait_until(11, 0)
    start([])
    tab = ann.open_tab("/")
    expect rows(tab) == [
      "Mon, Mar 1, 10:00 AM", "Latte", "Canceled by the bar",
      "Mon, Mar 1, 10:15 AM", "Tea", "Missed while the app was down",
    ]
    expect tab.count(css(".booking button")) == 0
  })
}

test "someone who is canceling or moving a booking as it joins is told so"
    with scenarios, test_tabs {
  play(() => {
    (admin, cy) = (open_bar(), member("cy"))
    _ = book_for(cy, today_at(9, 7), "Tea", quantity: 3)
    (tab, (verb, answer)) = (cy.open_tab("/"), each(("Cancel", "Yes, cancel"), ("Move", "Move it")))
    tab.click("{verb} the booking for Mon, Mar 1, 9:07 AM")
    wait_until(9, 1)
    tab.click(answer)
    expect tab.has_text(css("body"), "That booking has joined the queue as order #1")
    expect rounds(admin) == "cy Tea | cy Tea | cy Tea"
  })
}

test "staff see everyone's bookings under Bar, and cancel one" with scenarios, test_tabs {
  play(() => {
    (_, sam, ann, bo) = (open_bar(), barista("sam"), member("ann"), member("bo"))
    tray = [Line { drink: "Mocha", note: "No nuts" }, Line { drink: "Latte", quantity: 12 }]
    _ = ann.send(Server.bookings.book(tray, today_at(11, 0)))
    _ = book_for(bo, today_at(10, 30), "Tea")
    tab = sam.open_tab("/bar")
    expect tab.texts(css("tbody :is(strong, p)"))
      == ["Mon, Mar 1, 10:30 AM", "Tea", "Mon, Mar 1, 11:00 AM", "Mocha No nuts", "12 × Latte"]
    expect tab.texts(css("tbody tr > :is(:nth-child(2), :nth-child(4))"))
      == ["bo", "2", "ann", "40"]

    tab.click("Cancel ann's booking for Mon, Mar 1, 11:00 AM")
    tab.click("Yes, cancel")
    expect own(ann).map(it => it.stage) == [:canceled] and tab.count(css("tbody tr")) == 1
  })
}

test "a joined booking's card and its barista show its time, and the card says if it's late"
    with scenarios, test_tabs {
  play(() => {
    (_, sam, ann) = (open_bar(), barista("sam"), member("ann"))
    _ = book_for(ann, today_at(10, 30), "Latte", quantity: 12)
    wait_until(9, 54)
    (phone, at_bar) = (ann.open_tab("/"), sam.open_tab("/bar"))
    at_bar.click("Take the next drink")
    expect at_bar.is_visible("Booked for 10:30 AM") and not at_bar.is_visible("Bookings")
    expect rows(phone).is_empty() and phone.texts(css(".order .badge")) == ["Booked for 10:30 AM"]
    wait_until(9, 59)
    expect phone.texts(css(".order .badge")) == ["Booked for 10:30 AM", "Expected late"]
  })
}

test "a hidden tab says when a booked drink is ready" with scenarios, test_tabs {
  play(() => {
    (admin, ann) = (open_bar(), member("ann"))
    _ = book_for(ann, today_at(9, 10), "Tea")
    tab = ann.open_tab("/")
    tab.hide()
    wait_until(9, 8)
    make_one(admin)
    wait(20s)
    expect tab.title() == "Your order is ready"
  })
}
