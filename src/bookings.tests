import server/scenarios { TestClient, anonymous, kill, start }
import ./account { joined }
import ./bar { barista }
import ./main { play, today_at }
import ./menu { menu_item, open_bar }
import ./orders { order, rounds }
import ./queue

// Returns the booking's id.
pub fn book_for(customer: TestClient, at: Moment, drink: Str, quantity: Int = 1) -> Text {
  customer.send(Server.bookings.book([Line { drink, quantity }], at))
}

pub fn own(customer: TestClient) -> List<ListedBooking> { customer.send(Server.bookings.mine()) }

test "a booking is saved, and is in nobody's rounds, counts or estimates" with scenarios {
  play(() => {
    (_, ann, bo) = (open_bar(), joined("ann"), joined("bo"))
    order(bo, "Tea")
    board = bo.send(Server.queue.board())
    id = book_for(ann, today_at(10, 30), "Latte", quantity: 12)
    kill()
    start([])
    lines: List<BookedLine> = [BookedLine { drink: "Latte", note: "", quantity: 12 }]
    expect own(ann).map(it => (it.id, it.at, it.lines)) == [(id, today_at(10, 30), lines)]
    expect bo.send(Server.queue.board()) == board
    expect bo.send(Server.orders.quote([Line { drink: "Tea" }])) == 4
  })
}

test "customers see their own bookings and staff see everyone's, soonest first" with scenarios {
  play(() => {
    (_, sam, ann, bo) = (open_bar(), barista("sam"), joined("ann"), joined("bo"))
    tray = [
      Line { drink: "Mocha", note: "No nuts" },
      Line { drink: "Mocha", quantity: 2 },
      Line { drink: "Tea", note: "Weak" },
    ]
    late = ann.send(Server.bookings.book(tray, today_at(15, 0)))
    (bos, early) = (book_for(bo, today_at(11, 0), "Tea"), book_for(ann, today_at(11, 0), "Latte"))
    expect own(ann).map(it => it.id) == [early, late] and own(bo).map(it => it.id) == [bos]

    everyones = sam.send(Server.bookings.coming())
    expect everyones.map(it => "{it.customer} {it.minutes}") == ["bo 2", "ann 3", "ann 14"]
    expect everyones[2].lines.map(line => "{line.quantity} {line.drink} {line.note}")
      == ["1 Mocha No nuts", "2 Mocha ", "1 Tea Weak"]
    expect own(sam).is_empty()
    expect bo.send(Server.bookings.coming()) fails e and e.kind is :forbidden
    expect own(anonymous()) fails e and e.kind is :signed_out
  })
}

test "a booking is for a whole minute, later than now and at most seven days ahead" with scenarios {
  play(() => {
    (_, bo) = (open_bar(), joined("bo"))
    for (at, refusal) in [
      (today_at(8, 59), "Choose a time that's later than now."),
      (today_at(9, 0), "Choose a time that's later than now."),
      (today_at(9, 1) + 168h, "You can book up to seven days ahead."),
      (today_at(10, 0) + 30s, "Choose a whole minute."),
    ] {
      expect book_for(bo, at, "Tea") fails e and e.message == refusal
    }

    expect own(bo).is_empty()
    for at in [today_at(9, 1), today_at(9, 0) + 168h] { expect book_for(bo, at, "Tea") succeeds }
  })
}

test "an empty tray or a sold-out drink can't be booked" with scenarios {
  play(() => {
    (admin, bo) = (open_bar(), joined("bo"))
    admin.send(Server.menu.set_sold_out(menu_item(admin, "Tea").id, true))
    tray = [Line { drink: "Latte" }, Line { drink: "Tea" }]
    expect bo.send(Server.bookings.book(tray, today_at(11, 0))) fails e
      and e.message == "Tea has sold out."
    expect bo.send(Server.bookings.book([], today_at(11, 0))) fails e and e.kind is :invalid
    expect own(bo).is_empty()
  })
}

test "the limit of 50 covers booked and waiting drinks together" with scenarios {
  play(() => {
    (_, ann, bo, tomorrow) = (open_bar(), joined("ann"), joined("bo"), today_at(9, 0) + 24h)
    refusal = "You can have 50 drinks booked or waiting, and this would make 51."
    _ = book_for(ann, tomorrow, "Tea", quantity: 40)
    expect order(ann, "Tea", quantity: 11) fails e and e.message == refusal
    expect book_for(ann, tomorrow, "Tea", quantity: 11) fails e and e.message == refusal
    order(ann, "Tea", quantity: 10)
    expect book_for(ann, tomorrow, "Tea") fails e and e.message == refusal
    expect book_for(bo, tomorrow, "Tea", quantity: 50) succeeds
  })
}
