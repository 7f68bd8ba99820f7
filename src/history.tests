import test_tabs { css, in_row }
import server/scenarios { wait }
import ./helpers { make_one, member, open_bar, order }
import ./main { play }
import ./orders
import ./trays { Line }

test "a customer sees just their own past orders, and can repeat one" with scenarios, test_tabs {
  play(() => {
    (admin, ann, bo) = (open_bar(), member("ann"), member("bo"))
    tray = [Line { drink: "Latte", quantity: 2, note: "Oat milk" }, Line { drink: "Tea" }]
    _ = ann.send(Server.orders.place(tray))
    order(bo, "Espresso")
    order(ann, "Mocha")
    ann.send(Server.orders.cancel([1003, 3001]))
    for _ in 0..3 {
      wait(130s)
      make_one(admin)
    }

    order(ann, "Americano")  // This one isn't past yet.
    tab = ann.open_tab("/history")
    expect tab.texts(css("tbody strong")) == ["Mocha", "2 × Latte, Tea"]
    expect tab.texts(css("tbody .badge")) == ["Canceled", "2 of 3 made"]
    expect tab.texts(css("tbody tr > :nth-child(4)")).last() == "7"
    expect tab.has_text(css("tbody"), "Mar 1, 2027, 9:00")

    tab.click(in_row("2 × Latte, Tea", "Order again"))
    expect tab.texts(css(".tray strong, .tray output")) == ["Latte", "2", "Tea", "1"]
    expect tab.value("Note for Latte") == "Oat milk"
  })
}

test "a past order has each drink's own note, and so has the tray that repeats it"
    with scenarios, test_tabs {
  play(() => {
    (admin, ann) = (open_bar(), member("ann"))
    asked: List<(Text, Text)> = each(
      [("Latte", "Oat milk"), ("Tea", ""), ("Mocha", "No nuts")],
      [("Latte", ""), ("Latte", "Oat milk"), ("Latte", "No nuts"), ("Mocha", "No nuts")],
    )
    _ = ann.send(Server.orders.place(asked.map(((drink, note)) => Line { drink, note })))
    for _ in asked { make_one(admin) }
    expect ann.send(Server.history.list()).map(past => past.cups)
      == [asked.map(((drink, note)) => PastCup { drink, note, is_made: true })]

    tab = ann.open_tab("/history")
    tab.click("Order again")
    expect tab.texts(css(".tray output")) == asked.map(_ => Text("1"))
    for i, (drink, note) in asked {
      expect tab.texts(css(".tray strong"))[i] == drink
      expect tab.value(css(".tray li:nth-child({i + 1}) input")) == note
    }
  })
}

test "repeating a past order adds only as many drinks as the tray holds" with scenarios, test_tabs {
  play(() => {
    (sam, ann) = (open_bar(), member("ann"))
    order(ann, "Latte", quantity: 12)
    for _ in 0..12 { make_one(sam) }
    tab = ann.open_tab("/")
    for _ in 0..45 { tab.click("Add Tea") }
    tab.click("History")
    tab.click("Order again")
    expect tab.texts(css(".tray strong, .tray output")) == ["Tea", "45", "Latte", "5"]
    expect tab.is_visible("A tray holds 50 drinks.")
  })
}

test "a new customer has no past orders" with scenarios, test_tabs {
  play(() => {
    expect member("ann").open_tab("/history").is_visible("Finished orders will be listed here.")
  })
}

test "a history has the latest 100 orders" with scenarios {
  play(() => {
    (admin, ann) = (open_bar(), member("ann"))
    for _ in 0..101 {
      order(ann, "Tea")
      make_one(admin)
    }

    numbers = ann.send(Server.history.list()).map(past => past.number)
    expect numbers == List.filled_by(100, i => 101 - i)
  })
}
