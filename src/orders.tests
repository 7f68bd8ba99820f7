import calls { Edit }
import test_tabs { TabStorageArea, css }
import server/scenarios { anonymous, kill, start, wait }
import ./helpers {
  invited, member, menu_item, open_bar, order, order_and_cancel, rounds, sign_in_by_form,
}
import ./main { play }
import ./menu { Details }
import ./tracking

test "three orders get the same places as one tray" with scenarios {
  play(() => {
    (admin, ann, bo) = (open_bar(), member("ann"), member("bo"))
    if each(true, false) {
      _ = ann.send(Server.orders.place([
        Line { drink: "Latte", quantity: 2 },
        Line { drink: "Tea" },
      ]))
    } else {
      for drink in ["Latte", "Latte", "Tea"] { order(ann, drink) }
    }

    order(bo, "Espresso")
    expect rounds(admin) == "ann Latte, bo Espresso | ann Latte | ann Tea"
  })
}

test "a tray is refused whole if the menu has changed under it" with scenarios {
  play(() => {
    (admin, ann) = (open_bar(), member("ann"))
    tea = menu_item(admin, "Tea").id
    tray = Server.orders.place([Line { drink: "Latte" }, Line { drink: "Tea" }])
    admin.send(Server.menu.set_sold_out(tea, true))
    expect ann.send(tray) fails e and e.message == "Tea has sold out."

    renaming = Edit.of(Details { name: "Tea", minutes: 2 }, Details { name: "Soup", minutes: 2 })
    _ = admin.send(Server.menu.update(tea, renaming))
    expect ann.send(tray) fails e and e.message == "Tea is no longer on the menu."
    expect rounds(ann) == ""
  })
}

test "an order needs an account and a drink, and splitting doesn't raise the limit" with scenarios {
  play(() => {
    (admin, ann) = (open_bar(), member("ann"))
    expect order(anonymous(), "Tea") fails e and e.kind is :signed_out
    expect rounds(anonymous()) fails e and e.kind is :signed_out
    expect ann.send(Server.orders.place([])) fails e and e.kind is :invalid

    order(admin, "Tea")
    order(ann, "Latte", quantity: 49)
    order(ann, "Tea")
    expect order(ann, "Tea") fails e
      and e.message == "You can have 50 drinks waiting, and this would make 51."
  })
}

test "someone who has canceled 500 drinks in a day can't order more" with scenarios {
  play(() => {
    (admin, ann) = (open_bar(), member("ann"))
    for _ in 0..9 { order_and_cancel(ann, ann, 50) }
    order_and_cancel(ann, ann, 49)
    order(ann, "Latte")
    order_and_cancel(ann, ann, 1)
    wait(23h)
    expect order(ann, "Tea") fails e and e.message.starts_with("You've canceled too many drinks")
    expect ann.send(Server.orders.quote([Line { drink: "Tea" }])) is none

    // She can still cancel, others can still order, and so can she once the day is up.
    ann.send(Server.orders.cancel([11001]))
    order(member("bo"), "Tea")
    wait(61m)
    order(ann, "Tea")
    expect rounds(admin) == "bo Tea, ann Tea"
  })
}

// The count walks an index of ids, so the canceler's id is tried first, between and last.
test "one customer's 500 cancellations don't count against the others" with scenarios {
  play(() => {
    _ = open_bar()
    customers = ["ann", "bo", "cy"].map(name => invited(name)).sorted_by(((_, id)) => copy id)
    canceler = each(0, 1, 2)
    for _ in 0..10 {
      order_and_cancel(customers[canceler].0, customers[canceler].0, 50)
    }

    for i, (customer, _) in customers {
      if i == canceler {
        expect order(customer, "Tea") fails e and e.message.starts_with("You've canceled too many")
      } else {
        expect order(customer, "Tea") succeeds
      }
    }
  })
}

test "drinks that the bar cancels don't count against their customer" with scenarios {
  play(() => {
    (admin, ann) = (open_bar(), member("ann"))
    for _ in 0..10 { order_and_cancel(ann, admin, 50) }
    order(ann, "Tea")
    expect rounds(admin) == "ann Tea"
  })
}

test "an order is placed once, even if the server crashes or its disk fails" with scenarios {
  play(() => {
    (_, ann) = (open_bar(), member("ann"))
    same_call = ann.with_header("idempotency-key", "first-order")
    tray = Server.orders.place([Line { drink: "Tea", quantity: 2 }])
    _ = simulate(() => same_call.post_call(tray))
    expect same_call.send(tray) == 1
    expect rounds(ann) == "ann Tea | ann Tea"
  })
}

// ## Through the page

test "a tray shows how long it would take among the drinks that are waiting"
    with scenarios, test_tabs {
  play(() => {
    (_, ann) = (open_bar(), member("ann"))
    order(member("bo"), "Latte", quantity: 12)
    tab = ann.open_tab("/")
    expect tab.texts(css(".tile small"))[..3] == ["1 min", "2 min", "3 min"]
    tab.click("Add Espresso")
    expect tab.is_visible("Ready in about 4 min")

    for button in ["Add Tea", "Add Tea", "One more Tea", "One less Tea", "One less Espresso"] {
      tab.click(button)
    }

    expect tab.texts(css(".picked .saucer")) == ["2"] and tab.is_visible("Ready in about 10 min")
    tab.click("Order 2 drinks")
    expect rounds(ann).starts_with("bo Latte, ann Tea | bo Latte, ann Tea | bo Latte |")
  })
}

test "the usual menu fits on a phone's screen, below an order" with scenarios, test_tabs {
  play(() => {
    (_, ann) = (open_bar(), member("ann"))
    order(ann, "Latte")
    tab = ann.open_tab("/")
    tab.resize(390, 844)
    tiles = tab.bounding_boxes(css(".tile"))
    expect tiles.size == 9 and tab.count(css(".tile svg")) == 0
    expect tiles.all(tile => tile.height >= 44.0 and tile.y + tile.height <= 844.0)
  })
}

test "a tray is ordered once, whatever the network does" with scenarios, test_tabs {
  play(() => {
    (admin, tab) = (open_bar(), member("ann").open_tab("/"))
    tab.click("Add Tea")
    tab.set_network(each(:lost_request(1), :lost_reply(1), :repeat(5s)))
    tab.click("Order 1 drink")
    wait(45s)
    expect rounds(admin) == "ann Tea" and tab.count(css(".tray li")) == 0
  })
}

test "a drink that sells out is marked on the tray, and the rest is kept"
    with scenarios, test_tabs {
  play(() => {
    (admin, tab) = (open_bar(), member("ann").open_tab("/"))
    tab.click("Add Tea")
    tab.click("Add Latte")
    admin.send(Server.menu.set_sold_out(menu_item(admin, "Tea").id, true))
    wait(1s)
    expect tab.is_disabled("Add Tea") and tab.is_visible("Unavailable")
    tab.click("Order 2 drinks")
    expect tab.is_visible("Tea has sold out.")
    tab.click("One less Tea")
    tab.click("Order 1 drink")
    expect rounds(admin) == "ann Latte"
  })
}

test "a tray that was refused can be ordered untouched, once its drink is back on sale"
    with scenarios, test_tabs {
  play(() => {
    (sam, tab) = (open_bar(), member("ann").open_tab("/"))
    tea = menu_item(sam, "Tea").id
    tab.click("Add Tea")
    sam.send(Server.menu.set_sold_out(tea, true))
    tab.click("Order 1 drink")
    expect tab.is_visible("Tea has sold out.") and rounds(sam) == ""
    sam.send(Server.menu.set_sold_out(tea, false))
    tab.click("Order 1 drink")
    wait(2s)
    expect rounds(sam) == "ann Tea" and not tab.screen().contains("earlier try")
  })
}

test "a tray and its notes outlast a reload, until it's ordered" with scenarios, test_tabs {
  play(() => {
    (_, tab) = (open_bar(), member("ann").open_tab("/"))
    tab.click("Add Latte")
    tab.type("Note for Latte", "Nut allergy")
    tab.click("Add Tea")
    tab.reload()
    tab.click("Order 2 drinks")
    tab.reload()
    expect tab.texts(css(".cup p, .cup q")) == ["Latte", "Nut allergy", "Tea"]
    expect tab.count(css(".tray li")) == 0
  })
}

test "a tray's notes aren't left on a shared device" with scenarios, test_tabs {
  play(() => {
    (_, _, tab) = (open_bar(), member("bo"), member("ann").open_tab("/"))
    tab.click("Add Latte")
    tab.type("Note for Latte", "Nut allergy")
    wait(5s)
    for area in [TabStorageArea.local, :device, :tab, :unsent] {
      expect tab.stored_keys(area).all(key => tab.stored(area, key)?.contains("allergy") != true)
    }

    tab.click("Sign out")
    sign_in_by_form(tab, each("ann", "bo"), "a-password")
    expect tab.is_visible("Pick one drink, or a whole meeting's worth.")
  })
}

test "a tray can be ordered from a browser that won't store it" with scenarios, test_tabs {
  play(() => {
    (admin, tab) = (open_bar(), member("ann").open_tab("/"))
    tab.set_storage_full(true)
    for button in ["Add Latte", "Add Tea", "Order 2 drinks"] { tab.click(button) }
    expect rounds(admin) == "ann Latte | ann Tea" and tab.count(css(".tray li")) == 0
  })
}

type Choice = latte | tea
type TrayStep = more(Choice) | less(Choice) | note(Choice) | reload | go_and_come_back | restart
type TraySteps = List<TrayStep> where it.size <= 12

test "whatever interrupts a customer, they order the tray that they made" (steps: TraySteps)
    with scenarios, test_tabs {
  set_time_limit(5m)
  play(() => {
    (_, ann) = (open_bar(), member("ann"))
    tab = ann.open_tab("/")
    names = ["Latte", "Tea"]
    var counts = [1, 0], notes: List<Text> = ["", ""]
    tab.click("Add Latte")
    for i, step in steps {
      match step {
        :more(choice) => {
          at = Int(choice)
          tab.click(if counts[at] == 0 { "Add {names[at]}" } else { "One more {names[at]}" })
          counts[at] += 1
        }
        :less(choice) | :note(choice) if counts[Int(choice)] == 0 => {}
        :less(choice) => {
          at = Int(choice)
          tab.click("One less {names[at]}")
          counts[at] -= 1
          if counts[at] == 0 { notes[at] = "" }
        }
        :note(choice) => {
          at = Int(choice)
          notes[at] = "Note {i}"
          tab.type("Note for {names[at]}", notes[at])
        }
        :reload => tab.reload()
        :go_and_come_back => {
          tab.visit("/queue")
          tab.click("Order")
        }
        :restart => {
          kill()
          start([])
        }
      }
    }

    if counts.sum() > 0 {
      tab.click("Order {counts.sum().with_noun("drink", "drinks")}")
    }

    ordered = ann.send(Server.tracking.current()).flat_map(placed => placed.cups)
    for at, name in names {
      expect ordered.filter(cup => cup.drink == name).map(cup => cup.note)
        == List.filled(counts[at], notes[at])
    }
  })
}
