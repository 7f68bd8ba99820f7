import tasks
import test_tabs { css }
import server/scenarios { kill, start, wait }
import ./helpers { barista, make_one, member, open_bar, order, rounds }
import ./main { play }
import ./orders

test "four baristas reach for three drinks at once, and none is taken twice" with scenarios {
  play(() => {
    _ = open_bar()
    order(member("ann"), "Latte", quantity: 3)
    baristas = ["sam", "tia", "uma", "vic"].map(name => barista(name))
    simulate(only: [], () => {
      replies = tasks.map_index(baristas.size, i => baristas[i].post_call(Server.bar.take_next()))
      taken = replies.filter(reply => reply.status() == 200).map(reply => copy reply.body)
      expect taken.sorted() == ["1001", "1002", "1003"]
      expect replies.count(reply => reply.contains("nothing waiting")) == 1
    })
  })
}

test "a drink that's canceled as it's taken is one or the other, and never both" with scenarios {
  play(() => {
    (admin, ann) = (open_bar(), member("ann"))
    order(ann, "Latte")
    simulate(only: [], () => {
      replies = tasks.map_index(2, i => match i {
        0 => admin.post_call(Server.bar.take_next())
        else => ann.post_call(Server.orders.cancel([1001]))
      })

      expect replies.count(reply => reply.status() == 200) == 1
    })
  })
}

test "nobody can cancel a drink that's been started, but the rest can go" with scenarios {
  play(() => {
    (admin, ann) = (open_bar(), member("ann"))
    order(ann, "Latte", quantity: 3)
    make_one(admin)
    _ = admin.send(Server.bar.take_next())
    for client in [copy ann, admin] {
      for started in [1001, 1002] {
        expect client.send(Server.orders.cancel([1003, started])) fails e
          and e.message == "That Latte has already been started, so nothing was canceled."
      }
    }

    expect rounds(ann) == "ann Latte"
    for _ in 0..2 { ann.send(Server.orders.cancel([1003, 1003])) }
    expect rounds(ann) == ""
  })
}

test "a customer can't work the bar, or cancel someone else's drink" with scenarios {
  play(() => {
    (admin, ann, bo) = (open_bar(), member("ann"), member("bo"))
    order(ann, "Latte", quantity: 2)
    taken = admin.send(Server.bar.take_next())
    expect ann.send(Server.bar.take_next()) fails e and e.kind is :forbidden
    expect ann.send(Server.bar.finish(taken)) fails e and e.kind is :forbidden
    order(bo, "Tea")
    expect bo.send(Server.orders.cancel([2001, 1002])) fails e
      and e.message == "That isn't your drink."
    expect rounds(bo) == "bo Tea, ann Latte"
    expect bo.send(Server.orders.cancel([9])) fails e and e.kind is :not_found
  })
}

test "a barista makes one drink at a time, and each is finished once" with scenarios {
  play(() => {
    (admin, sam) = (open_bar(), barista("sam"))
    order(admin, "Tea", quantity: 2)
    taken = sam.send(Server.bar.take_next())
    expect sam.send(Server.bar.take_next()) fails e and e.message.starts_with("Finish the Tea")
    expect sam.send(Server.bar.finish(1002)) fails e and e.message == "Nobody is making that Tea."
    admin.send(Server.bar.finish(taken))
    expect sam.send(Server.bar.finish(taken)) fails e and e.message.contains("already been marked")
    expect sam.send(Server.bar.take_next()) == 1002
  })
}

test "a turn is remembered through a cancellation and a restart" with scenarios {
  play(() => {
    (admin, ann, bo) = (open_bar(), member("ann"), member("bo"))
    order(ann, "Latte", quantity: 2)
    make_one(admin)
    ann.send(Server.orders.cancel([1002]))
    kill()
    start([])
    order(ann, "Latte")
    order(bo, "Tea")
    expect rounds(admin) == "bo Tea, ann Latte"
  })
}

test "turns are forgotten once the bar has had nothing to make for two minutes" with scenarios {
  play(() => {
    (admin, ann, bo) = (open_bar(), member("ann"), member("bo"))
    (is_finished, pause, expected) = each(
      (true, 115s, "bo Tea, ann Latte"),
      (true, 121s, "ann Latte, bo Tea"),
      (false, 121s, "bo Tea, ann Latte"),
    )
    order(ann, "Latte")
    taken = admin.send(Server.bar.take_next())
    wait(3m)
    if is_finished { admin.send(Server.bar.finish(taken)) }
    wait(pause)
    order(ann, "Latte")
    order(bo, "Tea")
    expect rounds(admin) == expected
  })
}

test "a break gives nobody a second turn ahead of someone who was waiting" with scenarios {
  play(() => {
    (admin, ann, bo, cy) = (open_bar(), member("ann"), member("bo"), member("cy"))
    (made, expected) = each(
      (1, "bo Tea, cy Mocha, ann Latte | bo Tea, ann Latte"),
      (2, "ann Latte, cy Mocha, bo Tea | ann Latte"),
      (3, "bo Tea, cy Mocha, ann Latte"),
    )
    order(ann, "Latte", quantity: 3)
    order(bo, "Tea", quantity: 2)
    for _ in 0..made { make_one(admin) }
    wait(121s)
    order(cy, "Mocha")
    expect rounds(admin) == expected
  })
}

// ## Through the page

test "a barista is given the drinks in their rounds" with scenarios, test_tabs {
  play(() => {
    (_, ann) = (open_bar(), member("ann"))
    order(ann, "Latte", quantity: 3)
    order(member("bo"), "Espresso")
    order(member("cy"), "Tea")
    ann.send(Server.orders.cancel([1002]))
    tab = barista("sam").open_tab("/bar")
    tab.click("Cancel cy's Tea")
    tab.click("Yes, cancel")

    for (place, title, minutes) in [
      ("Order #1 · drink 1 of 2", "Latte for ann", 3),
      ("Order #2 · drink 1 of 1", "Espresso for bo", 1),
      ("Order #1 · drink 2 of 2", "Latte for ann", 3),
    ] {
      expect tab.is_visible("Up next: {title}")
      tab.click("Take the next drink")
      expect tab.texts(css(".station small, .station h2")) == [place, title]
      expect tab.has_text(css(".station"), "Takes {minutes} min") and tab.is_focused("Done")
      tab.click("Done")
    }

    expect tab.is_disabled("Take the next drink")
    expect tab.texts(css(".stats dd")) == ["0", "0 min", "1", "3"]
    tab.click("Step away")
    expect tab.texts(css(".stats dd")) == ["0", "0 min", "0", "3"]
  })
}

test "of two baristas who see the same drink, the slower gets the one after"
    with scenarios, test_tabs {
  play(() => {
    _ = open_bar()
    order(member("ann"), "Latte", quantity: 2)
    order(member("bo"), "Tea")
    (sam, tia) = (barista("sam").open_tab("/bar"), barista("tia").open_tab("/bar"))
    tia.set_network(:late_request(2s))
    tia.click("Take the next drink")
    tia.set_network(:ok)
    sam.click("Take the next drink")
    wait(5s)
    expect sam.is_visible("Latte for ann") and tia.is_visible("Tea for bo")
    expect tia.texts(css(".list strong, .list small")) == ["ann's Latte", "with sam"]

    tia.click("Mark ann's Latte done")
    tia.click("Yes, it's done")
    wait(1s)
    expect sam.is_visible("Ready when you are")
  })
}

test "one press takes one drink, whatever the network does" with scenarios, test_tabs {
  play(() => {
    admin = open_bar()
    order(member("ann"), "Latte", quantity: 2)
    tab = admin.open_tab("/bar")
    tab.set_network(each(:lost_request(1), :lost_reply(1), :repeat(5s)))
    tab.double_click("Take the next drink")
    wait(45s)
    expect tab.is_visible("Latte for ann") and rounds(admin) == "ann Latte"
  })
}

test "a note reaches the barista with just the drink that it's for" with scenarios, test_tabs {
  play(() => {
    (admin, tab) = (open_bar(), member("ann").open_tab("/"))
    tab.click("Add Latte")
    tab.type("Note for Latte", "Oat milk")
    tab.click("Add Latte")
    tab.click("Order 2 drinks")
    expect tab.texts(css(".cup q")) == ["Oat milk"]

    at_bar = admin.open_tab("/bar")
    at_bar.click("Take the next drink")
    expect at_bar.texts(css(".note")) == ["Oat milk"]
    at_bar.click("Done")
    at_bar.click("Take the next drink")
    expect at_bar.is_visible("Latte for ann") and at_bar.count(css(".note")) == 0
  })
}
