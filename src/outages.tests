// What a press does after an earlier one was saved, and the page never heard.
import test_tabs { BrowserTab, css }
import server/scenarios { TestClient, wait }
import ./account { joined }
import ./bar { barista, make_one }
import ./main { play }
import ./menu { open_bar }
import ./orders { order, rounds }
import ./queue
import ./schedule { placed }

// The server gets what's pressed, but its replies are lost until the page has given up.
fn in_outage(tab: BrowserTab, press: fn()) {
  tab.set_network(:lost_reply(100))
  press()
  wait(45s)
  tab.set_network(:ok)
  wait(5s)
}

fn says(tab: BrowserTab, text: Str) -> Bool {
  wait(2s)
  tab.screen().contains(text)
}

// A new request may be stopped once, but is never taken for the earlier one.
fn send_anew(tab: BrowserTab, press: fn()) {
  press()
  if says(tab, "wasn't sent") { press() }
  expect not says(tab, "saved only once")
}

test "a new tray is ordered, though it has the same drinks as one that was in doubt"
    with scenarios, test_tabs {
  play(() => {
    (admin, tab) = (open_bar(), joined("ann").open_tab("/"))
    tab.click("Add Latte")
    in_outage(tab, () => tab.click("Order 1 drink"))
    tab.click("One less Latte")
    make_one(admin)
    wait(1s)
    tab.click("Picked up")
    wait(3h)
    tab.click("Add Latte")
    send_anew(tab, () => tab.click("Order 1 drink"))
    expect placed(admin) == ["#2 ann 1"] and rounds(admin) == "ann Latte"
  })
}

test "a tray that hasn't been touched is ordered only once" with scenarios, test_tabs {
  play(() => {
    (admin, tab) = (open_bar(), joined("ann").open_tab("/"))
    tab.click("Add Latte")
    in_outage(tab, () => tab.click("Order 1 drink"))
    match each("stays", "reloads", "looks at the queue") {
      "reloads" => tab.reload()
      "looks at the queue" => for link in ["Queue", "Order"] { tab.click(link) }
      else => {}
    }

    tab.click("Order 1 drink")
    expect says(tab, "earlier try") and placed(admin) == ["#1 ann 1"]
  })
}

test "a barista is given the next drink, after a press that was in doubt"
    with scenarios, test_tabs {
  play(() => {
    admin = open_bar()
    order(joined("ann"), "Latte", quantity: 3)
    tab = barista("sam").open_tab("/bar")
    in_outage(tab, () => tab.click("Take the next drink"))
    expect tab.is_visible("Order #1 · drink 1 of 3")
    tab.click("Done")
    wait(1s)
    send_anew(tab, () => tab.click("Take the next drink"))
    expect tab.is_visible("Order #1 · drink 2 of 3") and rounds(admin) == "ann Latte"
  })
}
