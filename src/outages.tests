// What a press does after an earlier one was saved, and the page never heard.
import calls { Edit, Seen }
import test_tabs { BrowserTab, css }
import server/scenarios { TestClient, kill, start, wait }
import ./bar
import ./bookings
import ./helpers {
  barista, book_for, id_of, make_one, member, menu_item, open_bar, order, own, placed, rounds,
  signed_in, today_at,
}
import ./main { play }
import ./menu { Details }
import ./people
import ./remakes
import ./tracking

// The page hears nothing of what's pressed, until it has given up.
fn in_outage(tab: BrowserTab, press: fn(), gets_through: Bool = true) {
  tab.set_network(if gets_through { :lost_reply(100) } else { :lost_request(100) })
  press()
  wait(45s)
  tab.set_network(:ok)
  wait(5s)
}

fn says(tab: BrowserTab, text: Str) -> Bool {
  wait(2s)
  tab.screen().contains(text)
}

// A new request may be stopped once, but is never taken for the earlier one.
fn send_anew(tab: BrowserTab, press: fn()) {
  press()
  if says(tab, "wasn't sent") { press() }
  expect not says(tab, "saved only once")
}

test "a new tray is ordered, though it has the same drinks as one that was in doubt"
    with scenarios, test_tabs {
  play(() => {
    (admin, tab) = (open_bar(), member("ann").open_tab("/"))
    tab.click("Add Latte")
    in_outage(tab, () => tab.click("Order 1 drink"))
    tab.click("One less Latte")
    make_one(admin)
    wait(1s)
    tab.click("Picked up")
    wait(3h)
    tab.click("Add Latte")
    send_anew(tab, () => tab.click("Order 1 drink"))
    expect placed(admin) == ["#2 ann 1"] and rounds(admin) == "ann Latte"
  })
}

test "a tray that hasn't been touched is ordered only once" with scenarios, test_tabs {
  play(() => {
    (admin, tab) = (open_bar(), member("ann").open_tab("/"))
    tab.click("Add Latte")
    in_outage(tab, () => tab.click("Order 1 drink"))
    match each("stays", "reloads", "looks at the queue") {
      "reloads" => tab.reload()
      "looks at the queue" => for link in ["Queue", "Order"] { tab.click(link) }
      else => {}
    }

    tab.click("Order 1 drink")
    expect says(tab, "earlier try") and placed(admin) == ["#1 ann 1"]
  })
}

test "a tray that was saved is remembered through a restart" with scenarios, test_tabs {
  play(() => {
    (admin, tab) = (open_bar(), member("ann").open_tab("/"))
    tab.click("Add Latte")
    in_outage(tab, () => tab.click("Order 1 drink"))
    kill()
    start([])
    tab.reload()
    tab.click("Order 1 drink")
    expect says(tab, "saved only once") and tab.count(css(".tray li")) == 0
    expect placed(admin) == ["#1 ann 1"]
  })
}

test "a barista is given the next drink, after a press that was in doubt"
    with scenarios, test_tabs {
  play(() => {
    admin = open_bar()
    order(member("ann"), "Latte", quantity: 3)
    tab = barista("sam").open_tab("/bar")
    in_outage(tab, () => tab.click("Take the next drink"))
    expect tab.is_visible("Order #1 · drink 1 of 3")
    tab.click("Done")
    wait(1s)
    send_anew(tab, () => tab.click("Take the next drink"))
    expect tab.is_visible("Order #1 · drink 2 of 3") and rounds(admin) == "ann Latte"
  })
}

// ## Any tray

type Sending = order | book | book_later
type Meanwhile = refill | more_and_less | retype_note | reload | look_at_queue | ten_minutes

fn has_dialog(tab: BrowserTab) -> Bool { tab.count(css("dialog")) > 0 }

fn send(tab: BrowserTab, sending: Sending) {
  if sending is :order { return tab.click("Order 1 drink") }
  if not has_dialog(tab) { tab.click("Book for later") }
  tab.type("Ready by", if sending is :book { "2027-03-02T10:00" } else { "2027-03-02T11:00" })
  tab.click("Book")
}

fn trays_saved(ann: TestClient) -> Int { placed(ann).size + own(ann).size }

test "a tray repeats an earlier try just if it's untouched, and is sent in the same way"
    with scenarios, test_tabs {
  set_time_limit(5m)
  play(() => {
    (_, ann) = (open_bar(), member("ann"))
    (first, was_saved, tab) = (each(Sending.order, :book), each(true, false), ann.open_tab("/"))
    tab.click("Add Latte")
    in_outage(tab, () => send(tab, first), gets_through: was_saved)
    if first is :book { tab.click("Back") }
    (meanwhile, second) = (each(Meanwhile.all), each(Sending.all))
    match meanwhile {
      :refill => for button in ["One less Latte", "Add Latte"] { tab.click(button) }
      :more_and_less => for button in ["One more Latte", "One less Latte"] { tab.click(button) }
      :retype_note => for note in ["Oat", ""] { tab.type("Note for Latte", note) }
      :reload => tab.reload()
      :look_at_queue => for link in ["Queue", "Order"] { tab.click(link) }
      :ten_minutes => wait(10m)
    }

    expect trays_saved(ann) == Int(was_saved)
    if meanwhile is :reload | :look_at_queue | :ten_minutes and second == first {
      send(tab, second)
      expect trays_saved(ann) == 1 and (says(tab, "earlier try") or not was_saved)
    } else {
      send_anew(tab, () => send(tab, second))
      expect trays_saved(ann) == Int(was_saved) + 1 and tab.count(css(".tray li")) == 0
    }
  })
}

// ## Any other button

// The rest, such as "Done" and "Make again", name something that can only happen once.
table Button   | address: Str {
  take_next    | "/bar"
  step_away    | "/bar"
  pick_up      | "/"
  move_booking | "/"
  usual_drinks | "/menu"
  add_drink    | "/menu"
  edit_drink   | "/menu"
  sell_out     | "/menu"
  invite       | "/people"
  give_role    | "/people"
  disable      | "/people"
}

// Makes the button worth pressing, from another device. That undoes any earlier press.
fn Button.prepare(self, admin: TestClient) {
  match self {
    :take_next => {
      order(admin, "Latte")
      if admin.send(Server.bar.station()).job is some(job) { admin.send(Server.bar.finish(job.id)) }
    }
    :step_away => {
      order(admin, "Latte")
      make_one(admin)
    }
    :pick_up => {
      if admin.send(Server.remakes.finished()).first() is some(cup) {
        _ = admin.send(Server.remakes.make_again(cup.id))
      } else {
        order(admin, "Latte")
      }

      make_one(admin)
    }
    :move_booking => {
      id = own(admin).first()?.id else book_for(admin, today_at(12, 0), "Tea")
      admin.send(Server.bookings.move(id, today_at(12, 0)))
    }
    :usual_drinks | :add_drink => for item in admin.send(Server.menu.list()) {
      admin.send(Server.menu.remove(Seen.of(item)))
    }
    :edit_drink => {
      tea = menu_item(admin, "Tea")
      was = Details { name: "Tea", minutes: tea.minutes }
      _ = admin.send(Server.menu.update(tea.id, Edit.of(was, Details { ..was, minutes: 2 })))
    }
    :sell_out => admin.send(Server.menu.set_sold_out(menu_item(admin, "Tea").id, false))
    :invite => for person in admin.send(Server.people.list()).filter(it => it.is_invited) {
      admin.send(Server.people.withdraw(person.id))
    }
    :give_role => admin.send(Server.people.set_role(id_of(admin, "ann"), :member))
    :disable => admin.send(Server.people.set_disabled(id_of(admin, "ann"), false))
  }

  wait(10s)  // The page drops a click on a button that has only just appeared under the pointer.
}

fn Button.press(self, tab: BrowserTab) {
  match self {
    :take_next => tab.click("Take the next drink")
    :step_away => tab.click("Step away")
    :pick_up => tab.click("Picked up")
    :move_booking => {
      if not has_dialog(tab) { tab.click("Move the booking for Mon, Mar 1, 12:00 PM") }
      tab.type("Ready by", "2027-03-01T15:00")
      tab.click("Move it")
    }
    :usual_drinks => tab.click("Start with the usual drinks")
    :add_drink => {
      tab.type("New drink", "Chai")
      tab.type("Minutes to make", "4")
      tab.click("Add to the menu")
    }
    :edit_drink => {
      if not has_dialog(tab) { tab.click("Edit Tea") }
      tab.type("Minutes it takes", "4")
      tab.click("Save")
    }
    :sell_out => tab.click("Tea is sold out")
    :invite => {
      tab.type("Their name", "bo")
      tab.type("Their email", "bo@example.com")
      tab.click("Invite")
    }
    :give_role => tab.click("Make ann@example.com staff")
    :disable => tab.click("Disable ann@example.com")
  }
}

fn Button.has_worked(self, admin: TestClient) -> Bool {
  match self {
    :take_next => admin.send(Server.bar.station()).job is not none
    :step_away => not admin.send(Server.bar.station()).is_at_bar
    :pick_up => admin.send(Server.tracking.current()).is_empty()
    :move_booking => own(admin)[0].at == today_at(15, 0)
    :usual_drinks | :add_drink => not admin.send(Server.menu.list()).is_empty()
    :edit_drink => menu_item(admin, "Tea").minutes == 4
    :sell_out => menu_item(admin, "Tea").is_sold_out
    :invite => admin.send(Server.people.list()).any(it => it.is_invited)
    :give_role => admin.send(Server.people.list()).any(it => it.role is :staff)
    :disable => admin.send(Server.people.list()).any(it => it.is_disabled)
  }
}

test "a button works again, once a press that was in doubt has been undone"
    with scenarios, test_tabs {
  set_time_limit(5m)
  play(() => {
    (admin, _, button) = (open_bar(), member("ann"), each(Button.all))
    button.prepare(admin)
    tab = signed_in("admin").open_tab(button.address)
    in_outage(tab, () => button.press(tab))
    expect button.has_worked(admin)
    if button is :edit_drink { tab.click("Cancel") }
    button.prepare(admin)
    expect not button.has_worked(admin)
    send_anew(tab, () => button.press(tab))
    expect button.has_worked(admin)
  })
}
