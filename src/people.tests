import tasks
import test_tabs { BrowserTab, css, open_tab }
import server/scenarios { TestClient, anonymous, checkpoint, wait }
import ./bar
import ./helpers {
  barista, id_of, invited, mailed_code, make_one, open_bar, order, order_and_cancel, rounds,
  sign_in_by_form, signed_in,
}
import ./main { play }
import ./orders
import ./people
import ./queue
import ./reset
import ./roles { Role }
import ./tracking { Stage }
import ./trays { Line }

test "an admin invites someone as staff, demotes them, and disables them"
    with scenarios, test_tabs {
  play(() => {
    (office, since) = (signed_in("admin").open_tab("/account"), checkpoint())
    office.click("People")
    office.type("Their name", "ann")
    office.type("Their email", "ann@example.com")
    office.type("Their role", "staff")
    office.click("Invite")
    anonymous().send(Server.reset.set_password(mailed_code("ann", since), "a-password"))

    ann = signed_in("ann")
    expect ann.send(Server.people.list()).size == 2
    office.click("Make ann@example.com member")
    expect ann.send(Server.people.list()) fails e and e.kind is :forbidden
    office.click("Disable ann@example.com")
    expect ann.send(Server.people.list()) fails e and e.kind is :signed_out
  })
}

// Returns the code in the link that they're mailed.
fn invite_by_form(office: BrowserTab, name: Str) -> Text {
  since = checkpoint()
  office.type("Their name", name)
  office.type("Their email", "{name}@example.com")
  office.click("Invite")
  mailed_code(name, since)
}

fn choose_password(tab: BrowserTab, code: Str) {
  tab.visit("/reset#{code}")
  tab.type("Password", "a-password")
  tab.click("Set password")
}

test "a barista invites someone, who sets a password by the link and orders"
    with scenarios, test_tabs {
  play(() => {
    (admin, office) = (open_bar(), barista("sam").open_tab("/people"))
    tab = open_tab("/reset#{invite_by_form(office, "bo")}", browser: "phone")
    tab.type("Password", "a-password")
    tab.click("Set password")
    tab.click("Sign in with it")
    sign_in_by_form(tab, "bo", "a-password")
    tab.click("Add Espresso")
    tab.click("Order 1 drink")
    expect rounds(admin) == "bo Espresso"
  })
}

test "deleting an invitee ends their link for good, and frees their address"
    with scenarios, test_tabs {
  play(() => {
    (office, phone) = (barista("sam").open_tab("/people"), open_tab("/", browser: "phone"))
    refusal = "This link has been used or has expired."
    first_code = invite_by_form(office, "di")
    office.click("Delete di@example.com")
    expect not office.has_text(css(".list"), "di@example.com")
    choose_password(phone, first_code)
    expect phone.is_visible(refusal)

    second_code = invite_by_form(office, "di")
    phone.reload()
    choose_password(phone, first_code)
    expect phone.is_visible(refusal)
    choose_password(phone, second_code)
    phone.click("Sign in with it")
    sign_in_by_form(phone, "di", "a-password")
    expect phone.is_visible("Sign out")
  })
}

test "staff can't give a role, or change their equals or an admin" with scenarios {
  play(() => {
    ((ann, _), _) = (invited("ann", :staff), invited("bo", :staff))
    inviting = Server.people.invite("cy", "cy@example.com", :staff)
    expect ann.send(inviting) fails e and e.kind is :forbidden
    for person in ann.send(Server.people.list()) {
      expect ann.send(Server.people.set_disabled(person.id, true)) fails e and e.kind is :forbidden
    }
  })
}

test "an admin can disable another, even the first, but not themselves" with scenarios {
  play(() => {
    ((ann, ann_id), first) = (invited("ann", :admin), signed_in("admin"))
    ann.send(Server.people.set_disabled(id_of(ann, "admin"), true))
    expect first.send(Server.people.list()) fails e and e.kind is :signed_out
    expect ann.send(Server.people.set_disabled(ann_id, true)) fails e and e.kind is :forbidden
  })
}

// ## Baristas who leave

// Sam and Tia have each just finished a drink.
data Shift { admin: TestClient, sam: TestClient, tia: TestClient, tia_id: Text, ann: TestClient }

fn start_shift() -> Shift {
  (admin, sam, (tia, tia_id)) = (open_bar(), barista("sam"), invited("tia", :staff))
  order(admin, "Tea", quantity: 2)
  make_one(sam)
  make_one(tia)
  Shift { admin, sam, tia, tia_id, ann: invited("ann").0 }
}

fn Shift.baristas(self) -> Int { @ann.send(Server.queue.board()).baristas }

fn Shift.quote_for_twelve_lattes(self) -> Int? {
  @ann.send(Server.orders.quote([Line { drink: "Latte", quantity: 12 }]))
}

test "a barista who is disabled or demoted only counts again from taking a drink" with scenarios {
  play(() => {
    shift = start_shift()
    (leaving, undoing) = each(
      (
        Server.people.set_disabled(shift.tia_id, true),
        Server.people.set_disabled(shift.tia_id, false),
      ),
      (Server.people.set_role(shift.tia_id, :member), Server.people.set_role(shift.tia_id, :staff)),
    )
    expect shift.quote_for_twelve_lattes() == 18
    for change in [leaving, undoing] {
      shift.admin.send(change)
      expect shift.quote_for_twelve_lattes() == 36 and shift.baristas() == 1
    }

    order(shift.admin, "Tea")
    make_one(signed_in("tia"))
    expect shift.quote_for_twelve_lattes() == 18
  })
}

test "a change between staff and admin leaves a barista at the bar" with scenarios {
  play(() => {
    shift = start_shift()
    for role in [Role.admin, :staff] {
      shift.admin.send(Server.people.set_role(shift.tia_id, role))
      expect shift.quote_for_twelve_lattes() == 18 and shift.baristas() == 2
    }
  })
}

test "a drink in a disabled barista's hands stays started, for another to finish" with scenarios {
  play(() => {
    shift = start_shift()
    order(shift.ann, "Latte")
    latte = shift.tia.send(Server.bar.take_next())
    shift.admin.send(Server.people.set_disabled(shift.tia_id, true))
    expect stages(shift.ann) == [:making] and shift.baristas() == 1
    for client in [shift.ann, shift.sam, shift.admin] {
      expect client.send(Server.orders.cancel([latte])) fails e
        and e.message.contains("already been started")
    }

    expect shift.sam.send(Server.bar.take_next()) fails e and e.message.contains("nothing waiting")
    shift.sam.send(Server.bar.finish(latte))
    expect stages(shift.ann) == [:ready]
  })
}

test "finishing a drink from before they were disabled doesn't bring a barista back"
    with scenarios {
  play(() => {
    shift = start_shift()
    order(shift.ann, "Latte")
    latte = shift.tia.send(Server.bar.take_next())
    for is_disabled in [true, false] {
      shift.admin.send(Server.people.set_disabled(shift.tia_id, is_disabled))
    }

    signed_in("tia").send(Server.bar.finish(latte))
    expect stages(shift.ann) == [:ready] and shift.baristas() == 1
  })
}

fn stages(customer: TestClient) -> List<Stage> {
  customer.send(Server.tracking.current()).flat_map(placed => placed.cups.map(cup => cup.stage))
}

// ## Customers who leave

test "disabling a customer cancels their waiting drinks, as People says it will"
    with scenarios, test_tabs {
  play(() => {
    (_, sam, (ann, _), (bo, _)) = (open_bar(), barista("sam"), invited("ann"), invited("bo"))
    order(ann, "Latte", quantity: 3)
    started = sam.send(Server.bar.take_next())
    order(bo, "Latte", quantity: 3)
    expect rounds(bo) == "bo Latte, ann Latte | bo Latte, ann Latte | bo Latte"
    (office, phone) = (sam.open_tab("/people"), bo.open_tab("/"))
    expect phone.is_visible("4 drinks ahead of your last one")
    expect office.has_text(css(".alert"), "Disabling someone cancels their waiting drinks.")
    expect office.has_text(css(".alert"), "It cancels their bookings too.")

    office.click("Disable ann@example.com")
    wait(1s)
    expect rounds(bo) == "bo Latte | bo Latte | bo Latte"
    expect phone.is_visible("2 drinks ahead of your last one")

    sam.send(Server.bar.finish(started))
    office.click("Enable ann@example.com")
    expect signed_in("ann").open_tab("/").texts(css(".cup small"))
      == ["Ready", "Canceled by the bar", "Canceled by the bar"]
  })
}

test "only a disabling that goes through cancels a barista's own drink" with scenarios {
  play(() => {
    shift = start_shift()
    order(shift.tia, "Tea")
    disabling = Server.people.set_disabled(shift.tia_id, true)
    for client in [shift.sam, shift.tia] {
      expect client.send(disabling) fails e and e.kind is :forbidden
    }

    expect rounds(shift.ann) == "tia Tea" and shift.baristas() == 2
    shift.admin.send(Server.people.set_role(shift.tia_id, :member))
    expect rounds(shift.ann) == "tia Tea"
    shift.admin.send(disabling)
    expect rounds(shift.ann) == ""
  })
}

test "drinks that a disabling cancels don't count toward the 500" with scenarios {
  play(() => {
    (admin, (ann, ann_id)) = (open_bar(), invited("ann"))
    for _ in 0..9 { order_and_cancel(ann, ann, 50) }
    order(ann, "Tea", quantity: 50)
    for is_disabled in [true, false] { admin.send(Server.people.set_disabled(ann_id, is_disabled)) }
    order(signed_in("ann"), "Latte")
    expect rounds(admin) == "ann Latte"
  })
}

test "being disabled and enabled gives no turn back" with scenarios {
  play(() => {
    (admin, (ann, ann_id), (bo, _)) = (open_bar(), invited("ann"), invited("bo"))
    order(ann, "Latte", quantity: 2)
    make_one(admin)
    for is_disabled in [true, false] { admin.send(Server.people.set_disabled(ann_id, is_disabled)) }
    order(signed_in("ann"), "Mocha")
    order(bo, "Tea")
    expect rounds(admin) == "bo Tea, ann Mocha"
  })
}

test "an order or a press that races a disabling leaves nothing waiting, and nobody extra"
    with scenarios {
  play(() => {
    shift = start_shift()
    order(shift.tia, "Tea")
    simulate(only: [], () => {
      replies = tasks.map_index(3, i => match i {
        0 => shift.tia.post_call(Server.bar.take_next())
        1 => shift.admin.post_call(Server.people.set_disabled(shift.tia_id, true))
        else => shift.tia.post_call(Server.orders.place([Line { drink: "Latte" }]))
      })

      board = shift.ann.send(Server.queue.board())
      expect replies[1].status() == 200 and board.rounds.is_empty() and board.baristas == 1
      expect board.making.size == if replies[0].status() == 200 { 1 } else { 0 }
    })
  })
}
