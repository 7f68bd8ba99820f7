// The helpers that several test files use. Just two are elsewhere, since they need what's private
// to a module: `main.play` and `state.last_busy_at`.
//
// `Server.FILE.NAME(…)` makes the call that the page would. A client's `send` sends it and returns
// the result, or fails as it would on the page. `post_call` returns the whole reply.
import test_tabs { BrowserTab, css }
import time
import server/scenarios {
  Checkpoint, TestClient, anonymous, as_user, becomes_true, checkpoint, last_as_reply, wait,
}
import ./account
import ./bar
import ./booked_trays { Booking }
import ./bookings { ListedBooking }
import ./cups { TrayDrink }
import ./menu { MenuItem }
import ./orders
import ./people
import ./queue
import ./reset
import ./roles { Role }
import ./trays { Line }

// ## Time

// A time on the day that a scene starts, which it does just after 9:00.
pub fn today_at(hour: Int, minute: Int) -> Moment {
  (time.parse("2027-03-01T00:00:00Z") else panic("it's a time")) + 1h * hour + 1m * minute
}

pub fn scene_time() -> Moment { Moment.from_ms(checkpoint().at) }

// Waits until a second into that minute.
pub fn wait_until(hour: Int, minute: Int) {
  wait(today_at(hour, minute) + 1s - scene_time(), jumps: 1000)
}

// ## People

// Returns someone whom the admin has invited, and their account's id.
pub fn invited(name: Str, role: Role = :member) -> (TestClient, Text) {
  (admin, since) = (signed_in("admin"), checkpoint())
  admin.send(Server.people.invite(name, "{name}@example.com", role))
  anonymous().send(Server.reset.set_password(mailed_code(name, since), "a-password"))
  (signed_in(name), id_of(admin, name))
}

pub fn member(name: Str) -> TestClient { invited(name).0 }

pub fn barista(name: Str) -> TestClient { invited(name, :staff).0 }

// The settings in `play` add an admin, who is `signed_in("admin")`.
pub fn signed_in(name: Str) -> TestClient {
  signing_in = Server.account.sign_in("{name}@example.com", "a-password")
  as_user(name).with_login(anonymous().post_call(signing_in))
}

pub fn sign_in_by_form(tab: BrowserTab, name: Str, password: Str) {
  tab.type("Email", "{name}@example.com")
  tab.type("Password", password)
  tab.click("Sign in")
}

// Returns the code at the end of the link in the newest mail to them.
pub fn mailed_code(name: Str, since: Checkpoint) -> Text {
  to_them: Text = "MAIL {name.lower_ascii()}@example.com"
  expect becomes_true(20s, () => not since.outgoing_calls(to_them).is_empty())
  line = copy last_as_reply(since.outgoing_calls(to_them)).body.lines()[0]
  Text(line.cut('#').1 else panic("a mail starts with its link"))
}

pub fn id_of(staff: TestClient, name: Str) -> Text {
  everyone = staff.send(Server.people.list())
  copy (everyone.first_where(it => it.email == "{name}@example.com") else panic("not listed")).id
}

// ## The menu

// Fills the menu, and returns the admin. An espresso takes 1 minute, a tea 2 and a latte 3.
pub fn open_bar() -> TestClient {
  admin = signed_in("admin")
  admin.send(Server.menu.add_usual_drinks())
  admin
}

pub fn menu_item(client: TestClient, name: Str) -> MenuItem {
  client.send(Server.menu.list()).first_where(item => item.name == name) else panic("not listed")
}

// ## Ordering and making

pub fn order(customer: TestClient, drink: Str, quantity: Int = 1) {
  _ = customer.send(Server.orders.place([Line { drink, quantity }]))
}

pub fn order_and_cancel(customer: TestClient, canceler: TestClient, quantity: Int) {
  number = customer.send(Server.orders.place([Line { drink: "Tea", quantity }]))
  canceler.send(Server.orders.cancel(List.filled_by(quantity, i => cups.id_of(number, i))))
}

pub fn make_one(client: TestClient) {
  client.send(Server.bar.finish(client.send(Server.bar.take_next())))
}

// Takes the next drink now, and finishes it at that minute past nine.
pub fn finish_next_at(staff: TestClient, minute: Int) {
  id = staff.send(Server.bar.take_next())
  wait_until(9, minute)
  staff.send(Server.bar.finish(id))
}

// Sam finishes one of Bo's five lattes every three minutes, from 9:03 to 9:15.
pub fn make_five_lattes(sam: TestClient, bo: TestClient) {
  order(bo, "Latte", quantity: 5)
  for i in 1..=5 { finish_next_at(sam, 3 * i) }
}

// ## What's shown

// Gives the waiting drinks as in "ann Latte, bo Tea | ann Latte".
pub fn rounds(client: TestClient) -> Text {
  client.send(Server.queue.board()).rounds
    .map(round => round.map(ticket => "{ticket.customer} {ticket.drink}").join(", "))
    .join(" | ")
}

// Gives each order as in "#1 ann 12".
pub fn placed(client: TestClient) -> List<Text> {
  client.send(Server.queue.board()).orders
    .sorted_by(it => it.number)
    .map(it => "#{it.number} {it.customer} {it.wanted}")
}

// The lines at the top of each order's card, once the page has caught up.
pub fn summary(tab: BrowserTab) -> List<Text> {
  wait(1s)
  tab.texts(css(".order header > :first-child > *, .estimate strong"))
}

// ## Bookings

// Returns the booking's id.
pub fn book_for(customer: TestClient, at: Moment, drink: Str, quantity: Int = 1) -> Text {
  customer.send(Server.bookings.book([Line { drink, quantity }], at))
}

pub fn own(customer: TestClient) -> List<ListedBooking> { customer.send(Server.bookings.mine()) }

// These orders, and no others, come in as that minute begins.
pub fn expect_to_join(client: TestClient, hour: Int, minute: Int, joining: [Text]) {
  before = placed(client)
  wait_until(hour, minute - 1)
  expect placed(client).all(it => before.has(it))
  wait_until(hour, minute)
  expect placed(client).filter(it => not before.has(it)) == joining
}

// For tests that run no server. It has a drink that takes each of these minutes.
pub fn booking_of(customer_id: Str, at: Moment, lengths: [Int]) -> Booking {
  Booking { customer_id, at, drinks: lengths.map(minutes => TrayDrink { name: "Tea", minutes }) }
}
