import calls { Edit }
import server/access_test { Customer }
import server/scenarios { anonymous }
import server/two_worlds
import ./bookings
import ./helpers { book_for, invited, member, menu_item, open_bar, order, signed_in, today_at }
import ./main { play }
import ./menu { Details }
import ./orders
import ./people
import ./tracking
import ./trays { Line }

// This fails if a user can see or change what's another's, or use what's only for staff. It finds
// each export by itself. What the app is meant to share is listed here.
test "each route keeps users apart" with scenarios {
  set_time_limit(5m)
  access_test.run(play_with_menu, set_up_users, [
    :shared("/_calls/account/join"),
    :shared("/_calls/reset/*"),
    :shared("/_calls/menu/list"),
    :shared("/_calls/queue/*"),
    // A wait depends on what others have ordered. tracking.tests checks whose orders are listed.
    :shared_reply("/_calls/orders/quote"),
    :shared_reply("/_calls/orders/allowance"),
    :shared_reply("/_calls/tracking/current"),
  ])
}

// The test above lets a `:shared` route send anything. This one plays a scene twice, changing only
// a secret, and fails if any route then sends an outsider something different.
test "only staff can tell what a member's email address is" with scenarios {
  set_time_limit(5m)
  two_worlds.run(play_with_menu, worlds => {
    (admin, (bo, _)) = (signed_in("admin"), invited("bo"))
    _ = worlds.secretly_either(
      owner: admin,
      outsiders: [bo, anonymous()],
      () => admin.post_call(Server.people.invite("Ann", "ann@example.com", :member)),
      () => admin.post_call(Server.people.invite("Ann", "amy@example.com", :member)),
    )
    order(bo, "Latte")
    _ = book_for(bo, today_at(11, 0), "Tea")

    // two_worlds can't make up an Edit.
    change = Edit.of(Details { name: "Tea", minutes: 2 }, Details { name: "Tea", minutes: 3 })
    update = Server.menu.update(menu_item(bo, "Tea").id, change)
    for outsider in [bo, anonymous()] { _ = outsider.post_call(update) }
  })
}

test "other customers can't tell what a note says, or whether there is one" with scenarios {
  set_time_limit(5m)
  two_worlds.run(play_with_menu, worlds => {
    // An invitation shows two_worlds how to call `reset.set_password`.
    (ann, (bo, _)) = (member("ann"), invited("bo"))
    _ = worlds.secretly_either(
      owner: ann,
      outsiders: [bo, anonymous()],
      () => ann.post_call(Server.orders.place([Line { drink: "Tea", note: "Nut allergy" }])),
      () => ann.post_call(Server.orders.place([Line { drink: "Tea" }])),
    )

    // Bo has both a past order and a current one, so that neither list is empty.
    order(bo, "Tea")
    bo.send(Server.orders.cancel([2001]))
    order(bo, "Latte")
    _ = book_for(bo, today_at(11, 0), "Tea")
    _ = bo.post_call(Server.orders.cancel([1001]))
  })
}

// A booking that's near can make someone else's join sooner, as NOTES.md says that it should.
test "other customers can't tell that there's a booking" with scenarios {
  set_time_limit(5m)
  is_near = each(true, false)
  at = today_at(if is_near { 10 } else { 15 }, 30)
  may_tell: List<Str> = if is_near { ["POST /_calls/bookings/book"] } else { [] }
  two_worlds.run(play_with_menu, worlds => {
    (ann, (bo, _)) = (member("ann"), invited("bo"))
    tray = [Line { drink: "Latte", quantity: 12, note: "Nut allergy" }]
    _ = worlds.secretly_either(
      owner: ann,
      outsiders: [bo, anonymous()],
      () => ann.post_call(Server.bookings.book(tray, at)),
      () => ann.post_call(Server.bookings.book(tray, today_at(8, 30))),
    )

    order(bo, "Tea")
    _ = book_for(bo, today_at(11, 0), "Tea")
  }, except: may_tell)
}

fn play_with_menu(scene: fn()) {
  play(() => {
    _ = open_bar()
    scene()
  })
}

// List what a lower role may use after `except`, so that a route that's added later is refused too.
const only_for_admins = """
  /_calls/people/* except /_calls/people/list /_calls/people/invite /_calls/people/withdraw
  /_calls/people/set_disabled
  """

// This is called for each of two users, on one server. If the test can't make an export work, it
// prints a line to add here, and a release waits for that.
fn set_up_users(name: Str) -> Customer {
  (user, signed_out, admin) = (member(name), member("old-{name}"), signed_in("admin"))
  expect signed_out.post("/_calls/sign_out", "").status() == 204
  ((clerk, _), (leaver, leaver_id)) =
    (invited("clerk-{name}", :staff), invited("left-{name}", :staff))
  number = user.send(Server.orders.place([Line { drink: "Tea", note: "For {name}" }]))
  admin.send(Server.orders.cancel([user.send(Server.tracking.current())[0].cups[0].id]))
  user.send(Server.orders.pick_up(number))
  order(user, "Latte", quantity: 3)
  tray = [Line { drink: "Mocha", note: "Booked by {name}" }]
  booking_id = user.send(Server.bookings.book(tray, today_at(9, 0) + 120h))
  user.send(Server.bookings.move(booking_id, today_at(9, 0) + 144h))
  Customer {
    people: [user],
    staff: [copy admin, copy clerk],  // They may see every user's data.
    staff_only: [
      "/_calls/people/*",
      "/_calls/bar/*",
      "/_calls/bookings/coming",
      "/_calls/remakes/*",
      "/_calls/menu/* except /_calls/menu/list",
    ],
    refused: [(signed_out, "/_calls/account/my_name"), (clerk, only_for_admins)],
    leavers: [(leaver, admin.new_call(Server.people.set_disabled(leaver_id, true)))],
  }
}
