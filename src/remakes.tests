import calls
import tasks
import server/scenarios { TestClient, wait }
import ./account { joined, signed_in }
import ./bar { barista, make_one }
import ./main { play, wait_until }
import ./menu { Details, menu_item, open_bar }
import ./orders { Line, order, order_and_cancel, rounds }
import ./people { invited }
import ./queue

fn remake(staff: TestClient, cup_id: Int) -> Int { staff.send(Server.remakes.make_again(cup_id)) }

test "a remake is the drink that was made, whatever has happened to the menu" with scenarios {
  play(() => {
    (_, sam, tia, bo) = (open_bar(), barista("sam"), barista("tia"), joined("bo"))
    order(bo, "Mocha")
    mocha = sam.send(Server.bar.take_next())
    wait_until(9, 4)
    sam.send(Server.bar.finish(mocha))
    item = menu_item(sam, "Mocha").id
    slower =
      calls.Edit.of(Details { name: "Mocha", minutes: 4 }, Details { name: "Mocha", minutes: 10 })
    _ = sam.send(Server.menu.update(item, slower))
    sam.send(Server.menu.set_sold_out(item, true))
    if each(true, false) {
      sam.send(Server.menu.remove(calls.Seen.of(menu_item(sam, "Mocha"))))
    }

    _ = remake(tia, mocha)
    expect rounds(bo) == "bo Mocha" and bo.send(Server.queue.board()).minutes_to_clear == 4
  })
}

test "only staff have a drink made again, and only a finished one" with scenarios {
  play(() => {
    (_, sam, ann, bo) = (open_bar(), barista("sam"), joined("ann"), joined("bo"))
    _ = ann.send(Server.orders.place([Line { drink: "Mocha", note: "No nuts" }]))
    make_one(sam)
    for customer in [ann, bo] {
      expect remake(customer, 1001) fails e and e.kind is :forbidden
    }

    fresh = remake(sam, 1001)
    board = bo.post_call(Server.queue.board())
    expect rounds(bo) == "ann Mocha" and not board.contains("nuts")

    unfinished = "That Mocha hasn't been finished, so it can't be made again."
    expect remake(sam, fresh) fails e and e.message == unfinished
    _ = sam.send(Server.bar.take_next())
    expect remake(sam, fresh) fails e and e.message == unfinished
    order_and_cancel(bo, bo, 1)
    expect remake(sam, 2001) fails e
      and e.message == "That Tea was canceled, so it can't be made again."
    expect remake(sam, 9) fails e and e.kind is :not_found
    expect rounds(bo) == ""
  })
}

test "of two presses at once, one is told that it's already being made again" with scenarios {
  play(() => {
    (_, staff) = (open_bar(), [barista("sam"), barista("tia")])
    order(joined("ann"), "Latte")
    make_one(staff[0])
    simulate(only: [], () => {
      replies = tasks.map_index(2, i => staff[i].post_call(Server.remakes.make_again(1001)))
      expect replies.count(reply => reply.status() == 200) == 1
      expect replies.count(reply => reply.contains("That Latte is already being made again.")) == 1
    })

    expect rounds(staff[0]) == "ann Latte"
  })
}

test "a second press is refused, whatever became of the first" with scenarios {
  play(() => {
    (admin, ann) = (open_bar(), joined("ann"))
    order(ann, "Latte")
    make_one(admin)
    fresh = remake(admin, 1001)
    make_one(admin)
    expect remake(admin, 1001) fails e and e.message == "That Latte has already been made again."
    ann.send(Server.orders.cancel([remake(admin, fresh)]))
    expect remake(admin, fresh) fails e
      and e.message == "That Latte has already had a remake, which was canceled."
  })
}

test "a remake is asked for once, even if the server crashes or its disk fails" with scenarios {
  play(() => {
    admin = open_bar()
    order(joined("ann"), "Latte")
    make_one(admin)
    same_call = admin.with_header("idempotency-key", "spilled")
    _ = simulate(() => same_call.post_call(Server.remakes.make_again(1001)))
    expect remake(same_call, 1001) succeeds
    expect rounds(admin) == "ann Latte"
  })
}

test "a remake is its customer's next turn, and takes nobody else's" with scenarios {
  play(() => {
    (admin, ann, bo) = (open_bar(), joined("ann"), joined("bo"))
    _ = ann.send(Server.orders.place(["Latte", "Mocha", "Tea"].map(drink => Line { drink })))
    order(bo, "Espresso", quantity: 2)
    make_one(admin)
    _ = remake(admin, 1001)
    expect rounds(admin) == "bo Espresso, ann Latte | bo Espresso, ann Mocha | ann Tea"
    for _ in 0..2 { make_one(admin) }
    expect rounds(admin) == "bo Espresso, ann Mocha | ann Tea"
  })
}

test "remakes go first, as they were asked for, once their customers' turns are forgotten"
    with scenarios {
  play(() => {
    (admin, ann, bo, cy) = (open_bar(), joined("ann"), joined("bo"), joined("cy"))
    order(ann, "Latte")
    order(bo, "Tea")
    for _ in 0..2 { make_one(admin) }
    (pause, expected) =
      each((1m, "cy Mocha, ann Latte, bo Tea"), (3m, "bo Tea, ann Latte, cy Mocha"))
    wait(pause)
    is_cy_first = each(true, false)
    if is_cy_first { order(cy, "Mocha") }
    for id in [2001, 1001] { _ = remake(admin, id) }
    if not is_cy_first { order(cy, "Mocha") }
    expect rounds(admin) == expected
  })
}

test "a drink is made again for someone who is at either limit" with scenarios {
  play(() => {
    (admin, ann) = (open_bar(), joined("ann"))
    order(ann, "Latte")
    make_one(admin)
    is_full = each(true, false)
    if is_full {
      order(ann, "Tea", quantity: 50)
    } else {
      for _ in 0..10 { order_and_cancel(ann, ann, 50) }
    }

    _ = remake(admin, 1001)
    expect rounds(admin) == "ann Latte" + " | ann Tea".repeat(if is_full { 50 } else { 0 })
    expect order(ann, "Tea") fails e and e.kind is :invalid
  })
}

test "someone who is disabled has no remake waiting, whichever came first" with scenarios {
  play(() => {
    (admin, (ann, ann_id)) = (open_bar(), invited("ann"))
    order(ann, "Latte", quantity: 2)
    for _ in 0..2 { make_one(admin) }
    _ = remake(admin, 1001)
    admin.send(Server.people.set_disabled(ann_id, true))
    expect remake(admin, 1002) fails e
      and e.message == "ann has been disabled, so that Latte can't be made again."
    expect rounds(admin) == ""
    admin.send(Server.people.set_disabled(ann_id, false))
    _ = remake(admin, 1002)
    expect rounds(admin) == "ann Latte"
  })
}
