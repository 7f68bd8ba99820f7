import tasks
import server/scenarios { TestClient, kill, start, wait }
import ./account { joined }
import ./main { play }
import ./menu { open_bar }
import ./orders { order, rounds }
import ./people { invited }

pub fn barista(name: Str) -> TestClient { invited(name, :staff).0 }

pub fn make_one(client: TestClient) {
  client.send(Server.bar.finish(client.send(Server.bar.take_next())))
}

test "four baristas reach for three drinks at once, and none is taken twice" with scenarios {
  play(() => {
    _ = open_bar()
    order(joined("ann"), "Latte", quantity: 3)
    baristas = ["sam", "tia", "uma", "vic"].map(name => barista(name))
    simulate(only: [], () => {
      replies = tasks.map_index(baristas.size, i => baristas[i].post_call(Server.bar.take_next()))
      taken = replies.filter(reply => reply.status() == 200).map(reply => copy reply.body)
      expect taken.sorted() == ["1001", "1002", "1003"]
      expect replies.count(reply => reply.contains("nothing waiting")) == 1
    })
  })
}

test "a drink that's canceled as it's taken is one or the other, and never both" with scenarios {
  play(() => {
    (admin, ann) = (open_bar(), joined("ann"))
    order(ann, "Latte")
    simulate(only: [], () => {
      replies = tasks.map_index(2, i => match i {
        0 => admin.post_call(Server.bar.take_next())
        else => ann.post_call(Server.orders.cancel([1001]))
      })

      expect replies.count(reply => reply.status() == 200) == 1
    })
  })
}

test "nobody can cancel a drink that's been started, but the rest can go" with scenarios {
  play(() => {
    (admin, ann) = (open_bar(), joined("ann"))
    order(ann, "Latte", quantity: 3)
    make_one(admin)
    _ = admin.send(Server.bar.take_next())
    for client in [copy ann, admin] {
      for started in [1001, 1002] {
        expect client.send(Server.orders.cancel([1003, started])) fails e
          and e.message == "That Latte has already been started, so nothing was canceled."
      }
    }

    expect rounds(ann) == "ann Latte"
    for _ in 0..2 { ann.send(Server.orders.cancel([1003, 1003])) }
    expect rounds(ann) == ""
  })
}

test "a customer can't work the bar, or cancel someone else's drink" with scenarios {
  play(() => {
    (admin, ann, bo) = (open_bar(), joined("ann"), joined("bo"))
    order(ann, "Latte", quantity: 2)
    taken = admin.send(Server.bar.take_next())
    expect ann.send(Server.bar.take_next()) fails e and e.kind is :forbidden
    expect ann.send(Server.bar.finish(taken)) fails e and e.kind is :forbidden
    order(bo, "Tea")
    expect bo.send(Server.orders.cancel([2001, 1002])) fails e
      and e.message == "That isn't your drink."
    expect rounds(bo) == "bo Tea, ann Latte"
    expect bo.send(Server.orders.cancel([9])) fails e and e.kind is :not_found
  })
}

test "a barista makes one drink at a time, and each is finished once" with scenarios {
  play(() => {
    (admin, sam) = (open_bar(), barista("sam"))
    order(admin, "Tea", quantity: 2)
    taken = sam.send(Server.bar.take_next())
    expect sam.send(Server.bar.take_next()) fails e and e.message.starts_with("Finish the Tea")
    expect sam.send(Server.bar.finish(1002)) fails e and e.message == "Nobody is making that Tea."
    admin.send(Server.bar.finish(taken))
    expect sam.send(Server.bar.finish(taken)) fails e and e.message.contains("already been marked")
    expect sam.send(Server.bar.take_next()) == 1002
  })
}

test "a turn is remembered through a cancellation and a restart" with scenarios {
  play(() => {
    (admin, ann, bo) = (open_bar(), joined("ann"), joined("bo"))
    order(ann, "Latte", quantity: 2)
    make_one(admin)
    ann.send(Server.orders.cancel([1002]))
    kill()
    start([])
    order(ann, "Latte")
    order(bo, "Tea")
    expect rounds(admin) == "bo Tea, ann Latte"
  })
}

test "turns are forgotten once the bar has had nothing to make for two minutes" with scenarios {
  play(() => {
    (admin, ann, bo) = (open_bar(), joined("ann"), joined("bo"))
    (is_finished, pause, expected) = each(
      (true, 115s, "bo Tea, ann Latte"),
      (true, 121s, "ann Latte, bo Tea"),
      (false, 121s, "bo Tea, ann Latte"),
    )
    order(ann, "Latte")
    taken = admin.send(Server.bar.take_next())
    wait(3m)
    if is_finished { admin.send(Server.bar.finish(taken)) }
    wait(pause)
    order(ann, "Latte")
    order(bo, "Tea")
    expect rounds(admin) == expected
  })
}
