// Orders generated trays of mixed drinks, and checks that no drink is given what's another's.
import server/scenarios { TestClient }
import ./bar
import ./helpers { barista, make_one, member, open_bar, order }
import ./history { PastCup }
import ./main { play }
import ./orders
import ./queue
import ./tracking

type Customer = ann | bo

table Choice | title: Str  | minutes: Int {
  espresso   | "Espresso"  | 1
  latte      | "Latte"     | 3
  pour_over  | "Pour-over" | 5
}

type Few = Int where 1 <= it <= 2
data Pick { choice: Choice, quantity: Few, has_note: Bool }
type Picks = List<Pick> where 1 <= it.size <= 3
type Trays = List<(Customer, Picks)> where 1 <= it.size <= 4

// One drink, as its customer asked for it.
data Wanted { id: Int, order_number: Int, customer: Customer, choice: Choice, note: Text }

// No two lines have the same note.
fn note_for(order_number: Int, line: Int, pick: Pick) -> Text {
  if pick.has_note { "Note {order_number}.{line}" } else { "" }
}

fn lines_of(order_number: Int, picks: [Pick]) -> List<Line> {
  List.filled_by(picks.size, i => Line {
    drink: picks[i].choice.title,
    quantity: picks[i].quantity,
    note: note_for(order_number, i, picks[i]),
  })
}

fn place(client: TestClient, customer: Customer, order_number: Int, picks: [Pick]) -> List<Wanted> {
  expect client.send(Server.orders.place(lines_of(order_number, picks))) == order_number
  var wanted = List<Wanted>()
  for i, pick in picks {
    for _ in 0..pick.quantity {
      (id, note) = (order_number * 1000 + wanted.size + 1, note_for(order_number, i, pick))
      wanted.push(Wanted { id, order_number, customer, choice: pick.choice, note })
    }
  }

  wanted
}

test "each drink has its own note while it waits, at the bar, and in a past order" (
  trays: Trays,
  canceled_at: u8,
) with scenarios {
  set_time_limit(5m)
  play(() => {
    (admin, clients) = (open_bar(), Customer.all.map(it => member(it.name)))
    var wanted = List<Wanted>()
    for i, (customer, picks) in trays {
      wanted += place(clients[Int(customer)], customer, i + 1, picks)
    }

    canceled = wanted[Int(canceled_at) % wanted.size].id
    admin.send(Server.orders.cancel([canceled]))
    for customer in Customer.all {
      current = clients[Int(customer)].send(Server.tracking.current())
      expect current.flat_map(order => order.cups.map(cup => (order.number, cup.drink, cup.note)))
        == wanted
          .filter(it => it.customer == customer)
          .map(it => (it.order_number, Text(it.choice.title), it.note))
    }

    for _ in 1..wanted.size {
      id = admin.send(Server.bar.take_next())
      cup = wanted.first_where(it => it.id == id) else panic("nobody ordered it")
      job = admin.send(Server.bar.station()).job else panic("it was just taken")
      expect job.drink == cup.choice.title and job.minutes == cup.choice.minutes
      expect job.note == cup.note and job.customer == cup.customer.name
      expect admin.send(Server.queue.board()).making[0].drink == cup.choice.title
      admin.send(Server.bar.finish(id))
    }

    for customer in Customer.all {
      past = clients[Int(customer)].send(Server.history.list()).reversed()
      expected = wanted.filter(it => it.customer == customer).map(it => {
        (
          it.order_number,
          PastCup { drink: it.choice.title, note: it.note, is_made: it.id != canceled },
        )
      })

      expect past.flat_map(order => order.cups.map(cup => (order.number, cup))) == expected
    }
  })
}

// When an order is done, if nobody has had a turn and the baristas all start now.
fn minutes_until_done(order_number: Int, wanted: [Wanted], baristas: Int) -> Int {
  var hands = Map<Customer, List<Wanted>>()
  for cup in wanted { hands.get_or_insert(cup.customer, []).push(cup) }

  var busy_for = List.filled(max(baristas, 1), 0), minutes = 0
  for round in 0..wanted.size {
    for _, hand in hands {
      cup = hand.get(round) else continue
      busy_for.sort()
      busy_for[0] += cup.choice.minutes
      if cup.order_number == order_number { minutes = max(minutes, busy_for[0]) }
    }
  }

  minutes
}

type Crew = Int where 0 <= it <= 2

test "quotes and estimates count each drink's own minutes" (trays: Trays, baristas: Crew)
    with scenarios {
  set_time_limit(5m)
  play(() => {
    (admin, clients) = (open_bar(), Customer.all.map(it => member(it.name)))
    for name in ["sam", "tia"][..baristas] {
      order(admin, "Tea")
      make_one(barista(name))
    }

    var wanted = List<Wanted>()
    for i, (customer, picks) in trays {
      (client, number) = (clients[Int(customer)], baristas + i + 1)
      quote = client.send(Server.orders.quote(lines_of(number, picks)))
      wanted += place(client, customer, number, picks)
      expect quote == minutes_until_done(number, wanted, baristas)
      for order in client.send(Server.tracking.current()) {
        minutes = minutes_until_done(order.number, wanted, baristas)
        listed =
          client.send(Server.queue.board()).orders.first_where(it => it.number == order.number)
        expect order.estimate?.minutes == minutes and listed?.minutes_left == minutes
      }
    }
  })
}
