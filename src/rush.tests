import test_tabs { css }
import server/scenarios
import ./helpers {
  barista, make_five_lattes, member, open_bar, order, order_and_cancel, wait_until,
}
import ./main { play }
import ./orders
import ./trays { Line }

fn rush_of(finished: [(Str, Minutes)], baristas: Size) -> Rush {
  Rush {
    finished: finished.map(((customer_id, minutes)) => {
      Cup { order_number: 1, customer_id, drink: "Tea", minutes }
    }),
    baristas,
  }
}

test "the allowance is for the drinks after the first, and is rounded up" {
  rush = rush_of([("bo", 10)], 1)
  expect rush.allowance("ann", [30]) == 0
  expect rush.allowance("ann", [1, 5, 4]) == 3 and rush.allowance("ann", [5, 1, 4]) == 2
}

test "only others' drinks make the bar busy, shared among its baristas, and never over 1" {
  finished: [(Str, Minutes)] = [("bo", 30), ("ann", 30), ("cy", 15)]
  expect List.filled_by(4, baristas => rush_of(finished, baristas).allowance("ann", [1, 20]))
    == [20, 20, 15, 10]
  expect rush_of([("ann", 30)], 1).allowance("ann", [1, 20]) == 0
}

test "a tray's quote says how long it may take if the bar stays this busy"
    with scenarios, test_tabs {
  play(() => {
    (_, sam, ann, bo) = (open_bar(), barista("sam"), member("ann"), member("bo"))
    make_five_lattes(sam, bo)
    wait_until(9, 20)
    (customer, lattes, expected) = each(
      (copy ann, 12, "Ready in about 36 min, or 53 min if it stays this busy"),
      (ann, 1, "Ready in about 3 min"),
      (bo, 12, "Ready in about 36 min"),
    )
    tab = customer.open_tab("/")
    for _ in 0..lattes { tab.click("Add Latte") }
    expect tab.texts(css(".quote span")).join(", ") == expected
  })
}

test "a drink counts for 30 minutes after it's finished, and not if it's canceled" with scenarios {
  play(() => {
    (_, sam, ann, bo) = (open_bar(), barista("sam"), member("ann"), member("bo"))
    make_five_lattes(sam, bo)
    order_and_cancel(bo, bo, 10)
    order(bo, "Mocha")
    for (minute, expected) in [(32, 17), (34, 14), (44, 4), (46, 0)] {
      wait_until(9, minute)
      expect ann.send(Server.orders.allowance([Line { drink: "Latte", quantity: 12 }])) == expected
    }
  })
}
