import test_tabs { css }
import server/scenarios { wait }
import ./bar
import ./helpers { barista, make_one, member, open_bar, order }
import ./main { play }
import ./orders

test "the queue shows each drink in its round, and each order's wait" with scenarios, test_tabs {
  play(() => {
    (_, sam) = (open_bar(), barista("sam"))
    (ann, bo, cy) = (member("ann"), member("bo"), member("cy"))
    order(cy, "Espresso")
    order(ann, "Latte", quantity: 5)
    order(bo, "Tea")
    order(cy, "Mocha")
    sam.send(Server.orders.cancel([2005, 4001]))
    make_one(sam)
    _ = sam.send(Server.bar.take_next())

    tab = bo.open_tab("/queue")
    expect tab.texts(css(".round h3, .ticket p, .ticket small")) == [
      "Being made", "Latte", "ann · by sam",
      "Round 1", "Tea", "You", "Latte", "ann",
      "Rounds 2–3", "Latte", "ann", "Latte", "ann",
    ]
    expect tab.texts(css(".list strong, .list small, .list .badge")) == [
      "cy", "#1 · 1 of 1 made", "Ready",
      "bo", "#3 · 0 of 1 made", "5 min",
      "ann", "#2 · 0 of 4 made", "14 min",
    ]
    expect tab.texts(css(".stats dd")) == ["4", "14 min", "1", "1"]

    wait(70s)
    expect tab.texts(css(".stats dd")) == ["4", "13 min", "1", "1"]

    // Sam has wandered off, so the estimate is for one barista who starts on the other four now.
    tab.close()
    wait(1h)
    expect bo.open_tab("/queue").texts(css(".stats dd")) == ["4", "11 min", "0", "0"]
  })
}

test "an empty queue says so" with scenarios, test_tabs {
  play(() => {
    tab = member("ann").open_tab("/queue")
    expect tab.is_visible("Nothing is waiting.") and tab.is_visible("There are no orders just now.")
    expect tab.texts(css(".stats dd")) == ["0", "0 min", "0", "0"]
  })
}
