// A customer's past orders, any of which can go back on the tray.
import locale
import router
import extra/data_table
import ../../src/history { PastOrder }
import ./layout { Shell }
import ./tray

view HistoryScreen() at "/history" in Shell {
  live past = await Server.history.list()
  live columns = [
    data_table.column("drinks", "Drinks", cell_class: "wrap", has_data: false),
    data_table.column("placed_at", "Ordered"),
    data_table.column("outcome", "Outcome", has_data: false),
    data_table.column("minutes_waited", "Minutes waited"),
    data_table.actions_column("Actions", width: 130),
  ]
  live table = data_table.table(@past, order => "{order.number}", @columns)

  <title>"Your past orders"</title>
  <h1>"Your past orders"</h1>
  <data_table.Table table={@table} label="Past orders" empty="Finished orders will be listed here.">
    view cell(order, field) {
      match field {
        "drinks" => <strong>{summary(order)}</strong>
        "placed_at" => "{locale.date_time(order.placed_at)}"
        "outcome" => <Outcome order={order}/>
        "minutes_waited" => if order.minutes_waited is some(minutes) { "{minutes}" }
        else => <button class="small" on.click={order_again(order)}>"Order again"</button>
      }
    }
  </data_table.Table>
  if @table.page_count > 1 { <data_table.Footer table={@table}/> }
}

view Outcome(order: PastOrder) {
  live made = order.cups.count(cup => cup.is_made)

  if @made == order.cups.size {
    <span class="badge success">"Made"</span>
  } else if @made == 0 {
    <span class="badge">"Canceled"</span>
  } else {
    <span class="badge warning">"{@made} of {order.cups.size} made"</span>
  }
}

// As in "2 × Latte, Tea".
fn summary(order: PastOrder) -> Text {
  var counts = Map<Text, Int>()
  for cup in order.cups { counts.get_or_insert(cup.drink, 0) += 1 }
  counts.map((drink, count) => if count > 1 { "{count} × {drink}" } else { drink }).join(", ")
}

fn order_again(order: PastOrder) {
  for cup in order.cups { tray.add(cup.drink, note: cup.note) }
  router.push("/")
}
