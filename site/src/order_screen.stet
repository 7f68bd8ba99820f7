// The customer's screen.
import icons { Icon }
import tab
import ../../src/bookings
import ../../src/menu { MenuItem }
import ../../src/queue
import ../../src/tracking
import ./booking_list { OwnBookings }
import ./layout { Shell }
import ./order_card { OrderCard }
import ./tray { Tray }
import ../../src/account
import ../../src/orders

view OrderScreen() at "/" in Shell {
  live drinks = await Server.menu.list()
  live is_staff = await Server.account.is_staff()
  live current = await Server.tracking.current()
  live booked = await Server.bookings.mine()
  live is_expecting = not @current.is_empty() or @booked.any(booking => booking.stage is :coming)
  live has_barista = await Server.queue.has_barista()

  // A hidden tab stops following changes, but its title should still say when an order is ready.
  task refresh_while_hidden {
    run while not tab.visible and @is_expecting

    loop {
      await sleep(15s)
      Server.refresh()
    }
  }

  if @current.any(order_card.is_ready) {
    <title>"Your order is ready"</title>
  } else if @current.filter_map(order => order.estimate?.minutes).min() is some(minutes) {
    <title>"{minutes} min to go"</title>
  }
  <div id="your-orders" class="stack" tabindex="-1">
    for order in @current { <OrderCard order={order}/> }
    if not @has_barista and @current.any(order => order.estimate is not none) {
      <p class="alert">"Nobody is making drinks just now, so it may take longer than this."</p>
    }
    <OwnBookings bookings={@booked}/>
  </div>
  <hgroup>
    <h1>"What'll it be?"</h1>
    <p>"Everyone gets one drink in each round, however they split their order."</p>
  </hgroup>
  if @drinks.is_empty() {
    <div class="empty">
      <Icon name={icons.coffee}/>
      <p>"There's nothing on the menu yet."</p>
      if @is_staff { <a class="button primary" href="/menu">"Set up the menu"</a> }
    </div>
  } else {
    <div class="columns">
      <div class="wide">
        <div class="tiles">
          for drink in @drinks { <DrinkTile drink={drink}/> }
        </div>
        if tray.total > 0 {
          <button class="narrow-only to-tray" on.click={Window.focus("tray")}>
            "Your tray ({tray.total})"
            <Icon name={icons.arrow_down}/>
          </button>
        }
      </div>
      <div><Tray menu={@drinks} on.order={Window.focus("your-orders")}/></div>
    </div>
  }
}

view DrinkTile(drink: MenuItem) {
  live count = tray.count_of(drink.name)
  live is_sending =
    not (Server.orders.place.pending.is_empty() and Server.bookings.book.pending.is_empty())

  <button
    class="plain tile"
    class.picked={@count > 0}
    aria-label="Add {drink.name}"
    disabled={drink.is_sold_out or tray.is_full or @is_sending}
    on.click={tray.add(drink.name)}
  >
    <strong>{drink.name}</strong>
    <small>
      if drink.is_sold_out { "Sold out" } else { "{drink.minutes} min" }
    </small>
    if @count > 0 { <span class="saucer">{@count}</span> }
  </button>
}
