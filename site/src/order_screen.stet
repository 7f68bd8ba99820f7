// The customer's screen.
import icons { Icon }
import ../../src/menu { MenuItem }
import ./layout { Shell }
import ./tray { Tray }
import ../../src/account
import ../../src/orders

view OrderScreen() at "/" in Shell {
  live drinks = await Server.menu.list()
  live is_staff = await Server.account.is_staff()

  <hgroup>
    <h1>"What'll it be?"</h1>
    <p>"Everyone gets one drink in each round, however they split their order."</p>
  </hgroup>
  if @drinks.is_empty() {
    <div class="empty">
      <Icon name={icons.coffee}/>
      <p>"There's nothing on the menu yet."</p>
      if @is_staff { <a class="button primary" href="/menu">"Set up the menu"</a> }
    </div>
  } else {
    <div class="columns">
      <div class="wide">
        <div class="tiles">
          for drink in @drinks { <DrinkTile drink={drink}/> }
        </div>
      </div>
      <div><Tray menu={@drinks} on.order={}/></div>
    </div>
  }
}

view DrinkTile(drink: MenuItem) {
  live count = tray.count_of(drink.name)

  <button
    class="plain tile"
    class.picked={@count > 0}
    aria-label="Add {drink.name}"
    disabled={drink.is_sold_out or tray.is_full or not Server.orders.place.pending.is_empty()}
    on.click={tray.add(drink.name)}
  >
    <span class="saucer">
      if @count > 0 { {@count} } else { <Icon name={icons.coffee}/> }
    </span>
    <strong>{drink.name}</strong>
    <small>
      if drink.is_sold_out { "Sold out" } else { "{drink.minutes} min" }
    </small>
  </button>
}
