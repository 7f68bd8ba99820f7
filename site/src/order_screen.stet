// The customer's screen.
import ../../src/menu
import ./layout { Shell }

view OrderScreen() at "/" in Shell {
  live drinks = await Server.menu.list()

  <h1>"What'll it be?"</h1>
  if @drinks.is_empty() { <p class="empty">"There's nothing on the menu yet."</p> }
  <ul class="list">
    for drink in @drinks { <li>"{drink.name}, {drink.minutes} min"</li> }
  </ul>
}
