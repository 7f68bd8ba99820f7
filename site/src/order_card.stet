// One of a customer's orders, from when it's placed until it's picked up.
import icons { Icon }
import locale
import ../../share/requests { new_request }
import ../../src/orders
import ../../src/tracking { Ahead, Stage, TrackedCup, TrackedOrder }
import ./canceling { ask_to_cancel }

pub fn is_ready(order: TrackedOrder) -> Bool {
  order.estimate is none and order.cups.any(cup => cup.stage is :ready)
}

// A tray joins as late as it can, and estimates are rounded up, so the first minute doesn't count.
fn is_expected_late(order: TrackedOrder) -> Bool {
  order.booked_for is some(at) and order.estimate is some(estimate) and estimate.at > at + 1m
}

pub view OrderCard(order: TrackedOrder) {
  live waiting = order.cups.filter(cup => cup.stage is :waiting).map(cup => cup.id)
  live wanted = order.cups.count(cup => cup.stage is :waiting | :making | :ready)
  live made = order.cups.count(cup => cup.stage is :ready)

  <article
    class="card stack order"
    class.complete={is_ready(order)}
    aria-label="Order {order.number}"
  >
    <header>
      <div>
        <small>
          "Order #{order.number}"
          if @wanted > 1 { " · {@made} of {@wanted} ready" }
        </small>
        <h2 aria-live="polite">{headline(order)}</h2>
        if order.ahead is some(ahead) and ahead.own > 0 {
          <small>"That includes {ahead.own} of your own."</small>
        }
        if order.booked_for is some(at) {
          <p class="booked">
            <span class="badge">"Booked for {locale.moment_time(at)}"</span>
            if is_expected_late(order) { <span class="badge danger">"Expected late"</span> }
          </p>
        }
      </div>
      if order.estimate is some(estimate) {
        <div class="estimate">
          <strong>"{estimate.minutes} min"</strong>
          <small>"around {locale.moment_time(estimate.at)}"</small>
        </div>
      } else {
        <button on.click={await Server.orders.pick_up(order.number, new_request())}>
          if is_ready(order) { "Picked up" } else { "Dismiss" }
        </button>
      }
    </header>
    <div class="row">
      <ul tabindex="-1">
        for cup in order.cups if cup.stage is not :canceled { <CupChip cup={cup}/> }
      </ul>
      if @waiting.size > 1 {
        <button
          class="ghost small end"
          on.click={await ask_to_cancel("Cancel {@waiting.size} drinks?", @waiting)}
        >
          if @waiting.size == @wanted { "Cancel the order" } else { "Cancel the rest" }
        </button>
      }
    </div>
  </article>
}

fn headline(order: TrackedOrder) -> Text {
  if is_ready(order) { return "Ready at the counter" }
  if order.estimate is none { return "Sorry, the bar had to cancel this" }
  ahead = order.ahead else return "Being made now"
  if ahead.total == 0 { return "You're next" }
  whose = if order.cups.size > 1 { "your last one" } else { "yours" }
  "{ahead.total.with_noun("drink", "drinks")} ahead of {whose}"
}

view CupChip(cup: TrackedCup) {
  <li class="cup {cup.stage.name}">
    <Icon name={if cup.stage is :ready { icons.check } else { icons.coffee }}/>
    <div>
      <p>{cup.drink}</p>
      if not cup.note.is_empty() { <small><q>{cup.note}</q></small> }
      <small>{label(cup.stage, cup.is_remake)}</small>
    </div>
    if cup.stage is :waiting {
      <button
        class="ghost icon small"
        aria-label="Cancel {cup.drink}"
        on.click={await ask_to_cancel("Cancel this {cup.drink}?", [cup.id])}
      >
        <Icon name={icons.x}/>
      </button>
    }
  </li>
}

table label(stage: Stage, is_remake: Bool) -> Str {
  :waiting or :making | true => "Being made again"
  :waiting            | _    => "Waiting"
  :making             | _    => "Being made"
  :ready              | _    => "Ready"
  :canceled           | _    => "Canceled"
  :canceled_by_staff  | _    => "Canceled by the bar"
}
