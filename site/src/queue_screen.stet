// The whole queue, for a customer or for a screen on the wall.
import ../../src/queue { Board, ListedOrder }
import ./layout { Shell }
import ./rounds { Rounds, TicketRow }

view QueueScreen() at "/queue" in Shell {
  live board = await Server.queue.board()

  <title>"The queue"</title>
  <hgroup>
    <h1>"The queue"</h1>
    <p>"Each round has one drink for each customer. Whoever hasn't had a turn goes first."</p>
  </hgroup>
  <Figures board={@board}/>
  <div class="columns">
    <section class="wide">
      <h2>"Drinks"</h2>
      if not @board.making.is_empty() { <TicketRow label="Being made" tickets={@board.making}/> }
      <Rounds rounds={@board.rounds}/>
    </section>
    <section>
      <h2>"Orders"</h2>
      if @board.orders.is_empty() { <p class="empty">"There are no orders just now."</p> }
      <ul class="list">
        for order in @board.orders { <OrderRow order={order}/> }
      </ul>
    </section>
  </div>
}

pub view Figures(board: Board) {
  <dl class="stats">
    <div><dt>"Drinks waiting"</dt><dd>{board.rounds.sum(round => round.size)}</dd></div>
    <div><dt>"All done in"</dt><dd>"{board.minutes_to_clear} min"</dd></div>
    <div><dt>"Baristas at the bar"</dt><dd>{board.baristas}</dd></div>
    <div><dt>"Made in the last hour"</dt><dd>{board.made_in_last_hour}</dd></div>
  </dl>
}

view OrderRow(order: ListedOrder) {
  <li>
    <div>
      <strong>{order.customer}</strong>
      <small>"#{order.number} · {order.made} of {order.wanted} made"</small>
    </div>
    if order.minutes_left is some(minutes) {
      <span class="badge">"{minutes} min"</span>
    } else {
      <span class="badge success">"Ready"</span>
    }
  </li>
}
