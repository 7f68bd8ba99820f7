// Draws the waiting drinks in their rounds.
import avatar { Avatar }
import icons { Icon }
import ../../src/queue { Ticket }
import ./canceling { ask_to_cancel }

// Consecutive rounds that are drawn as one row.
data Stretch { key first: Int, last: Int, tickets: List<Ticket> }

// Once only one customer is left, their rounds share a row.
fn stretches(rounds: [List<Ticket>]) -> List<Stretch> {
  shared = rounds.count(round => round.size > 1)
  var found = List.filled_by(shared, i => Stretch { first: i + 1, last: i + 1, tickets: rounds[i] })
  if shared < rounds.size {
    tickets = rounds[shared..].flat_map(round => round)
    found.push(Stretch { first: shared + 1, last: rounds.size, tickets })
  }

  found
}

fn Stretch.label(self) -> Text {
  if @first == @last { "Round {@first}" } else { "Rounds {@first}–{@last}" }
}

pub view Rounds(rounds: List<List<Ticket>>, can_cancel: Bool = false) {
  if rounds.is_empty() {
    <div class="empty"><Icon name={icons.coffee}/><p>"Nothing is waiting."</p></div>
  }
  for stretch in stretches(rounds) {
    <TicketRow label={stretch.label()} tickets={stretch.tickets} can_cancel={can_cancel}/>
  }
}

pub view TicketRow(label: Str, tickets: List<Ticket>, can_cancel: Bool = false) {
  <div class="round">
    <h3>{label}</h3>
    <ol aria-label={label} tabindex="-1">
      for ticket in tickets { <TicketChip ticket={ticket} can_cancel={can_cancel}/> }
    </ol>
  </div>
}

view TicketChip(ticket: Ticket, can_cancel: Bool) {
  live title = "{ticket.customer}'s {ticket.drink}"

  <li class="ticket" class.mine={ticket.is_mine}>
    <Avatar name={ticket.customer}/>
    <div>
      <p>{ticket.drink}</p>
      <small>
        if ticket.is_mine { "You" } else { {ticket.customer} }
        if ticket.barista is some(barista) { " · by {barista}" }
      </small>
    </div>
    if can_cancel {
      <button
        class="ghost icon small"
        aria-label="Cancel {@title}"
        on.click={await ask_to_cancel("Cancel {@title}?", [ticket.id])}
      >
        <Icon name={icons.x}/>
      </button>
    }
  </li>
}
