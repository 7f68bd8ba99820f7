// The drinks that a customer has picked and not yet ordered.
import calls { CallError }
import icons { Icon }
import json { Json }
import storage
import ../../share/limits { max_drinks, max_note_length }
import ../../share/requests { RequestId, already_sent, new_request }
import ../../src/bookings
import ../../src/menu { MenuItem }
import ../../src/orders
import ../../src/state { Note }
import ../../src/trays { Line }
import ./time_dialog { TimeDialog }

data Pick { key id: Int, drink: Text, note: Text, quantity: Int = 1 }

Pick is Json

fn Pick.without_note(self) -> Line { Line { drink: @drink, quantity: @quantity } }

// Gives none if the note is too long. It's kept as it was entered, for its writer to shorten.
fn Pick.line(self) -> Line? {
  claim if result is some(line) { line.note == @note } else { @note.char_count() > 80 }

  Line { ..@without_note(), note: try Note.of(@note) }
}

// Notes are private, so they're only kept for this account, until the tab is closed.
live kept = storage.slot("tray", List<Pick>(), area: :session)
live picks = @kept.value

// Every change to the tray makes it a new request.
live request = storage.slot<RequestId?>("tray request", none, area: :session)

// Keep `has_long_note` outside the Tray view. When it was inside and fed `disabled`, a fault in
// Stet 56 made `stet build` report a broken claim on `account.join`, which has nothing to do with
// the page. That claim has since changed, and no longer sets it off, but the fault is still there.
live lines = @picks.filter_map(pick => pick.line())
live has_long_note = @lines.size < @picks.size

pub live total = @picks.sum(pick => pick.quantity)
pub live is_full = @total >= max_drinks

pub fn count_of(drink: Str) -> Int {
  @picks.filter(pick => pick.drink == drink).sum(pick => pick.quantity)
}

// A drink gets a row for each note, so one latte can be oat and the rest plain.
pub fn add(drink: Str, note: Str = "") {
  if @is_full { return }
  var rows = copy @picks
  if rows.find_where(pick => pick.drink == drink and pick.note == note) is some(at) {
    rows[at].quantity += 1
  } else {
    rows.push(Pick { id: (rows.last()?.id else 0) + 1, drink, note })
  }

  keep(rows)
}

// A row goes once it has no drinks left.
fn update(id: Int, change: fn(edit Pick)) {
  var rows = copy @picks
  for edit pick in rows {
    if pick.id == id { change(edit pick) }
  }

  keep(rows.filter(pick => pick.quantity > 0))
}

fn keep(rows: List<Pick>) {
  @kept.set(rows)
  @request.set(new_request())
}

pub view Tray(menu: List<MenuItem>, on.order) {
  // This is the time to suggest, while the customer is being asked for one.
  var booking_for: Moment? = none

  // If an earlier try has already saved this tray, the error says so.
  fn send(call: fn() fails CallError) {
    if @has_long_note { return }

    await call() catch e {
      if e.code == already_sent { finish() }
      fail e
    }

    finish()
    await on.order()
  }

  fn finish() {
    keep([])
    @booking_for = none
  }

  <form
    id="tray"
    class="card tray"
    tabindex="-1"
    on.submit={await send(() => { _ = await Server.orders.place(@lines, @request.value) })}
  >
    <h2>"Your tray"</h2>
    if @picks.is_empty() {
      <p class="muted">"Pick one drink, or a whole meeting's worth."</p>
    } else {
      <ul>
        for pick in @picks {
          <PickRow
            pick={pick}
            is_on_sale={menu.any(item => item.name == pick.drink and not item.is_sold_out)}
          />
        }
      </ul>
      if @is_full { <p class="warning">"A tray holds {max_drinks} drinks."</p> }
      // Notes are left out, so that typing one doesn't ask for a new quote at each key.
      <Quote lines={@picks.map(pick => pick.without_note())}/>
      <button class="primary" disabled={@has_long_note}>
        "Order {@total.with_noun("drink", "drinks")}"
      </button>
      <button
        class="later"
        type="button"
        disabled={@has_long_note}
        on.click={@booking_for = (Clock.now() + 1h).round_up(30m)}
      >
        <Icon name={icons.calendar_clock}/>
        "Book for later"
      </button>
    }
  </form>
  if @booking_for is some(suggested) {
    <TimeDialog
      title="Book {@total.with_noun("drink", "drinks")}"
      accept="Book"
      suggested={suggested}
      on.choose={await send(() => {
        _ = await Server.bookings.book(@lines, value, @request.value)
      })}
      on.close={@booking_for = none}
    />
  }
}

view PickRow(pick: Pick, is_on_sale: Bool) {
  live excess = pick.note.char_count() - max_note_length

  <li>
    <strong>
      {pick.drink}
      if not is_on_sale { <span class="badge danger">"Unavailable"</span> }
    </strong>
    <button
      type="button"
      class="icon small"
      aria-label="One less {pick.drink}"
      on.click={update(pick.id, it => { it.quantity -= 1 })}
    >
      <Icon name={icons.minus}/>
    </button>
    <output>{pick.quantity}</output>
    <button
      type="button"
      class="icon small"
      aria-label="One more {pick.drink}"
      disabled={@is_full}
      on.click={update(pick.id, it => { it.quantity += 1 })}
    >
      <Icon name={icons.plus}/>
    </button>
    <input
      aria-label="Note for {pick.drink}"
      placeholder="Oat milk, extra hot…"
      aria-invalid={@excess > 0}
      aria-describedby="excess-{pick.id}"
      data-never-store=""
      value={pick.note}
      on.input={update(pick.id, it => { it.note = copy value })}
    />
    <div id="excess-{pick.id}" class="excess" aria-live="polite">
      if @excess > 0 {
        <small class="field-error">
          "This note is {@excess.with_noun("character", "characters")} too long."
        </small>
      }
    </div>
  </li>
}

view Quote(lines: List<Line>) {
  live minutes = Server.orders.quote(lines)
  live allowance = Server.orders.allowance(lines)

  <p class="quote muted">
    if @minutes is some(some(minutes)) {
      <Icon name={icons.clock}/>
      <span>"Ready in about {minutes} min"</span>
      if @allowance is some(some(extra)) and extra > 0 {
        <span class="rush">"or {minutes + extra} min if it stays this busy"</span>
      }
    }
  </p>
}
