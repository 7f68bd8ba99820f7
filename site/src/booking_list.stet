// Bookings that haven't joined the queue.
import calls { Seen }
import locale
import extra/data_table
import widgets/dialog
import ../../share/requests { new_request }
import ../../src/bookings { BookedLine, ListedBooking }
import ./time_dialog { TimeDialog }

pub view OwnBookings(bookings: List<ListedBooking>) {
  // These are copies, so that someone whose booking joins meanwhile is told so when they press.
  var moving: ListedBooking? = none
  var canceling: ListedBooking? = none

  if not bookings.is_empty() {
    <section class="card" aria-label="Your bookings">
      <h2>"Your bookings"</h2>
      <ul class="list" tabindex="-1">
        for booking in bookings {
          <OwnBooking
            booking={booking}
            on.move={@moving = booking}
            on.cancel={@canceling = booking}
          />
        }
      </ul>
    </section>
  }
  if @moving is some(booking) {
    <TimeDialog
      title="Move your booking"
      accept="Move it"
      suggested={booking.at}
      on.choose={await Server.bookings.move(booking.id, value, new_request())}
      on.close={@moving = none}
    />
  }
  if @canceling is some(booking) {
    <CancelDialog
      title="Cancel your booking for {day_and_time(booking.at)}?"
      booking={booking}
      on.close={@canceling = none}
    />
  }
}

view OwnBooking(booking: ListedBooking, on.move, on.cancel) {
  live when = day_and_time(booking.at)

  <li class="booking">
    <div><strong>{@when}</strong><Drinks lines={booking.lines}/></div>
    match booking.stage {
      :coming => {
        <button class="small" aria-label="Move the booking for {@when}" on.click={on.move()}>
          "Move"
        </button>
        <button
          class="ghost small"
          aria-label="Cancel the booking for {@when}"
          on.click={on.cancel()}
        >
          "Cancel"
        </button>
      }
      :canceled => <span class="badge danger">"Canceled by the bar"</span>
      :missed => <span class="badge danger">"Missed while the app was down"</span>
    }
  </li>
}

// Everyone's, for the staff.
pub view ComingBookings(bookings: List<ListedBooking>) {
  var canceling: ListedBooking? = none

  if not bookings.is_empty() {
    <section>
      <h2>"Bookings"</h2>
      <BookingTable bookings={bookings} on.cancel={@canceling = value}/>
    </section>
  }
  if @canceling is some(booking) {
    <CancelDialog title="Cancel {whose(booking)}?" booking={booking} on.close={@canceling = none}/>
  }
}

view BookingTable(bookings: List<ListedBooking>, on.cancel: ListedBooking) {
  live columns = [
    data_table.column("at", "Ready by"),
    data_table.column("customer", "Customer", cell_class: "wrap"),
    data_table.column("drinks", "Drinks", cell_class: "wrap", has_data: false),
    data_table.column("minutes", "Total minutes"),
    data_table.actions_column("Actions", width: 104),
  ]
  live table = data_table.table(bookings, booking => booking.id, @columns)

  <data_table.Table table={@table} label="Bookings">
    view cell(booking, field) {
      match field {
        "at" => <strong>{day_and_time(booking.at)}</strong>
        "customer" => "{booking.customer}"
        "drinks" => <div><Drinks lines={booking.lines}/></div>
        "minutes" => "{booking.minutes}"
        else => {
          <button
            class="ghost small"
            aria-label="Cancel {whose(booking)}"
            on.click={on.cancel(booking)}
          >
            "Cancel"
          </button>
        }
      }
    }
  </data_table.Table>
  if @table.page_count > 1 { <data_table.Footer table={@table}/> }
}

view Drinks(lines: List<BookedLine>) {
  for i, line in lines key i {
    <p class="booked-line">
      if line.quantity > 1 { "{line.quantity} × " }
      {line.drink}
      if not line.note.is_empty() { " " <q class="muted">{line.note}</q> }
    </p>
  }
}

// `dialog.confirm` would go with the booking's row, and not say that the booking had joined.
view CancelDialog(title: Str, booking: ListedBooking, on.close) {
  <dialog.AlertDialog class="confirm" aria-label={title} on.close={on.close()}>
    <h2>{title}</h2>
    <div class="confirm-buttons">
      <button autofocus on.click={on.close()}>"No"</button>
      <button
        class="danger"
        on.click={
          cancel(booking)
          on.close()
        }
      >
        "Yes, cancel"
      </button>
    </div>
  </dialog.AlertDialog>
}

action cancel(booking: ListedBooking) {
  overlap if running

  // allow(unchecked-edit): this is the copy that the question was about, which no refresh changes.
  await Server.bookings.cancel(Seen.of(booking))
}

fn whose(booking: ListedBooking) -> Text {
  "{booking.customer}'s booking for {day_and_time(booking.at)}"
}

// As in "Mon, Mar 1, 10:30 AM".
fn day_and_time(at: Moment) -> Text {
  (weekday, day) = (locale.moment_date(at, :short_weekday), locale.moment_date(at, :month_and_day))
  "{weekday}, {day}, {locale.moment_time(at)}"
}
