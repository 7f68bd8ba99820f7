// The barista's screen. Its one big button keeps the focus, so the space bar presses it too.
import icons { Icon }
import locale
import widgets/dialog
import widgets/relative_time { RelativeTime }
import ../../share/requests { new_request }
import ../../src/bar { Job }
import ../../src/bookings
import ../../src/queue { Ticket }
import ../../src/remakes
import ./booking_list { ComingBookings }
import ./finished_list { JustFinished }
import ./layout { StaffOnly }
import ./queue_screen { Figures }
import ./rounds { Rounds }

view BarScreen() at "/bar" in StaffOnly {
  live station = await Server.bar.station()
  live board = await Server.queue.board()
  live booked = await Server.bookings.coming()
  live finished = await Server.remakes.finished()
  live others = @board.making.filter(ticket => ticket.id != @station.job?.id)

  <title>"The bar"</title>
  <header>
    <h1>"The bar"</h1>
    if @station.is_at_bar and @station.job is none {
      <button on.click={await Server.bar.step_away(new_request())}>"Step away"</button>
    }
  </header>
  if @station.job is some(job) {
    <InHand job={job}/>
  } else {
    <HandsFree next={@board.rounds.first()?.first()}/>
  }
  <Figures board={@board}/>
  <div class="columns">
    <section class="wide">
      <h2>"Coming up"</h2>
      <Rounds rounds={@board.rounds} can_cancel={true}/>
    </section>
    if not @others.is_empty() {
      <section>
        <h2>"With other baristas"</h2>
        <ul class="list">
          for ticket in @others { <OthersDrink ticket={ticket}/> }
        </ul>
      </section>
    }
  </div>
  if not @finished.is_empty() { <JustFinished cups={@finished}/> }
  <ComingBookings bookings={@booked}/>
}

view InHand(job: Job) {
  <div class="card station busy">
    <div>
      <small>"Order #{job.order_number} · drink {job.position} of {job.order_size}"</small>
      <h2>"{job.drink} for {job.customer}"</h2>
      if job.is_remake { <p><strong class="badge warning">"Remake"</strong></p> }
      if not job.note.is_empty() { <p class="note">{job.note}</p> }
      if job.booked_for is some(at) {
        <p><strong>"Booked for {locale.moment_time(at)}"</strong></p>
      }
      <p>"Takes {job.minutes} min · started " <RelativeTime at={job.since} is_past={true}/></p>
    </div>
    <button class="primary" autofocus on.click={await Server.bar.finish(job.id)}>
      <Icon name={icons.check}/>
      "Done"
    </button>
  </div>
}

// What's next can change before the press, so it's shown small, and only `InHand` says what to
// make.
view HandsFree(next: Ticket?) {
  <div class="card station">
    <div>
      if next is some(ticket) {
        <h2>"Ready when you are"</h2>
        <p>"Up next: {ticket.drink} for {ticket.customer}"</p>
      } else {
        <h2>"All caught up"</h2>
        <p>"New orders will appear here."</p>
      }
    </div>
    <button
      class="primary"
      disabled={next is none}
      autofocus={next is not none}
      on.click={_ = await Server.bar.take_next(new_request())}
    >
      "Take the next drink"
    </button>
  </div>
}

view OthersDrink(ticket: Ticket) {
  live title = "{ticket.customer}'s {ticket.drink}"
  live barista = ticket.barista else ""

  <li>
    <div><strong>{@title}</strong><small>"with {@barista}"</small></div>
    <button
      class="ghost small"
      aria-label="Mark {@title} done"
      on.click={
        is_sure = await dialog.confirm(
          "Has {@title} been made?",
          detail: "Use this if {@barista} has left the bar.",
          accept: "Yes, it's done",
        )
        if is_sure { await Server.bar.finish(ticket.id) }
      }
    >
      "Mark done"
    </button>
  </li>
}
