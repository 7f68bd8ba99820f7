// Asks when a tray is wanted. The field is in the device's time zone.
import widgets/dialog

pub view TimeDialog(title: Str, accept: Str, suggested: Moment, on.choose: Moment, on.close) {
  fn choose(at: Moment) {
    await on.choose(at)
    await on.close()
  }

  <dialog.Dialog aria-label={title} on.close={on.close()}>
    // allow(unchecked-edit): only its customer moves a booking, and the time is all that's sent.
    <form on.submit={await choose(form)}>
      <h2>{title}</h2>
      <label>
        "Ready by"
        <input name="at" type="datetime-local" value={suggested} required data-never-store=""/>
      </label>
      <p class="muted">
        "Up to seven days ahead. It joins the queue when it needs to, and then takes its turn like "
        "any order."
      </p>
      <footer>
        <button type="button" on.click={on.close()}>"Back"</button>
        <button class="primary">{accept}</button>
      </footer>
    </form>
  </dialog.Dialog>
}
