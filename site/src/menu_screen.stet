// Where staff keep the list of drinks.
import calls
import editing { Draft }
import icons { Icon }
import extra/data_table
import widgets/dialog
import ../../share/requests { new_request }
import ../../src/menu { Details, MenuItem }
import ./layout { Field, StaffOnly }

view MenuScreen() at "/menu" in StaffOnly {
  live drinks = await Server.menu.list()
  live columns = [
    data_table.column("name", "Drink"),
    data_table.column("minutes", "Minutes"),
    data_table.column("is_sold_out", "Sold out"),
    data_table.actions_column("Actions", width: 104),
  ]
  live table = data_table.table(@drinks, drink => drink.id, @columns, is_paged: false)
  var edited_id: Text? = none

  <title>"Menu"</title>
  <hgroup>
    <h1>"Menu"</h1>
    <p>"Estimates come from these minutes. A change only affects new orders."</p>
  </hgroup>
  <div class="columns">
    <div class="wide stack">
      <data_table.Table table={@table} label="Drinks" empty="There's nothing on the menu yet.">
        view cell(drink, field) {
          match field {
            "name" => <strong>{drink.name}</strong>
            "minutes" => "{drink.minutes}"
            "is_sold_out" => <SoldOutSwitch drink={drink}/>
            else => <DrinkButtons drink={drink} on.open={@edited_id = drink.id}/>
          }
        }
      </data_table.Table>
      if @drinks.is_empty() {
        <button on.click={await Server.menu.add_usual_drinks(new_request())}>
          "Start with the usual drinks"
        </button>
      }
    </div>
    <div><NewDrinkForm/></div>
  </div>
  if @drinks.first_where(drink => drink.id == @edited_id) is some(edited) {
    <DrinkEditor drink={edited} on.close={@edited_id = none}/>
  }
}

view SoldOutSwitch(drink: MenuItem) {
  live is_sold_out =
    Server.menu.set_sold_out.pending_for(drink.id)?.is_sold_out else drink.is_sold_out

  <input
    type="checkbox"
    role="switch"
    aria-label="{drink.name} is sold out"
    checked={@is_sold_out}
    on.change={Server.menu.set_sold_out(drink.id, checked)}
  />
}

view DrinkButtons(drink: MenuItem, on.open) {
  live decision = calls.deciding_on(drink)

  <button class="ghost icon" aria-label="Edit {drink.name}" on.click={on.open()}>
    <Icon name={icons.pencil}/>
  </button>
  <button
    class="ghost icon"
    aria-label="Remove {drink.name}"
    on.click={
      is_sure = await dialog.confirm(
        "Take {drink.name} off the menu?",
        detail: "Any that have been ordered stay in the queue.",
        accept: "Remove",
        is_destructive: true,
      )
      if is_sure { await Server.menu.remove(@decision.seen) }
    }
  >
    <Icon name={icons.trash}/>
  </button>
}

view NewDrinkForm() {
  <form
    class="card"
    on.submit={
      await Server.menu.add(form, _request: new_request())
      form.reset()
    }
  >
    <h2>"Add a drink"</h2>
    <Field label="New drink" name="name" required autocomplete="off"/>
    <Field label="Minutes to make" name="minutes" inputmode="numeric" required/>
    <button class="primary">"Add to the menu"</button>
  </form>
}

view DrinkEditor(drink: MenuItem, on.close) {
  var draft = Draft.of(Details { name: drink.name, minutes: drink.minutes })

  <dialog.Dialog aria-label="Edit a drink" on.close={on.close()}>
    <form
      edits={edit @draft}
      key={drink.id}
      on.submit={
        await Server.menu.update(drink.id, form, _request: new_request())
        on.close()
      }
    >
      <h2>"Edit a drink"</h2>
      <Field label="Name" value={edit @draft.name} required/>
      <Field label="Minutes it takes" inputmode="numeric" value={edit @draft.minutes} required/>
      <footer>
        <button type="button" on.click={on.close()}>"Cancel"</button>
        <button class="primary">"Save"</button>
      </footer>
    </form>
  </dialog.Dialog>
}
