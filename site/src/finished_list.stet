// The drinks that can still be made again.
import locale
import extra/data_table
import ../../src/remakes { FinishedCup }

pub view JustFinished(cups: List<FinishedCup>) {
  live columns = [
    data_table.column("drink", "Drink", cell_class: "wrap"),
    data_table.column("customer", "Customer", cell_class: "wrap"),
    data_table.column("note", "Note", cell_class: "wrap"),
    data_table.column("at", "Finished"),
    data_table.actions_column("Actions", width: 140),
  ]
  live table = data_table.table(cups, cup => "{cup.id}", @columns)

  <section class="finished">
    <h2>"Just finished"</h2>
    <data_table.Table table={@table} label="Just finished">
      view cell(cup, field) {
        match field {
          "drink" => <strong>{cup.drink}</strong>
          "customer" => "{cup.customer}"
          "note" => if not cup.note.is_empty() { <q>{cup.note}</q> }
          "at" => "{locale.moment_time(cup.at)}"
          else => {
            <button class="small" on.click={_ = await Server.remakes.make_again(cup.id)}>
              "Make again"
            </button>
          }
        }
      }
    </data_table.Table>
    if @table.page_count > 1 { <data_table.Footer table={@table}/> }
  </section>
}
