// A table of what became of each year's large catch.
import fields
import extra/data_table { column }
import ../rules/food { Food }
import ../state/playback

pub data FoodRow { year: Int, eaten: Int, shared: Int, died: Int, washed_out: Int, in_ponds: Int }

pub FoodRow is fields.Fields

fn row(index: Int, food: Food) -> FoodRow {
  Food { eaten, shared, died, washed_out, in_ponds, .. } = food
  FoodRow { year: index + 1, eaten, shared, died, washed_out, in_ponds }
}

fn is_missed(record: FoodRow, field: Str) -> Bool {
  match field {
    "eaten" => playback.has_missed(:meals, record.year - 1)
    "died" => record.died > 0 and playback.has_missed(:waste, record.year - 1)
    else => false
  }
}

pub view FoodReport(years: [Food]) {
  live rows = List.filled_by(years.size, i => row(i, years[i]))

  // Without arrows for sorting, the headings fit a phone.
  live columns = [
    column("year", "Year", sortable: false),
    column("eaten", "Eaten", sortable: false),
    column("shared", "Shared", sortable: false),
    column("died", "Died", sortable: false),
    column("washed_out", "Washed out", sortable: false),
    column("in_ponds", "Still in ponds", sortable: false),
  ]
  live table = data_table.table(@rows, one => "{one.year}", @columns)

  <section class="report food">
    <h2>"Meals and ponds"</h2>
    <data_table.Table table={@table} label="Meals and ponds" cards={false} class="pin-first">
      view cell(record, field) {
        if is_missed(record, field) {
          <mark title="This missed the goal">{@table.cell_text(record, field)}</mark>
        } else {
          {@table.cell_text(record, field)}
        }
      }
    </data_table.Table>
    <p class="muted">
      "These large eels all count as caught. Those that died in a pond also count as waste, and those still in ponds are carried into the next year."
    </p>
  </section>
}
