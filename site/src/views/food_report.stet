// A table of what became of each year's large catch.
import fields
import extra/data_table { column }
import ../rules/challenge { Goal }
import ../rules/food { Food }
import ./year_table { YearRow, YearTable }

pub data FoodRow { year: Int, eaten: Int, shared: Int, died: Int, washed_out: Int, in_ponds: Int }

pub FoodRow is fields.Fields

fn row(index: Int, food: Food) -> FoodRow {
  Food { eaten, shared, died, washed_out, in_ponds, .. } = food
  FoodRow { year: index + 1, eaten, shared, died, washed_out, in_ponds }
}

pub FoodRow is YearRow {
  fn year_number(self) -> Int { @year }

  fn goal_of(self, field: Str) -> Goal? {
    match field {
      "eaten" => Goal.meals
      "died" if @died > 0 => Goal.waste
      else => none
    }
  }
}

pub view FoodReport(years: [Food]) {
  live rows = List.filled_by(years.size, i => row(i, years[i]))

  // Without arrows for sorting, the headings fit a phone.
  live columns = [
    column("year", "Year", sortable: false),
    column("eaten", "Eaten", sortable: false),
    column("shared", "Shared", sortable: false),
    column("died", "Died", sortable: false),
    column("washed_out", "Washed out", sortable: false),
    column("in_ponds", "Still in ponds", sortable: false),
  ]

  <YearTable heading="Meals and ponds" rows={@rows} columns={@columns} class="food">
    "These large eels all count as caught. Those that died in a pond also count as waste, and those still in ponds are carried into the next year."
  </YearTable>
}
