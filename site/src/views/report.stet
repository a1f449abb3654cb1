// A table of what became of each year's eels.
import fields
import extra/data_table { column }
import ../rules/challenge { Goal }
import ../rules/migration
import ../rules/tally { Tally }
import ./year_table { YearRow, YearTable }

pub data Row {
  year: Int,
  entered: Int,
  large_caught: Int,
  small_caught: Int,
  large_escaped: Int,
  small_escaped: Int,
  stranded: Int,
  swimming: Int,
}

pub Row is fields.Fields

fn row(index: Int, tally: Tally) -> Row {
  Tally {
    entered,
    large_caught,
    small_caught,
    large_escaped,
    small_escaped,
    stranded,
    swimming,
    ..,
  } = tally

  Row {
    year: index + 1,
    entered,
    large_caught,
    small_caught,
    large_escaped,
    small_escaped,
    stranded,
    swimming,
  }
}

pub Row is YearRow {
  fn year_number(self) -> Int { @year }

  fn goal_of(self, field: Str) -> Goal? {
    match field {
      "large_caught" => Goal.harvest
      "large_escaped" => Goal.breeders
      "small_caught" if @small_caught > 0 => Goal.waste
      "stranded" if @stranded > 0 => Goal.waste
      else => none
    }
  }
}

pub view Report(years: [Tally]) {
  live rows = List.filled_by(years.size, i => row(i, years[i]))
  live columns = [
    column("year", "Year"),
    column("entered", "Entered"),
    column("large_caught", "Large caught"),
    column("small_caught", "Small caught"),
    column("large_escaped", "Large escaped"),
    column("small_escaped", "Small escaped"),
    column("stranded", "Stranded"),
    column("swimming", "Swimming"),
  ]

  <YearTable heading="Year by year" rows={@rows} columns={@columns}>
    "Eels that are still swimming when a year ends are carried into the next. If fewer than {migration.breeders_needed} large eels reach the sea, fewer eels enter the year after."
  </YearTable>
}
