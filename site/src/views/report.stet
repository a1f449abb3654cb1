// A table of the years that have passed.
import fields
import extra/data_table { column }
import ../rules/challenge { Goal }
import ../rules/migration
import ../rules/tally { Tally }
import ../state/playback

pub data Row {
  year: Int,
  entered: Int,
  large_caught: Int,
  small_caught: Int,
  large_escaped: Int,
  small_escaped: Int,
  stranded: Int,
  swimming: Int,
}

pub Row is fields.Fields

fn row(index: Int, tally: Tally) -> Row {
  Tally {
    entered,
    large_caught,
    small_caught,
    large_escaped,
    small_escaped,
    stranded,
    swimming,
    ..,
  } = tally

  Row {
    year: index + 1,
    entered,
    large_caught,
    small_caught,
    large_escaped,
    small_escaped,
    stranded,
    swimming,
  }
}

fn is_missed(record: Row, field: Str) -> Bool {
  goal = match field {
    "large_caught" => Goal.harvest
    "large_escaped" => Goal.breeders
    "small_caught" if record.small_caught > 0 => Goal.waste
    "stranded" if record.stranded > 0 => Goal.waste
    else => return false
  }

  playback.has_missed(goal, record.year - 1)
}

pub view Report() {
  live rows = List.filled_by(playback.years_seen.size, i => row(i, playback.years_seen[i]))
  live columns = [
    column("year", "Year"),
    column("entered", "Entered"),
    column("large_caught", "Large caught"),
    column("small_caught", "Small caught"),
    column("large_escaped", "Large escaped"),
    column("small_escaped", "Small escaped"),
    column("stranded", "Stranded"),
    column("swimming", "Swimming"),
  ]
  live table = data_table.table(@rows, one => "{one.year}", @columns)

  <section class="report">
    <h2>"Year by year"</h2>
    <data_table.Table table={@table} label="Year by year" cards={false} class="pin-first">
      view cell(record, field) {
        if is_missed(record, field) {
          <mark title="This missed the goal">{@table.cell_text(record, field)}</mark>
        } else {
          {@table.cell_text(record, field)}
        }
      }
    </data_table.Table>
    <p class="muted">
      "Eels that are still swimming when a year ends are carried into the next. If fewer than {migration.breeders_needed} large eels reach the sea, fewer eels enter the year after."
    </p>
  </section>
}
