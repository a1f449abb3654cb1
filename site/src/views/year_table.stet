// A table with a row for each year that has passed, which marks the figures that missed a goal.
import fields
import extra/data_table { Column }
import ../rules/challenge { Goal }
import ../state/playback

pub trait YearRow {
  // It's counted from 1, as it's shown.
  year_number(self) -> Int uses nothing

  // The goal that this field's figure counts toward, if there's one.
  goal_of(self, field: Str) -> Goal? uses nothing
}

// The children are a note to go under the table.
pub view YearTable<T: YearRow + fields.Fields + Owned + Copy>(
  heading: Str,
  rows: List<T>,
  columns: [Column],
  children: view(),
  ...section,
) {
  live table = data_table.table(rows, one => "{one.year_number()}", columns)

  <section class="report" ...>
    <h2>{heading}</h2>
    <data_table.Table table={@table} label={heading} cards={false} class="pin-first">
      view cell(record, field) {
        if record.goal_of(field) is some(goal)
            and playback.has_missed(goal, record.year_number() - 1) {
          <mark title="This missed the goal">{@table.cell_text(record, field)}</mark>
        } else {
          {@table.cell_text(record, field)}
        }
      }
    </data_table.Table>
    <p class="muted">children()</p>
  </section>
}
