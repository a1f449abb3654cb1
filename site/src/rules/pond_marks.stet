// What the map shows of each pond.
import ./grid { Cell }
import ./meals { Meals }
import ./plan { Plan }
import ./pond { Condition, Stock }
import ./water { Water }

// `died` and `washed_out` are for the whole period that's shown, and the rest for its last moment.
pub data PondMark { cell: Cell, condition: Condition, eels: Stock, died: Int, washed_out: Int }
  where condition == :sound or eels == 0

// Ponds start empty.
pub fn planned(plan: Plan, water: Water) -> List<PondMark> {
  plan.ponds().map(cell => {
    PondMark { cell, condition: pond.condition(water, cell), eels: 0, died: 0, washed_out: 0 }
  })
}

// The period runs from the start of season `first` into season `last`, or to its end if that
// `is_over`. Eels are lost as a season begins, and stored or eaten as it ends.
pub fn during(seasons: [Meals], first: Int, last: Int, is_over: Bool) -> List<PondMark> {
  shown = seasons[first..last + 1]
  List.filled_by(seasons[last].ponds.size, i => {
    now = seasons[last].ponds[i]
    PondMark {
      cell: now.cell,
      condition: now.condition,
      eels: if is_over { now.eels } else { now.kept() },
      died: shown.sum(one => Int(one.ponds[i].died())),
      washed_out: shown.sum(one => Int(one.ponds[i].washed_out())),
    }
  })
}
