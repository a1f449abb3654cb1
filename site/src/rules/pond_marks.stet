// What the map shows of each pond.
import ./grid { Cell }
import ./meals { Meals }
import ./plan { Plan }
import ./pond { Condition, Stock }
import ./water { Water }

// `condition` and `eels` are for the last moment that's shown, and the rest for the whole period.
pub data PondMark {
  cell: Cell,
  condition: Condition,
  eels: Stock,
  carried_out: Int = 0,
  died: Int = 0,
  washed_out: Int = 0,
} where condition == :sound or eels == 0

// Ponds start empty.
pub fn planned(plan: Plan, water: Water) -> List<PondMark> {
  plan.ponds().map(cell => PondMark { cell, condition: pond.condition(water, cell), eels: 0 })
}

// The period runs from the start of season `first` into season `last`, or to its end if that
// `is_over`. Eels are carried or lost as a season begins, and stored or eaten as it ends.
pub fn during(seasons: [Meals], first: Int, last: Int, is_over: Bool) -> List<PondMark> {
  shown = seasons[first..last + 1]
  List.filled_by(seasons[last].ponds.size, i => {
    now = seasons[last].ponds[i]
    PondMark {
      cell: now.cell,
      condition: now.condition,
      eels: if is_over { now.eels } else { now.kept() },
      carried_out: shown.sum(one => Int(one.ponds[i].carried_out)),
      died: shown.sum(one => Int(one.ponds[i].died())),
      washed_out: shown.sum(one => Int(one.ponds[i].washed_out())),
    }
  })
}
