// A plan as it's saved: the changes that would build it again.
import json { Json }
import ./grid { Cell }
import ./plan { Plan }
import ./site { Change }

pub data Step { cell: Cell, change: Change }
pub Step is Json

pub data Blueprint { steps: List<Step> = [] }
pub Blueprint is Json

pub fn draw_up(plan: Plan) -> Blueprint {
  var steps = List<Step>()
  for cell in 0..grid.cell_count {
    built = plan.at(cell)
    if built.stonework is :channel(bed) { steps.push(Step { cell, change: :cut(bed) }) }
    if built.stonework is :dam(crest) { steps.push(Step { cell, change: :raise(crest) }) }
    if built.basket is some(gap) { steps.push(Step { cell, change: :set_basket(gap) }) }
    if built.has_pond { steps.push(Step { cell, change: :dig_pond }) }
  }

  Blueprint { steps }
}

// Saved text can be edited by hand, so any step that the plan refuses is left out.
pub fn Blueprint.build(self) -> Plan {
  var plan = Plan()
  for step in @steps {
    plan.apply(step.cell, step.change) catch _ { continue }
  }

  plan
}

test "a plan comes back from its blueprint unchanged" (blueprint: Blueprint) {
  plan = blueprint.build()
  expect json.decode<Blueprint>(json.encode(draw_up(plan))).build() == plan
}
