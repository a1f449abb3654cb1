import ./grid { cell_at }
import ./samples
import ./site { Change }

const creek = cell_at(3, 3)
const river = cell_at(3, 5)

fn wet_levels(plan: Plan, cell: Cell) -> List<Level> {
  Level.all.filter(level => Water(plan, level).is_wet(cell))
}

test "each level opens more routes" {
  expect wet_levels(Plan(), river) == [:drought, :low, :high, :flood]
  expect wet_levels(Plan(), creek) == [:low, :high, :flood]
  expect wet_levels(Plan(), cell_at(9, 1)) == [:high, :flood]
  expect wet_levels(Plan(), cell_at(3, 4)) == [:flood]
  expect wet_levels(Plan(), cell_at(6, 6)) == []
}

test "a channel stays dry until it's joined to water, and a short cut takes most of the current" {
  middle = cell_at(6, 5)
  expect wet_levels(samples.built([(6, 5, :cut(0))]), middle) == []
  through = samples.built([(5, 5, :cut(0)), (6, 5, :cut(0)), (7, 5, :cut(0))])
  expect Water(through, :drought).share(middle) > 0.7
}

test "a stretch of river that's dammed at both ends is dry, until the water tops a dam" {
  plan = samples.built([(3, 5, :raise(2)), (10, 5, :raise(3))])
  expect wet_levels(plan, cell_at(6, 10)) == [:high, :flood]

  // The sea fills the river below the lower dam.
  expect wet_levels(plan, cell_at(11, 5)) == [:drought, :low, :high, :flood]
}

test "a dam turns the whole river into the creek, until the water tops it" {
  plan = samples.built([(3, 5, :raise(2))])
  expect not Water(plan, :drought).reaches_sea()
  expect Water(plan, :low).share(creek).to_fixed(3) == "1.000"
  expect 0.1 < Water(plan, :high).share(river) < Water(Plan(), :high).share(river)
}

test "water fills all that it can reach, and none is made or lost" (
  changes: List<(Cell, Change)>,
  level: Level,
) {
  plan = samples.scattered(changes)
  water = Water(plan, level)
  var inflows = List.filled(cell_count, 0)
  for cell in 0..cell_count {
    for current in water.currents_from(cell) { inflows[current.to] += current.strength }
  }

  for cell in 0..cell_count {
    is_reached = grid.neighbors(cell).any(other => water.is_wet(other))
    expect water.is_wet(cell) == (is_reached and plan.at(cell).floor() < level.height)
    if cell == wetland.inlet or wetland.ground_at(cell) == :sea { continue }

    // Rounding the heads can be out by one on each of six sides, whose ease is at most 16.
    expect (inflows[cell] - water.outflow(cell)).abs() <= 6 * 16
  }
}

test "nothing but a dam can stop the water" (changes: List<(Cell, Change)>, level: Level) {
  plan = samples.scattered(changes.filter(((_, change)) => change is not :raise(_)))
  expect Water(plan, level).reaches_sea()
}
