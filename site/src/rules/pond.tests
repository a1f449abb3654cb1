import ./calendar { Weather }
import ./grid { cell_at }
import ./marks { Marks }
import ./migration
import ./plan { Plan }
import ./samples { Works }
import ./site { Change }
import ./wetland { Level }
import ./world { World }

// From drought to flood.
fn conditions(plan: Plan, column: Int, row: Int) -> List<Condition> {
  Level.all.map(level => condition(Water(plan, level), cell_at(column, row)))
}

test "a pond is flooded in the water, sound beside it, and dry away from it" {
  plan = samples.built([(4, 4, :dig_pond), (3, 2, :dig_pond), (10, 8, :dig_pond)])
  expect conditions(plan, 4, 4) == [:sound, :sound, :sound, :sound]
  expect conditions(plan, 3, 2) == [:dry, :sound, :sound, :flooded]
  expect conditions(plan, 10, 8) == [:dry, :dry, :flooded, :flooded]
}

test "a channel keeps a pond sound only while it has water, and another pond never does" {
  works: Works = [(6, 6, :dig_pond), (6, 5, :dig_pond)]
  expect conditions(samples.built(works), 6, 5) == [:dry, :dry, :dry, :dry]
  expect conditions(samples.built(works + [(5, 5, :cut(1))]), 6, 5)
    == [:dry, :sound, :sound, :sound]
}

// Eels cross the marsh at (7, 1) in high water, and the flat at (3, 2) in a flood.
test "ponds change no water, no journey and no mark of a flood" (
  others: List<(Cell, Change)>,
  weather: Weather,
) {
  plan = samples.scattered(
    [(cell_at(7, 1), :dig_pond), (cell_at(3, 2), :dig_pond), (cell_at(9, 3), :set_basket(4))]
      + others
  )
  var cleared = copy plan
  for cell in plan.ponds() { cleared.apply(cell, :clear) }

  for level in Level.all { expect Water(plan, level) == Water(cleared, level) }

  (world, pondless) = (World(plan, [:flood, weather]), World(cleared, [:flood, weather]))
  journeys = migration.journeys(world)
  expect journeys.map(one => one.moves) == migration.journeys(pondless).map(one => one.moves)
  expect Marks(world, journeys, calendar.year(0)) == Marks(pondless, journeys, calendar.year(0))
}
