// What the seasonal map shows: where eels were caught, stranded, or carried past the baskets.
import ./calendar { Period }
import ./grid { Cell, cell_count }
import ./journey { Journey }
import ./tally { Tally }
import ./world { World }

// Each list has a number of eels for each cell. Those that were swept past are among the escaped.
pub data Marks { caught: List<Int>, stranded: List<Int>, swept: List<Int> }

pub fn Marks.new(world: World, journeys: [Journey], period: Period) -> Marks {
  claim result.caught.sum() == Tally(journeys, period).caught()
  claim result.stranded.sum() == Tally(journeys, period).stranded
  claim result.swept.sum() <= Tally(journeys, period).escaped()

  var caught = List.filled(cell_count, 0)
  var stranded = List.filled(cell_count, 0)
  var swept = List.filled(cell_count, 0)
  for one in journeys {
    if tally.ends_in(one, period, :caught) { caught[one.last_cell()] += 1 }
    if tally.ends_in(one, period, :stranded) { stranded[one.last_cell()] += 1 }
    if tally.ends_in(one, period, :escaped) and swept_at(world, one) is some(cell) {
      swept[cell] += 1
    }
  }

  Marks { caught, stranded, swept }
}

// Where a flood took an eel that never met a working basket. That's over a drowned basket if there
// was one, or else over a dam, or else out across the flats.
pub fn swept_at(world: World, journey: Journey) -> Cell? {
  var over_basket: Cell? = none, over_dam: Cell? = none, over_flat: Cell? = none
  for i, move in journey.moves {
    site = world.plan.at(move.to)
    level = world.level(journey.entered + i)
    if site.basket is not none and not site.has_drowned_basket(level) { return none }
    if level != :flood { continue }
    if over_basket is none and site.basket is not none { over_basket = move.to }
    if over_dam is none and site.stonework is :dam(_) { over_dam = move.to }
    if over_flat is none and site.ground == :flat and site.stonework == :untouched {
      over_flat = move.to
    }
  }

  over_basket else over_dam else over_flat
}
