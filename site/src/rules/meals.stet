// What becomes of the large eels once they're caught. It changes nothing about their journeys.
import ./calendar { Period, season_ticks }
import ./eel
import ./grid { Cell, cell_count }
import ./journey { Journey }
import ./pond { Pond }
import ./tally
import ./world { World }

// People need this many large eels in a season.
pub const need = 6

// One season, with its ponds as they are at its end, in reading order.
pub data Meals { ponds: List<Pond>, eaten: Int, shared: Int }

pub fn Meals.died(self) -> Int { @ponds.sum(one => Int(one.died())) }

pub fn Meals.washed_out(self) -> Int { @ponds.sum(one => Int(one.washed_out())) }

pub fn Meals.in_ponds(self) -> Int { @ponds.sum(one => Int(one.eels)) }

// Each season of the run, in order.
pub fn by_season(world: World, journeys: [Journey]) -> List<Meals> {
  var seasons = List<Meals>()
  var ponds = world.plan.ponds().map(cell => Pond(cell, world.water(0), 0))
  for index in 0..4 * world.years.size {
    period = Period { start: index * season_ticks, end: (index + 1) * season_ticks }
    water = world.water(period.start)
    meals = serve(ponds.map(one => Pond(one.cell, water, one.eels)), large_catch(journeys, period))
    ponds = meals.ponds
    seasons.push(meals)
  }

  seasons
}

// There's a number of eels for each cell.
fn large_catch(journeys: [Journey], period: Period) -> List<Int> {
  var counts = List.filled(cell_count, 0)
  for one in journeys {
    if eel.is_large(one.girth) and tally.ends_in(one, period, :caught) {
      counts[one.last_cell()] += 1
    }
  }

  counts
}

// Ends a season.
fn serve(take ponds: List<Pond>, caught: [Int]) -> Meals {
  var fresh = 0
  for basket, eels in caught { fresh += store(edit ponds, basket, eels) }

  eaten_fresh = min(fresh, need)
  taken = take_out(edit ponds, need - eaten_fresh)
  Meals { ponds, eaten: eaten_fresh + taken, shared: fresh - eaten_fresh }
}

// Returns how many of a basket's eels there was no room for.
fn store(edit ponds: List<Pond>, basket: Cell, eels: Int) -> Int {
  var left = eels
  for edit one in ponds {
    if one.condition != :sound or not grid.are_touching(basket, one.cell) { continue }
    added = min(left, pond.capacity - one.eels)
    one.eels += added
    left -= added
  }

  left
}

// Returns how many of the eels that are wanted the ponds could give.
fn take_out(edit ponds: List<Pond>, wanted: Int) -> Int {
  var taken = 0
  for edit one in ponds {
    given = min(wanted - taken, one.eels)
    one.eels -= given
    taken += given
  }

  taken
}
