// What the seasonal map shows: where eels were caught, stranded, or swept past the baskets.
import ./calendar { Period }
import ./eel { Fate }
import ./grid { Cell, cell_count }
import ./journey { Journey }
import ./tally { Tally, meets }
import ./world { World }

// Each list has a number of eels for each cell. Those that were swept past go on to escape.
pub data Marks { caught: List<Int>, stranded: List<Int>, swept: List<Int> }

pub spec fn ended_at(cell: Cell, journeys: [Journey], period: Period, fate: Fate) -> Int {
  journeys.count(one => meets(one, fate, period) and one.moves[one.moves.size - 1].to == cell)
}

spec fn swept_past(cell: Cell, world: World, journeys: [Journey], period: Period) -> Int {
  journeys.count(one => {
    world.plan.could_hold(one.girth)
      and swept_at(world, one) is some(sweep)
      and sweep.cell == cell
      and period.start <= sweep.tick < period.end
  })
}

pub fn Marks.new(world: World, journeys: [Journey], period: Period) -> Marks {
  claim result.caught.sum() == Tally(journeys, period).caught()
  claim result.stranded.sum() == Tally(journeys, period).stranded
  claim result.caught.size == cell_count and result.stranded.size == cell_count
  claim every cell: Cell {
    result.caught[cell] == ended_at(cell, journeys, period, :caught)
      and result.stranded[cell] == ended_at(cell, journeys, period, :stranded)
  }

  claim result.swept.size == cell_count
  claim every cell: Cell {
    result.swept[cell] == swept_past(cell, world, journeys, period)
  }

  // The harm: no eel is marked as swept past if it would slip through every basket. This holds for
  // any list of eels, so a list of just such eels gets no marks.
  claim every count in result.swept { count >= 0 }
  claim result.swept.sum()
    <= journeys.count(one => one.fate() == :escaped and world.plan.could_hold(one.girth))

  Marks {
    caught: endings(journeys, period, :caught),
    stranded: endings(journeys, period, :stranded),
    swept: sweeps(world, journeys, period),
  }
}

fn endings(journeys: [Journey], period: Period, fate: Fate) -> List<Int> {
  claim result.sum() == journeys.count(one => tally.ends_in(one, period, fate))
  claim result.size == cell_count
  claim every cell: Cell { result[cell] == ended_at(cell, journeys, period, fate) }

  var counts = List.filled(cell_count, 0)
  for one in journeys {
    if tally.ends_in(one, period, fate) { counts[one.last_cell()] += 1 }
  }

  counts
}

// A flood only cost the player those eels that one of their baskets could have held.
fn sweeps(world: World, journeys: [Journey], period: Period) -> List<Int> {
  claim result.size == cell_count
  claim every cell: Cell { result[cell] == swept_past(cell, world, journeys, period) }
  claim result.sum()
    <= journeys.count(one => one.fate() == :escaped and world.plan.could_hold(one.girth))

  var counts = List.filled(cell_count, 0)
  gap = world.plan.finest_gap() else return counts
  for one in journeys {
    if eel.slips_through(one.girth, gap) { continue }
    if swept_at(world, one) is some(sweep) and period.start <= sweep.tick < period.end {
      counts[sweep.cell] += 1
    }
  }

  counts
}

data Sweep { cell: Cell, tick: Int }

// Where a flood took an eel that escaped without meeting a working basket. That's over a drowned
// basket if there was one, or else over a dam, or else out across the flats.
fn swept_at(world: World, journey: Journey) -> Sweep? {
  claim if result is some(sweep) {
    journey.fate() == :escaped and world.level(sweep.tick) == :flood
  }

  if journey.fate() != :escaped { return none }
  var over_basket: Sweep? = none, over_dam: Sweep? = none, over_flat: Sweep? = none
  for i, move in journey.moves {
    here = Sweep { cell: move.to, tick: journey.entered + i }
    site = world.plan.at(here.cell)
    level = world.level(here.tick)
    if site.basket is not none and not site.has_drowned_basket(level) { return none }
    if level != :flood { continue }
    if site.basket is not none { over_basket = over_basket else here }
    if site.stonework is :dam(_) { over_dam = over_dam else here }
    if site.ground == :flat and site.stonework == :untouched { over_flat = over_flat else here }
  }

  over_basket else over_dam else over_flat
}
