// What becomes of the large eels once they're caught. It changes nothing about their journeys.
import ./calendar { Period, season_ticks }
import ./carrying
import ./eel
import ./grid { Cell, cell_count }
import ./journey { Journey }
import ./pond { Pond }
import ./tally
import ./water { Water }
import ./world { World }

// People need this many large eels in a season.
pub const need = 6

// One season, with its ponds as they are at its end, in reading order.
pub type Meals { pub readonly ponds: List<Pond>, pub readonly eaten: Int, pub readonly shared: Int }
  claim 0 <= @eaten <= 6 and @shared >= 0
  // No pond holds more than 10, or any eel while it's dry or flooded.
  claim every one in @ponds {
    one.eels <= 10 and (one.condition == :sound or one.eels == 0)
  }
  // Nobody goes hungry in a season that shares an eel, or ends with one stored.
  claim @eaten == 6 or (@shared == 0 and every one in @ponds { one.eels == 0 })
  claim carrying.drops_none(@ponds) and carrying.goes_in_order(@ponds)
  // The harm: no eel dies or is washed out while a sound pond has room for it.
  claim carrying.saves_all_that_fit(@ponds)
  // With fewer than two ponds, no eel is ever carried.
  claim @ponds.size >= 2 or every one in @ponds { one.carried_in == 0 and one.carried_out == 0 }

pub fn Meals.died(self) -> Int {
  claim result
    == @ponds.sum(one => if one.condition == :dry { one.leftover - one.carried_out } else { 0 })

  @ponds.sum(one => Int(one.died()))
}

pub fn Meals.washed_out(self) -> Int {
  claim result
    == @ponds.sum(one => if one.condition == :flooded { one.leftover - one.carried_out } else { 0 })

  @ponds.sum(one => Int(one.washed_out()))
}

pub fn Meals.in_ponds(self) -> Int { @ponds.sum(one => Int(one.eels)) }

spec fn large_caught_before(journeys: [Journey], tick: Int) -> Int {
  journeys.count(one => one.girth >= 5 and one.fate_at(tick) == :caught)
}

spec fn gone(seasons: [Meals]) -> Int {
  seasons.sum(one => one.eaten + one.shared + one.died() + one.washed_out())
}

// At this season's end, every large eel caught so far is eaten, shared, dead, washed out or in a
// pond, and none is counted twice.
pub spec fn is_balanced(seasons: [Meals], index: Int, journeys: [Journey]) -> Bool {
  large_caught_before(journeys, (index + 1) * season_ticks)
    == gone(seasons[..index + 1]) + seasons[index].in_ponds()
}

// This season has the plan's ponds, in its own water. Each starts with the eels that it was left.
pub spec fn follows_on(seasons: [Meals], index: Int, world: World) -> Bool {
  ponds = seasons[index].ponds
  ponds.size == world.plan.ponds().size
    and (index == 0 or ponds.size == seasons[index - 1].ponds.size)
    and every i, one in ponds {
      one.cell == world.plan.ponds()[i]
        and one.condition == pond.condition(world.water(index * season_ticks), one.cell)
        and one.leftover == (if index == 0 { 0 } else { seasons[index - 1].ponds[i].eels })
    }
}

// Each season of the run, in order.
pub fn by_season(world: World, journeys: [Journey]) -> List<Meals> {
  claim result.size == 4 * world.years.size
  claim every index in 0..result.size { is_balanced(result, index, journeys) }
  claim every index in 0..result.size { follows_on(result, index, world) }

  var seasons = List<Meals>()
  var ponds = world.plan.ponds().map(cell => Pond(cell, world.water(0), 0))
  for index in 0..calendar.season_count(world.years.size) {
    invariant seasons.size == index
    invariant every past in 0..index { is_balanced(seasons, past, journeys) }
    invariant every past in 0..index { follows_on(seasons, past, world) }
    invariant large_caught_before(journeys, index * season_ticks) == gone(seasons) + held(ponds)
    invariant ponds.size == world.plan.ponds().size
    invariant every i, one in ponds { one.cell == world.plan.ponds()[i] }
    invariant if index == 0 {
      every one in ponds { one.eels == 0 }
    } else {
      ponds == seasons[index - 1].ponds
    }

    period = calendar.season_by_index(index)
    meals = pass_season(ponds, world.water(period.start), large_catch(journeys, period))
    ponds = meals.ponds
    seasons.push(meals)
  }

  seasons
}

fn pass_season(before: [Pond], water: Water, caught: [Int]) -> Meals {
  require caught.size == cell_count and caught.all(count => count >= 0)
  claim result.ponds.size == before.size
  claim every i, one in result.ponds {
    one.cell == before[i].cell
      and one.condition == pond.condition(water, one.cell)
      and one.leftover == before[i].eels
  }

  claim result.eaten + result.shared + result.died() + result.washed_out() + result.in_ponds()
    == held(before) + caught.sum()

  var ponds = before.map(one => Pond(one.cell, water, one.eels))
  carrying.carry(edit ponds)
  spec at_start = ponds
  meals = serve(ponds, caught)
  proof leftovers_add_up(meals.ponds)
  prove meals.ponds.sum(one => Int(one.leftover)) == held(before)
  prove meals.ponds.sum(one => Int(one.kept())) == held(at_start)
  meals
}

// What the ponds were left with is still in them, dead or washed out, or has changed ponds.
proof fn leftovers_add_up(ponds: [Pond]) {
  claim ponds.sum(one => Int(one.leftover)) + ponds.sum(one => Int(one.carried_in))
    == ponds.sum(one => Int(one.kept()))
      + ponds.sum(one => Int(one.died()))
      + ponds.sum(one => Int(one.washed_out()))
      + ponds.sum(one => Int(one.carried_out))

  if ponds.size > 0 { leftovers_add_up(ponds[1..]) }
}

// There's a number of eels for each cell.
fn large_catch(journeys: [Journey], period: Period) -> List<Int> {
  claim result.size == cell_count and every count in result { count >= 0 }
  claim result.sum()
    == large_caught_before(journeys, period.end) - large_caught_before(journeys, period.start)
  claim every cell: Cell {
    result[cell] == journeys.count(one => {
      one.girth >= 5 and tally.meets(one, :caught, period) and one.last_cell() == cell
    })
  }

  var counts = List.filled(cell_count, 0)
  for one in journeys {
    if eel.is_large(one.girth) and tally.ends_in(one, period, :caught) {
      counts[one.last_cell()] += 1
    }
  }

  counts
}

spec fn held(ponds: [Pond]) -> Int { ponds.sum(one => Int(one.eels)) }

spec fn differ_only_in_eels(before: [Pond], after: [Pond]) -> Bool {
  after.size == before.size and every i, one in after {
    one.cell == before[i].cell
      and one.condition == before[i].condition
      and one.leftover == before[i].leftover
      and one.carried_in == before[i].carried_in
      and one.carried_out == before[i].carried_out
  }
}

// Whether this pond can store another of this basket's eels.
spec fn can_store(one: Pond, basket: Cell) -> Bool {
  one.condition == :sound and grid.are_touching(basket, one.cell) and one.eels < 10
}

// Ends a season.
fn serve(take ponds: List<Pond>, caught: [Int]) -> Meals {
  require caught.size == cell_count and caught.all(count => count >= 0)
  proved require carrying.drops_none(ponds) and carrying.goes_in_order(ponds)
  proved require carrying.saves_all_that_fit(ponds)
  claim differ_only_in_eels(old ponds, result.ponds)
  claim result.eaten + result.shared + result.in_ponds() == held(old ponds) + caught.sum()

  var fresh = 0
  for basket, eels in caught { fresh += store(edit ponds, basket, eels) }

  eaten_fresh = min(fresh, need)
  taken = take_out(edit ponds, need - eaten_fresh)
  Meals { ponds, eaten: eaten_fresh + taken, shared: fresh - eaten_fresh }
}

// Returns how many of a basket's eels there was no room for.
fn store(edit ponds: List<Pond>, basket: Cell, eels: Int) -> Int {
  require eels >= 0
  claim differ_only_in_eels(old ponds, ponds)
  claim 0 <= result <= eels and held(ponds) + result == held(old ponds) + eels
  claim result == 0 or every one in ponds { not can_store(one, basket) }

  // A pond only gains if it has room, and once those before it have none.
  claim every i, one in ponds {
    one.eels == (old ponds)[i].eels
      or (one.eels > (old ponds)[i].eels
        and can_store((old ponds)[i], basket)
        and every earlier in 0..i { not can_store(ponds[earlier], basket) })
  }

  var left = eels
  for edit one in ponds {
    if one.condition != :sound or not grid.are_touching(basket, one.cell) { continue }
    added = min(left, pond.capacity - one.eels)
    one.eels += added
    left -= added
  }

  left
}

// Returns how many of the eels that are wanted the ponds could give.
fn take_out(edit ponds: List<Pond>, wanted: Int) -> Int {
  require wanted >= 0
  claim differ_only_in_eels(old ponds, ponds)
  claim 0 <= result <= wanted and held(ponds) + result == held(old ponds)
  claim result == wanted or every one in ponds { one.eels == 0 }

  // A pond only loses eels once those before it are empty.
  claim every i, one in ponds {
    one.eels == (old ponds)[i].eels
      or (one.eels < (old ponds)[i].eels and every earlier in 0..i { ponds[earlier].eels == 0 })
  }

  var taken = 0
  for edit one in ponds {
    given = min(wanted - taken, one.eels)
    one.eels -= given
    taken += given
  }

  taken
}
