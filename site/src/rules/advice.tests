import ./challenge { Challenge, Goal }
import ./plan { Plan }
import ./samples { Work, Works, lower_cut, short_cut }
import ./site { Change, Crest, Gap }
import ./wetland { Ground, Level }

const dam: Work = (3, 5, :raise(2))
const taller_dam: Work = (3, 5, :raise(3))
const basket_past_marsh: Work = (16, 3, :set_basket(6))

fn advise(challenge: Challenge, works: Works) -> Advice? {
  run = Outcome(samples.built(works), challenge)
  run.miss.map(miss => for_miss(run, miss))
}

// The year that was lost, counted from 1, the figure that lost it, and the words of the advice.
fn verdict(challenge: Challenge, works: Works) -> (Int, Int, Text)? {
  run = Outcome(samples.built(works), challenge)
  miss = try run.miss
  (miss.year + 1, run.figure(miss), for_miss(run, miss).text())
}

fn blames_dams(seasons: Str) -> Text {
  "Your dams stopped all the water in {seasons}, and left eels waiting. Remove a dam, or cut a way around it that's deep enough to stay wet."
}

test "the advice fits the mistake" {
  expect advise(:basket, []) == :set_basket
  expect advise(:basket, [(6, 6, :cut(1)), (6, 6, :set_basket(4))]) == :reach_water
  expect advise(:basket, [(3, 3, :set_basket(1))]) == :widen_gaps
  expect advise(:current, [(3, 3, :set_basket(4))]) == :draw_current
  expect advise(:current, [dam, (3, 3, :set_basket(4))]) == :let_go
  expect advise(:flood, [(3, 3, :set_basket(4))]) == :dig_deep
  expect advise(:flood, lower_cut) == :fish_shallows
  expect advise(:marsh, [(3, 3, :set_basket(4))]) == :mend_shallows
}

test "eels that are shut in by dams aren't blamed on the baskets" {
  run = Outcome(samples.built([dam, (3, 3, :raise(2))]), :basket)
  expect run.years[0].swimming == 150
  expect for_miss(run, Miss { year: 0, goal: :breeders }) == :open_way
}

test "a short catch is blamed on the dams when the year ends with the way shut" {
  works: Works = [dam, (3, 3, :set_basket(6))]
  expect verdict(:drought, works) == (2, 22, blames_dams("summer and spring"))
  expect verdict(:drought, works + short_cut) == (2, 22, blames_dams("summer and spring"))
  expect verdict(:flood, works + short_cut) == (1, 22, blames_dams("summer, autumn and spring"))
  expect verdict(:basket, [dam, (3, 3, :raise(2)), (9, 3, :set_basket(4))])
    == (1, 0, blames_dams("summer, autumn, winter and spring"))
}

test "the same works win the big dry once the dam is removed" {
  run = Outcome(samples.built(short_cut + [(3, 3, :set_basket(6))]), :drought)
  expect run.miss is none and run.years.map(year => year.large_caught) == [39, 38, 41]
}

test "the dams aren't blamed with no basket, for too few breeders, or if the way opens again" {
  expect verdict(:basket, [dam, (3, 3, :raise(2))]) == (1, 0, Advice.set_basket.text())
  expect verdict(:flood, [dam, (3, 3, :set_basket(5))]) == (1, 22, Advice.let_go.text())
  expect verdict(:generations, [taller_dam, (3, 3, :set_basket(6))])
    == (5, 18, Advice.mend_shallows.text())
}

test "a creek that dries up by itself isn't blamed on dams" {
  expect verdict(:flood, [(3, 3, :set_basket(4))]) == (1, 8, Advice.dig_deep.text())
}

// In each of these years, two of the stranded eels are 7 cm thick.
test "a short catch is blamed on stranding if the lost catches would have made it up" {
  expect verdict(:marsh, [taller_dam, basket_past_marsh]) == (1, 23, Advice.mend_shallows.text())
  expect verdict(:generations, [dam, basket_past_marsh]) == (1, 19, Advice.mend_shallows.text())
}

test "stranding isn't blamed if too few of the stranded eels were lost catches" {
  // Nine are stranded, and only two are thicker than 6 cm.
  expect verdict(:marsh, [dam, basket_past_marsh]) == (1, 19, Advice.draw_current.text())

  // A 1 cm basket could hold all nine, but only four are large.
  expect verdict(:marsh, [dam, basket_past_marsh, (6, 6, :cut(1)), (6, 6, :set_basket(1))])
    == (1, 19, Advice.draw_current.text())

  // Four are stranded, and none is thicker than 5 cm.
  expect verdict(:marsh, [(3, 3, :set_basket(5))]) == (1, 23, Advice.draw_current.text())
}

// The year is three short, and of its stranded eels two are 7 cm thick and one is 6 cm.
test "any basket in the plan can make an eel a lost catch, even one that's out of the current" {
  works: Works = [taller_dam, (8, 3, :set_basket(6)), (17, 11, :cut(1))]
  expect verdict(:generations, works + [(17, 11, :set_basket(6))])
    == (1, 17, Advice.draw_current.text())
  expect verdict(:generations, works + [(17, 11, :set_basket(5))])
    == (1, 17, Advice.mend_shallows.text())
}

test "eels that die in a pond stay caught, add to the year's waste, and can lose a challenge" {
  works = lower_cut + samples.shallow_cut
  expect verdict(:generations, works) is none

  run = Outcome(samples.built(samples.drying_pond), :generations)
  expect run.seasons[4..8].map(one => one.died()) == [5, 0, 0, 1] and run.is_met(:waste, 1)
  expect run.seasons[12..16].map(one => one.died()) == [0, 0, 0, 10]
  expect run.years[3].stranded == 2 and run.years[3].large_caught == 36
  expect run.years == Outcome(samples.built(works), :generations).years
  expect verdict(:generations, samples.drying_pond) == (4, 12, Advice.dig_by_water.text())
}

test "waste is blamed on ponds only if their deaths outnumber both the stranded and the small" {
  nothing = Tally([], calendar.year(0))
  blame = [(5, 5), (6, 5), (5, 6), (6, 6), (7, 0), (0, 7)].map(
    ((stranded, small_caught)) => for_waste(Tally { ..nothing, stranded, small_caught }, 6)
  )
  expect blame
    == [:dig_by_water, :mend_shallows, :widen_gaps, :widen_gaps, :mend_shallows, :widen_gaps]
}

// The year that went hungry, counted from 1, its first hungry season, the eels eaten then, and the
// advice.
fn hunger(challenge: Challenge, works: Works) -> (Int, Season, Int, Advice)? {
  run = Outcome(samples.built(works), challenge)
  miss = try run.miss
  if miss.goal != :meals { return none }
  (miss.year + 1, (try run.food[miss.year].hunger).season, run.figure(miss), for_miss(run, miss))
}

test "hunger after eels were shared calls for a pond" {
  run = Outcome(samples.built(short_cut), :food)
  catches = Season.all.map(season => Tally(run.journeys, calendar.season(0, season)).large_caught)
  expect catches == [7, 16, 4, 5] and run.seasons[..3].sum(one => one.shared) == 11
  expect hunger(:food, short_cut) == (1, :winter, 4, :dig_pond)
}

test "hunger with nothing lost or shared calls for a larger catch, but not in the first summer" {
  works: Works = [dam, (3, 3, :set_basket(6)), (4, 4, :dig_pond)]
  expect Outcome(samples.built(works), :food).seasons[0].eaten == 5
  expect hunger(:food, works) == (3, :summer, 3, :catch_more)
}

test "eels that are washed out are neither waste nor breeders, and call for higher ground" {
  works = samples.two_baskets([(10, 6)])
  run = Outcome(samples.built(works), :lean)
  expect run.seasons[5].washed_out() == 9 and run.food[0].shared > 0
  expect run.figure(Miss { year: 1, goal: :waste }) == 2
  expect run.figure(Miss { year: 1, goal: :breeders }) == 49
  expect hunger(:lean, works) == (2, :winter, 5, :dig_higher)
}

test "deaths in a pond come first, even if eels were washed out too" {
  works = lower_cut + [(9, 3, :set_basket(5)), (9, 2, :dig_pond), (10, 6, :dig_pond)]
  so_far = Outcome(samples.built(works), :lean).seasons[..17]
  expect so_far.any(one => one.washed_out() > 0)
  expect hunger(:lean, works) == (5, :summer, 5, :dig_by_water)
}

expect in_words([:spring]) == "spring"

// Walks out from the lake over ground that's under water, without working out any current.
fn has_way_to_sea(plan: Plan, level: Level) -> Bool {
  var seen = Set<Cell>()
  var reached: List<Cell> = [wetland.inlet]
  while reached.pop() is some(cell) {
    if seen.has(cell) or plan.at(cell).floor() >= level.height { continue }
    if wetland.ground_at(cell) == :sea { return true }
    seen.add(cell)
    reached.append(grid.neighbors(cell))
  }

  false
}

fn place_in(ground: Ground, pick: u8) -> Cell {
  cells =
    List.filled_by(grid.cell_count, i => Cell(i)).filter(cell => wetland.ground_at(cell) == ground)
  cells[Int(pick) % cells.size]
}

// Scattered works seldom shut the way, so each plan starts with a dam in the river.
test "wherever dams stand, they're blamed for just the seasons with no way to the sea" (
  river_dam: (u8, Crest),
  creek_dam: (u8, Crest)?,
  basket: (u8, Gap)?,
  others: List<(Cell, Change)>,
  challenge: Challenge,
) {
  var changes: List<(Cell, Change)> = [(place_in(:river, river_dam.0), :raise(river_dam.1))]
  if creek_dam is some((pick, crest)) { changes.push((place_in(:creek, pick), :raise(crest))) }
  if basket is some((pick, gap)) { changes.push((place_in(:creek, pick), :set_basket(gap))) }
  plan = samples.scattered(changes + others)
  run = Outcome(plan, challenge)

  for year, weather in challenge.years() {
    shut = Season.all.filter(season => not has_way_to_sea(plan, weather.level(season)))
    for goal in Goal.all {
      // Advice on meals goes by the year's hungry season, so it needs one.
      if goal == :meals and run.food[year].hunger is none { continue }
      words = for_miss(run, Miss { year, goal }).text()
      is_blamed = goal == :harvest and not plan.baskets().is_empty() and shut.has(:spring)
      expect words.contains("dams stopped all the water") == is_blamed
      if is_blamed {
        expect Season.all.filter(season => words.contains(season.name)) == shut
      }
    }
  }
}

// So little water takes this way round the lake's corner that the basket's tag shows 0%.
fn backwater(gap: Gap) -> Works {
  [(0, 0, :cut(0)), (0, 1, :cut(0)), (1, 1, :cut(0)), (1, 1, :set_basket(gap))]
}

test "a basket that caught an eel in autumn was in the current, though its tag shows 0%" {
  run = Outcome(samples.built(backwater(4)), :basket)
  autumn = calendar.season(0, :autumn)
  expect run.world.water(autumn.start).percent(grid.cell_at(1, 1)) == 0
  expect Tally(run.journeys, autumn).caught() == 1 and run.years[0].stranded == 0
  expect verdict(:basket, backwater(4))
    == (
      1,
      2,
      "Eels follow the current. Send more of it to a basket with a dam or a short cut, or try other gaps.",
    )
}

test "a basket that shows 0% and caught nothing had no current" {
  words =
    "No current reached a basket in autumn, when most eels run. A channel needs water at both ends."
  expect verdict(:basket, backwater(6)) == (1, 0, words)
  expect verdict(:basket, [(0, 8, :cut(0)), (0, 8, :set_basket(4))]) == (1, 0, words)
}

// The basket catches an eel in year 1's autumn, and one in year 6, but not in its autumn.
test "a catch in another season or year doesn't put a basket in this autumn's current" {
  run = Outcome(samples.built(backwater(4)), :generations)
  expect run.years.map(year => year.caught()) == [1, 0, 0, 0, 0, 1]
  expect List.filled_by(6, year => for_miss(run, Miss { year, goal: :harvest }))
    == [:draw_current, :dig_deep, :fish_shallows, :reach_water, :fish_shallows, :reach_water]
}
