import ./calendar { Weather }
import ./challenge { Challenge }
import ./grid { cell_at }
import ./migration
import ./samples { Works, short_cut }
import ./site { Change, Crest, Gap, Site }
import ./wetland

fn marks(works: Works, weather: Weather, period: Period = calendar.year(0)) -> Marks {
  world = World(samples.built(works), [weather])
  Marks(world, migration.journeys(world), period)
}

test "a season's catch is marked at its basket" {
  autumn =
    marks([(3, 5, :raise(2)), (3, 3, :set_basket(4))], :gentle, period: calendar.season(0, :autumn))
  expect autumn.caught[cell_at(3, 3)] == 36 and autumn.caught.sum() == 36
}

test "when high water falls, eels are stranded in the marsh and nowhere else" {
  found = marks([], :wet)
  expect found.stranded.sum() > 0
  for cell, count in found.stranded { expect count == 0 or wetland.ground_at(cell) == :marsh }
}

test "only a flood sweeps eels past, over a deep basket, a dam or the flats" {
  works: Works = [(3, 5, :raise(2)), (3, 3, :cut(0)), (3, 3, :set_basket(4))]
  expect marks(works, :wet).swept.sum() == 0
  swept = marks(works, :flood).swept
  places = [cell_at(3, 3), cell_at(3, 5)]
  expect places.all(cell => swept[cell] > 0)
  for cell, count in swept {
    expect count == 0 or places.has(cell) or wetland.ground_at(cell) == :flat
  }
}

test "an eel that slipped through a working basket wasn't swept past it" {
  world = World(samples.built([(3, 3, :set_basket(6))]), [:flood])
  met = migration.journeys(world).filter(one => one.moves.any(move => move.to == cell_at(3, 3)))
  expect met.size > 0 and met.all(one => swept_at(world, one) is none)
}

test "a sweep is shown in the season of its flood, even if the eel gets to sea later" {
  swept = calendar.Season.all.map(season => {
    marks(samples.spare_basket, :stormy, period: calendar.season(0, season)).swept.sum()
  })

  expect swept.map(count => count > 0) == [false, true, false, false]
}

// The eels that were swept past in all of "The big wet", and those of them at (6, 5).
fn swept_in_big_wet(works: Works) -> (Int, Int) {
  world = World(samples.built(works), Challenge.flood.years())
  swept = Marks(world, migration.journeys(world), Period { start: 0, end: world.end() }).swept
  (swept.sum(), swept[cell_at(6, 5)])
}

test "only an eel that one of the plan's baskets could hold is swept past" {
  expect swept_in_big_wet([]) == (0, 0)
  expect swept_in_big_wet(short_cut) == (32, 17)
  expect swept_in_big_wet(short_cut + [(6, 5, :set_basket(6)), (3, 3, :set_basket(4))]) == (36, 26)
}

test "small eels are swept past too, if a basket anywhere is fine enough to hold them" {
  expect swept_in_big_wet(samples.spare_basket) == (79, 0)
}

// The README's rule for who is swept past, where and when, followed word by word.
fn plain_sweeps(world: World, journeys: [Journey], period: Period) -> List<Int> {
  var counts = List.filled(cell_count, 0)
  gaps = world.plan.baskets().filter_map(cell => world.plan.at(cell).basket)
  for one in journeys.filter(one => one.fate() == :escaped) {
    if not gaps.any(gap => one.girth > gap) { continue }
    visits = List.filled_by(one.moves.size, i => {
      (cell, tick) = (one.moves[i].to, one.entered + i)
      Visit { cell, tick, site: world.plan.at(cell), is_flood: world.level(tick) == :flood }
    })

    at_baskets = visits.filter(visit => visit.site.basket is not none)
    if not at_baskets.all(visit => visit.is_flood and visit.site.stonework == :channel(0)) {
      continue
    }

    in_flood = visits.filter(visit => visit.is_flood)
    at_dams = in_flood.filter(visit => visit.site.stonework is :dam(_))
    on_flats = in_flood.filter(visit => {
      Site { ..visit.site, has_pond: false } == Site { ground: :flat }
    })

    first = (at_baskets + at_dams + on_flats).first() else continue
    if period.start <= first.tick < period.end { counts[first.cell] += 1 }
  }

  counts
}

data Visit { cell: Cell, tick: Int, site: Site, is_flood: Bool }

// Each plan starts with a dam and a deep basket on one route, so that some eels cross both.
// A second basket, which no eel meets, may be finer or wider.
test "the swept marks agree with a plain reading of the rule" (
  crest: Crest,
  gap: Gap,
  spare_gap: Gap?,
  others: List<(Cell, Change)>,
  is_stormy: Bool,
) {
  var works: List<(Cell, Change)> = [
    (cell_at(3, 3), :raise(crest)),
    (cell_at(9, 3), :cut(0)),
    (cell_at(9, 3), :set_basket(gap)),
    (cell_at(0, 12), :cut(1)),
  ]
  if spare_gap is some(spare) { works.push((cell_at(0, 12), :set_basket(spare))) }
  world = World(samples.scattered(works + others), [if is_stormy { :stormy } else { :flood }])
  journeys = migration.journeys(world)
  for season in calendar.Season.all {
    period = calendar.season(0, season)
    expect Marks(world, journeys, period).swept == plain_sweeps(world, journeys, period)
  }
}
