import ./calendar { Weather }
import ./grid { cell_at }
import ./migration
import ./samples { Works, short_cut }
import ./site { Change, Gap }

fn run(works: Works, years: [Weather] = [:gentle, :gentle, :dry]) -> List<Meals> {
  world = World(samples.built(works), years)
  by_season(world, migration.journeys(world))
}

// How many were eaten, how many were shared, and how many are still in ponds.
fn totals(seasons: [Meals]) -> (Int, Int, Int) {
  (
    seasons.sum(one => one.eaten),
    seasons.sum(one => one.shared),
    seasons[seasons.size - 1].in_ponds(),
  )
}

test "with no pond, people eat 6 of a season's catch and share the rest" {
  year = run(short_cut)[..4]
  expect year.map(one => (one.eaten, one.shared)) == [(6, 1), (6, 10), (4, 0), (5, 0)]
}

test "a pond keeps autumn's eels through winter and spring" {
  seasons = run(short_cut + [(6, 4, :dig_pond)])
  expect seasons[..4].map(one => one.in_ponds()) == [1, 10, 8, 7]
  expect totals(seasons) == (72, 22, 10)
}

test "the first pond in reading order is filled first and emptied first, whichever was dug first" {
  seasons = run(short_cut + [(7, 4, :dig_pond), (6, 4, :dig_pond)])
  expect seasons[1].ponds.map(one => (one.cell, Int(one.eels)))
    == [(cell_at(6, 4), 4), (cell_at(7, 4), 7)]
  expect seasons[3].ponds.map(one => Int(one.eels)) == [1, 7]
  expect totals(seasons) == (72, 12, 20)
}

test "a pond that touches no basket stays empty" {
  expect totals(run(short_cut + [(4, 4, :dig_pond)])) == totals(run(short_cut))
}

// The first pond touches both baskets, and the second only the later one.
test "the first basket in reading order gets the room in a pond that two of them touch" {
  ponds = [cell_at(4, 1), cell_at(5, 1)].map(cell => Pond {
    cell,
    condition: :sound,
    leftover: 0,
    eels: 0,
  })

  var caught = List.filled(cell_count, 0)
  caught[cell_at(4, 2)] = 10
  caught[cell_at(5, 2)] = 10
  meals = serve(ponds, caught)
  expect (meals.eaten, meals.shared) == (6, 0) and meals.ponds.map(one => Int(one.eels)) == [4, 10]
}

data PlainSeason {
  carried_out: List<Int>,
  at_start: List<Int>,
  held: List<Int>,
  eaten: Int,
  shared: Int,
  died: Int,
  washed_out: Int,
}

// The README's rules for ponds and meals, followed word by word and an eel at a time.
fn plain_seasons(world: World, journeys: [Journey]) -> List<PlainSeason> {
  cells = List.filled_by(cell_count, i => Cell(i))
  ponds = cells.filter(cell => world.plan.at(cell).has_pond)
  var held = List.filled(cell_count, 0), seasons = List<PlainSeason>()
  for start in 0..world.end() by 48 {
    water = world.water(start)
    sound = ponds.filter(cell => {
      not water.is_wet(cell)
        and cells.any(other => grid.are_touching(cell, other) and water.is_wet(other))
    })

    var carried_out = List.filled(cell_count, 0), died = 0, washed_out = 0
    for cell in ponds.filter(cell => not sound.has(cell)) {
      for _ in 0..replace(edit held[cell], 0) {
        match sound.first_where(other => held[other] < 10) {
          some(other) => {
            held[other] += 1
            carried_out[cell] += 1
          }
          none if water.is_wet(cell) => washed_out += 1
          none => died += 1
        }
      }
    }

    at_start = ponds.map(cell => held[cell])
    var eaten = 0, shared = 0
    large_catch = journeys.filter(one => {
      one.girth >= 5 and one.fate() == :caught and start <= one.end() - 1 < start + 48
    })

    for basket in large_catch.map(one => one.last_cell()).sorted() {
      match sound.first_where(cell => grid.neighbors(basket).has(cell) and held[cell] < 10) {
        some(cell) => held[cell] += 1
        none if eaten < 6 => eaten += 1
        none => shared += 1
      }
    }

    while eaten < 6 and ponds.first_where(cell => held[cell] > 0) is some(cell) {
      held[cell] -= 1
      eaten += 1
    }

    seasons.push(PlainSeason {
      carried_out: ponds.map(cell => carried_out[cell]),
      at_start,
      held: ponds.map(cell => held[cell]),
      eaten,
      shared,
      died,
      washed_out,
    })
  }

  seasons
}

// These are beside the baskets below. Some dry up, some flood, some do both and some neither.
const pond_places: List<(Int, Int)> = [
  (3, 2), (3, 4), (4, 4), (4, 3), (4, 1), (3, 1), (10, 6), (11, 6), (10, 8), (11, 8),
]

type PondPlace = Int where 0 <= it < 10
type Years = List<Weather> where it.size <= 3

// Scattered ponds seldom touch a basket, so each plan starts with some that do.
test "the meals and the ponds agree with a plain reading of the rules" (
  gaps: (Gap, Gap),
  has_lower_cut: Bool,
  places: (PondPlace, PondPlace, List<PondPlace>),
  others: List<(Cell, Change)>,
  later_years: Years,
) {
  var works: Works = [(3, 3, :set_basket(gaps.0)), (4, 2, :set_basket(gaps.1))]
  if has_lower_cut { works.extend(samples.lower_cut) }
  for place in [places.0, places.1] + places.2 {
    works.push((pond_places[place].0, pond_places[place].1, :dig_pond))
  }

  changes = works.map(((column, row, change)) => (cell_at(column, row), change))
  world = World(samples.scattered(changes + others), [Weather.wet, :stormy] + later_years)
  journeys = migration.journeys(world)
  found = by_season(world, journeys).map(one => PlainSeason {
    carried_out: one.ponds.map(held => Int(held.carried_out)),
    at_start: one.ponds.map(held => Int(held.kept())),
    held: one.ponds.map(held => Int(held.eels)),
    eaten: one.eaten,
    shared: one.shared,
    died: one.died(),
    washed_out: one.washed_out(),
  })

  expect found == plain_seasons(world, journeys)
}
