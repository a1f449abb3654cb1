import ./calendar { Period, Weather }
import ./grid { Cell }
import ./plan { Plan }
import ./samples
import ./site { Change, Gap }

// The dam sends every eel through the one basket.
fn blockade(gap: Gap) -> List<Journey> {
  plan = samples.built([(3, 5, :raise(2)), (3, 3, :set_basket(gap))])
  journeys(World(plan, [:gentle, :gentle]))
}

test "left alone in a gentle year, none of the 150 eels is caught or stranded" {
  tally = Tally(journeys(World(Plan(), [:gentle])), calendar.year(0))
  expect (tally.entered, tally.caught(), tally.stranded) == (150, 0, 0)
  expect tally.escaped() + tally.swimming == 150
}

test "each season gets its own share of the year's eels" {
  all = journeys(World(Plan(), [:gentle]))
  expect Season.all.map(season => Tally(all, calendar.season(0, season)).entered)
    == [30, 72, 30, 18]
}

// A run gives each eel a generator of its own, which the tests of single journeys don't.
test "a run's eels of every size divide between creek and river as the water does" {
  world = World(Plan(), List.filled(20, Weather.gentle))
  all = journeys(world)
  creek = grid.cell_at(3, 3)
  for girth in 2..=7 {
    eels = all.filter(one => one.girth == girth)
    in_creek = eels.count(one => one.moves.any(move => move.to == creek))

    // With 500 eels, that's three standard deviations.
    expect (F64(in_creek) / F64(eels.size) - world.water(0).share(creek)).abs() < 0.06
  }
}

test "each centimeter of gap lets a sixth of the eels go" {
  fine = Tally(blockade(2), calendar.year(0))
  expect (fine.large_caught, fine.small_caught, fine.escaped(), fine.stranded) == (75, 50, 25, 0)
  wide = Tally(blockade(6), calendar.year(0))
  expect (wide.large_caught, wide.large_escaped, wide.small_escaped) == (25, 50, 75)
}

test "fewer eels come after a year with too few breeders" {
  expect Tally(blockade(6), calendar.year(1)).entered == 150
  expect Tally(blockade(5), calendar.year(1)).entered == 27 + 66 + 27 + 16
  expect Tally(blockade(4), calendar.year(1)).entered == 75
}

test "the tally agrees with someone who counts each move as it's made" (
  changes: List<(Cell, Change)>,
  weather: Weather,
  tick: u8,
) {
  all = journeys(World(samples.scattered(changes), [weather]))
  var entered = 0, caught = 0, escaped = 0, stranded = 0, large_caught = 0, large_escaped = 0
  for one in all {
    for i, move in one.moves {
      if one.entered + i >= tick { break }
      if i == 0 { entered += 1 }
      if move.fate == :caught { caught += 1 }
      if move.fate == :escaped { escaped += 1 }
      if move.fate == :stranded { stranded += 1 }
      if move.fate == :caught and one.girth >= 5 { large_caught += 1 }
      if move.fate == :escaped and one.girth >= 5 { large_escaped += 1 }
    }
  }

  tally = Tally(all, Period { start: 0, end: tick })
  expect (tally.entered, tally.caught(), tally.escaped()) == (entered, caught, escaped)
  expect (tally.stranded, tally.swimming) == (stranded, entered - caught - escaped - stranded)
  expect (tally.large_caught, tally.large_escaped) == (large_caught, large_escaped)
}
