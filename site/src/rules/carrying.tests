import ./advice
import ./challenge { Challenge, Miss }
import ./food { Hunger }
import ./outcome { Outcome }
import ./pond { Condition, Stock }
import ./samples

fn try_ponds(challenge: Challenge, places: [(Int, Int)]) -> Outcome {
  Outcome(samples.built(samples.two_baskets(places)), challenge)
}

// Each season that began with some carrying, counted from 0, with what each pond gained or lost.
fn moves(run: Outcome) -> List<(Int, List<Int>)> {
  List
    .filled_by(run.seasons.size, i => {
      (i, run.seasons[i].ponds.map(one => one.carried_in - one.carried_out))
    })
    .filter(((_, changes)) => changes.any(change => change != 0))
}

// How many were caught, eaten and shared, and how many are still in ponds.
fn totals(run: Outcome) -> (Int, Int, Int, Int) {
  (
    run.years.sum(year => year.large_caught),
    run.food.sum(year => year.eaten),
    run.food.sum(year => year.shared),
    run.food[run.food.size - 1].in_ponds,
  )
}

fn expect_hunger_after_a_flood(run: Outcome) {
  miss = Miss { year: 1, goal: :meals }
  expect run.miss == miss and run.food[1].hunger == Hunger { season: :winter, eaten: 5 }
  expect advice.for_miss(run, miss) == :dig_higher
}

test "a lone pond's eels have nowhere to go" {
  run = try_ponds(:lean, [(10, 6)])
  expect moves(run).is_empty() and run.seasons[5].washed_out() == 9
  expect_hunger_after_a_flood(run)
}

test "a sound pond that touches no basket saves a flooded one's eels, and wins the lean years" {
  run = try_ponds(:lean, [(9, 4), (10, 6)])
  expect run.world.plan.days_left() == 14 and run.miss is none
  expect moves(run) == [(5, [9, -9]), (13, [8, -8])]
  expect run.seasons[5..7].map(one => Int(one.ponds[0].eels)) == [9, 8]
  expect totals(run) == (197, 144, 46, 7)
}

test "eels go to the first sound pond in reading order, and not to the nearest" {
  run = try_ponds(:lean, [(10, 6), (9, 4), (5, 4)])
  expect moves(run) == [(5, [9, 0, -9]), (13, [8, 0, -8])]
  expect run.seasons.all(one => one.ponds[1].eels == 0)
  expect totals(run) == (197, 144, 46, 7)
}

test "in an old challenge, eels are carried from a dry pond and then from a flooded one" {
  run = try_ponds(:flood, [(3, 2), (9, 4)])
  (spring, autumn) = (run.seasons[3].ponds, run.seasons[5].ponds)
  expect moves(run) == [(3, [-3, 3]), (5, [-1, 1])]
  expect spring[0].condition == :dry and spring[1].eels == 1
  expect autumn[0].condition == :flooded and autumn[1].kept() == 2
  expect run.food.all(year => year.died == 0 and year.washed_out == 0)
  expect totals(run) == (102, 72, 21, 9)
}

test "carried eels are washed out of their new pond if no pond is sound" {
  run = try_ponds(:lean, [(4, 6), (10, 8)])
  expect moves(run)[0] == (4, [8, -8])
  expect run.seasons[5].ponds.all(one => one.condition == :flooded)
  expect run.seasons[5].ponds.map(one => Int(one.washed_out())) == [8, 0]
  expect_hunger_after_a_flood(run)
}

// As year 2's autumn begins, the pond at (4, 4) holds 5, and the one at (10, 6) is flooded with 10.
test "a flooded pond's eels fill a sound one to 10, and the rest need another or are washed out" {
  two = try_ponds(:lean, [(4, 4), (10, 6)])
  expect moves(two)[0] == (5, [5, -5]) and two.seasons[5].ponds[0].kept() == 10
  expect two.seasons[5].washed_out() == 5

  three = try_ponds(:lean, [(4, 4), (9, 4), (10, 6)])
  expect moves(three)[0] == (5, [5, 5, -10]) and three.seasons[5].washed_out() == 0
}

// Year 2 floods the marsh in summer, and the flats from autumn until spring.
test "eels can be carried again, but aren't taken back when their old pond recovers" {
  run = try_ponds(:lean, [(2, 2), (9, 4), (10, 8)])
  expect moves(run).filter(((season, _)) => season < 8) == [(4, [8, 0, -8]), (5, [-8, 8, 0])]
  expect run.seasons[7].ponds.map(one => (one.condition, Int(one.kept())))
    == [(:sound, 0), (:sound, 7), (:flooded, 0)]
}

test "carrying changes no journey, and no count of eels caught, escaped, stranded or swimming" {
  for challenge in [Challenge.flood, :lean] {
    (run, pondless) = (try_ponds(challenge, [(3, 2), (9, 4), (10, 6)]), try_ponds(challenge, []))
    expect not moves(run).is_empty() and run.years == pondless.years
    expect run.journeys.map(one => one.moves) == pondless.journeys.map(one => one.moves)
  }
}

// What each pond holds after the carrying, how many died in it, and how many were washed out.
fn after_carrying(before: [(Condition, Stock)]) -> List<(Int, Int, Int)> {
  var ponds = List.filled_by(before.size, cell => {
    (condition, leftover) = before[cell]
    Pond { cell, condition, leftover, eels: if condition == :sound { leftover } else { 0 } }
  })

  carry(edit ponds)
  ponds.map(one => (Int(one.eels), Int(one.died()), Int(one.washed_out())))
}

expect after_carrying([]).is_empty()

test "eels that would overfill the first sound pond go to the next" {
  expect after_carrying([(:sound, 10), (:sound, 7), (:flooded, 9), (:sound, 1), (:sound, 0)])
    == [(10, 0, 0), (10, 0, 0), (0, 0, 0), (7, 0, 0), (0, 0, 0)]
}

test "when there isn't room for all, the first failing pond's eels get it, and the rest are lost" {
  expect after_carrying([(:flooded, 4), (:sound, 4), (:dry, 5)])
    == [(0, 0, 0), (10, 0, 0), (0, 3, 0)]
  expect after_carrying([(:dry, 4), (:flooded, 5), (:sound, 7)])
    == [(0, 1, 0), (0, 0, 5), (10, 0, 0)]
}
