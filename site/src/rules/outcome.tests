import ./grid
import ./wetland
import ./samples { Works, lower_cut, shallow_cut, short_cut, two_baskets }

const creek_basket: Works = [(3, 3, :set_basket(4))]
const dam_and_basket: Works = [(3, 5, :raise(2)), (3, 3, :set_basket(6))]
const marsh_drains: Works = [(7, 2, :cut(1)), (10, 2, :cut(1)), (11, 2, :cut(1)), (12, 2, :cut(1))]
const marsh_dams: Works = [(6, 1, :raise(3)), (7, 1, :raise(3))]
const lean_works: Works = two_baskets([(4, 4)])

fn miss(challenge: Challenge, works: Works) -> Miss? {
  Outcome(samples.built(works), challenge).miss
}

test "no challenge is won by building nothing" {
  for challenge in Challenge.all {
    expect miss(challenge, []) == Miss { year: 0, goal: :harvest }
  }
}

test "every challenge can be won" {
  expect miss(:basket, creek_basket) is none
  expect miss(:current, dam_and_basket) is none
  expect miss(:drought, short_cut) is none
  expect miss(:flood, two_baskets([])) is none
  expect miss(:marsh, creek_basket + marsh_drains + marsh_dams) is none
  expect miss(:generations, lower_cut + shallow_cut) is none
  expect miss(:food, short_cut + [(6, 4, :dig_pond)]) is none
  expect miss(:food, short_cut + [(6, 4, :dig_pond), (7, 4, :dig_pond)]) is none
  expect miss(:lean, lean_works) is none
}

test "a pond on a stony rise feeds people through the lean years" {
  run = Outcome(samples.built(lean_works), :lean)
  expect run.years.sum(year => year.large_caught) == 197
  expect run.food.sum(year => year.eaten) == 144 and run.food.sum(year => year.shared) == 46
  expect run.food[5].in_ponds == 7
}

test "hunger loses only the challenges that ask for meals" {
  run = Outcome(samples.built(short_cut), :drought)
  expect run.food[0].hunger is not none and run.miss is none
  expect miss(:food, short_cut) == Miss { year: 0, goal: :meals }
}

test "each challenge defeats the simple plan that it's meant to improve on" {
  expect miss(:current, creek_basket) == Miss { year: 0, goal: :harvest }
  expect miss(:drought, dam_and_basket) == Miss { year: 1, goal: :harvest }
  expect miss(:flood, short_cut) == Miss { year: 1, goal: :harvest }
  expect miss(:marsh, creek_basket) == Miss { year: 0, goal: :waste }
}

test "taking every large eel loses" {
  expect miss(:basket, creek_basket + [(3, 5, :raise(2))]) == Miss { year: 0, goal: :breeders }
}

test "the first challenge is won by doing as it says, anywhere in the creek" {
  for cell in 0..grid.cell_count {
    if wetland.ground_at(cell) != :creek { continue }
    expect Outcome(samples.scattered([(cell, :set_basket(4))]), :basket).miss is none
  }
}
