import ./grid
import ./wetland
import ./samples
import ./site { Bed, Change, Gap }

type Works = List<(Int, Int, Change)>

const creek_basket: Works = [(3, 3, :set_basket(4))]
const dam_and_basket: Works = [(3, 5, :raise(2)), (3, 3, :set_basket(6))]
const marsh_drains: Works = [(7, 2, :cut(1)), (10, 2, :cut(1)), (11, 2, :cut(1)), (12, 2, :cut(1))]
const marsh_dams: Works = [(6, 1, :raise(3)), (7, 1, :raise(3))]

// A channel three cells long, with a basket in the middle.
fn short_cut(column: Int, row: Int, bed: Bed, gap: Gap) -> Works {
  [
    (column - 1, row, :cut(bed)),
    (column, row, :cut(bed)),
    (column + 1, row, :cut(bed)),
    (column, row, :set_basket(gap)),
  ]
}

fn miss(challenge: Challenge, works: Works) -> Miss? {
  Outcome(samples.built(works), challenge).miss
}

test "no challenge is won by building nothing" {
  for challenge in Challenge.all {
    expect miss(challenge, []) == Miss { year: 0, goal: :harvest }
  }
}

test "every challenge can be won" {
  expect miss(:basket, creek_basket) is none
  expect miss(:current, dam_and_basket) is none
  expect miss(:drought, short_cut(6, 5, bed: 0, gap: 5)) is none
  expect miss(:flood, short_cut(10, 7, bed: 0, gap: 5) + [(3, 3, :set_basket(5))]) is none
  expect miss(:marsh, creek_basket + marsh_drains + marsh_dams) is none
  expect miss(:generations, short_cut(10, 7, bed: 0, gap: 5) + short_cut(6, 5, bed: 1, gap: 5))
    is none
}

test "each challenge defeats the simple plan that it's meant to improve on" {
  expect miss(:current, creek_basket) == Miss { year: 0, goal: :harvest }
  expect miss(:drought, dam_and_basket) == Miss { year: 1, goal: :harvest }
  expect miss(:flood, short_cut(6, 5, bed: 0, gap: 5)) == Miss { year: 1, goal: :harvest }
  expect miss(:marsh, creek_basket) == Miss { year: 0, goal: :waste }
}

test "taking every large eel loses" {
  expect miss(:basket, creek_basket + [(3, 5, :raise(2))]) == Miss { year: 0, goal: :breeders }
}

test "the first challenge is won by doing as it says, anywhere in the creek" {
  for cell in 0..grid.cell_count {
    if wetland.ground_at(cell) != :creek { continue }
    expect Outcome(samples.scattered([(cell, :set_basket(4))]), :basket).miss is none
  }
}
