import ./challenge { Challenge }
import ./samples
import ./site { Change }

const dam: (Int, Int, Change) = (3, 5, :raise(2))

fn advise(challenge: Challenge, works: [(Int, Int, Change)]) -> Advice? {
  run = Outcome(samples.built(works), challenge)
  run.miss.map(miss => for_miss(run, miss))
}

test "the advice fits the mistake" {
  expect advise(:basket, []) == :set_basket
  expect advise(:basket, [(6, 6, :cut(1)), (6, 6, :set_basket(4))]) == :reach_water
  expect advise(:basket, [(3, 3, :set_basket(1))]) == :widen_gaps
  expect advise(:current, [(3, 3, :set_basket(4))]) == :draw_current
  expect advise(:current, [dam, (3, 3, :set_basket(4))]) == :let_go
  expect advise(:flood, [(3, 3, :set_basket(4))]) == :dig_deep
  expect advise(:flood, [
    (9, 7, :cut(0)), (10, 7, :cut(0)), (11, 7, :cut(0)), (10, 7, :set_basket(5)),
  ]) == :fish_shallows
  expect advise(:marsh, [(3, 3, :set_basket(4))]) == :mend_shallows
}

test "eels that are shut in by dams aren't blamed on the baskets" {
  run = Outcome(samples.built([dam, (3, 3, :raise(2))]), :basket)
  expect run.years[0].swimming == 150
  expect for_miss(run, Miss { year: 0, goal: :breeders }) == :open_way
}
