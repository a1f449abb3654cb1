import ./grid { cell_at }

const lake = cell_at(1, 4)
const river = cell_at(3, 5)
const creek = cell_at(3, 3)
const flat = cell_at(3, 4)
const rise = cell_at(6, 6)

test "work costs a day for each step of stone, and four for a basket" {
  var plan = Plan()
  plan.apply(rise, :cut(1))
  expect plan.days_left() == 37
  plan.apply(rise, :cut(0))
  expect plan.days_left() == 36
  plan.apply(river, :raise(3))
  expect plan.days_left() == 33
  plan.apply(rise, :set_basket(4))
  plan.apply(rise, :set_basket(5))
  expect plan.days_left() == 29
}

test "clearing takes the basket first, and gives the days back" {
  var plan = Plan()
  plan.apply(rise, :cut(0))
  plan.apply(rise, :set_basket(4))
  plan.apply(rise, :clear)
  expect plan.at(rise) == Site { ground: :rise, stonework: :channel(0) }
  plan.apply(rise, :clear)
  expect plan == Plan()
}

test "work that doesn't suit its place is refused" {
  var plan = Plan()
  expect plan.apply(lake, :raise(2)) fails Refusal.open_water
  expect plan.apply(creek, :cut(1)) fails Refusal.deep_enough
  expect plan.apply(flat, :raise(3)) fails Refusal.high_enough
  expect plan.apply(flat, :set_basket(4)) fails Refusal.needs_channel
  expect plan.apply(river, :set_basket(4)) fails Refusal.river_too_wide
  plan.apply(creek, :raise(2))
  expect plan.apply(creek, :set_basket(4)) fails Refusal.occupied
  expect plan.apply(creek, :cut(0)) fails Refusal.occupied
}

test "the last work day can be spent, and no more" {
  var plan = Plan()
  for column in 4..14 { plan.apply(cell_at(column, 4), :cut(0)) }

  expect plan.days_left() == 0
  expect plan.apply(creek, :cut(0)) fails Refusal.no_work_left
}

test "a pond takes 3 days on marsh or flats and 6 on a stony rise, and clearing gives them back" {
  var plan = Plan()
  plan.apply(cell_at(4, 4), :dig_pond)
  expect plan.days_left() == 34
  plan.apply(cell_at(3, 2), :dig_pond)
  expect plan.days_left() == 31
  plan.apply(cell_at(10, 8), :dig_pond)
  expect plan.days_left() == 28
  expect plan.ponds() == [cell_at(3, 2), cell_at(4, 4), cell_at(10, 8)]
  plan.apply(cell_at(4, 4), :clear)
  expect plan.days_left() == 34 and plan.at(cell_at(4, 4)) == Site { ground: :rise }
}

test "a pond needs bare land, and nothing can be built on it" {
  var plan = Plan()
  expect plan.apply(lake, :dig_pond) fails Refusal.open_water
  expect plan.apply(creek, :dig_pond) fails Refusal.needs_land
  expect plan.apply(river, :dig_pond) fails Refusal.needs_land
  plan.apply(rise, :cut(1))
  expect plan.apply(rise, :dig_pond) fails Refusal.occupied
  plan.apply(cell_at(9, 1), :raise(3))
  expect plan.apply(cell_at(9, 1), :dig_pond) fails Refusal.occupied
  for cell in [cell_at(4, 4), cell_at(10, 8)] {
    plan.apply(cell, :dig_pond)
    for change in [Change.cut(0), :raise(3), :set_basket(4), :dig_pond] {
      expect plan.apply(cell, change) fails Refusal.occupied
    }
  }
}
