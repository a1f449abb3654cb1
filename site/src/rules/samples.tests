// Plans that several files' tests use.
import ./grid { Cell }
import ./plan { Plan }
import ./site { Change }

// A basket that could hold any eel, in a corner that no water reaches. It changes no journey.
pub const spare_basket: List<(Int, Int, Change)> = [(0, 12, :cut(1)), (0, 12, :set_basket(1))]

// Builds whatever isn't refused, as a player who clicked at random would.
pub fn scattered(changes: [(Cell, Change)]) -> Plan {
  var plan = Plan()
  for (cell, change) in changes {
    plan.apply(cell, change) catch _ { continue }
  }

  plan
}

// Each change has its column and its row, and none may be refused.
pub fn built(changes: [(Int, Int, Change)]) -> Plan {
  var plan = Plan()
  for (column, row, change) in changes {
    plan.apply(grid.cell_at(column, row), change) catch _ { panic("a change was refused") }
  }

  plan
}

pub const short_cut: List<(Int, Int, Change)> = [
  (5, 5, :cut(0)), (6, 5, :cut(0)), (7, 5, :cut(0)), (6, 5, :set_basket(5)),
]

pub const lower_cut: List<(Int, Int, Change)> = [
  (9, 7, :cut(0)), (10, 7, :cut(0)), (11, 7, :cut(0)), (10, 7, :set_basket(5)),
]

// A deep basket and one in the creek, with ponds at these places.
pub fn two_baskets(ponds: [(Int, Int)]) -> List<(Int, Int, Change)> {
  var works = lower_cut + [(3, 3, :set_basket(5))]
  for (column, row) in ponds { works.push((column, row, :dig_pond)) }

  works
}

// Its channel dries up in a drought, and so does a pond that has no other water.
pub const shallow_cut: List<(Int, Int, Change)> = [
  (5, 5, :cut(1)), (6, 5, :cut(1)), (7, 5, :cut(1)), (6, 5, :set_basket(5)),
]
