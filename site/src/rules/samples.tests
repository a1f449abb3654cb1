// Plans that several files' tests use.
import ./grid { Cell }
import ./plan { Plan }
import ./site { Bed, Change }

// A change, with its column and its row.
pub type Work = (Int, Int, Change)
pub type Works = List<Work>

// Builds the works in order. None may be refused.
pub fn built(works: Works) -> Plan {
  var plan = Plan()
  for (column, row, change) in works {
    plan.apply(grid.cell_at(column, row), change) catch _ { panic("a change was refused") }
  }

  plan
}

// Builds whatever isn't refused, as a player who clicked at random would.
pub fn scattered(changes: [(Cell, Change)]) -> Plan {
  var plan = Plan()
  for (cell, change) in changes {
    plan.apply(cell, change) catch _ { continue }
  }

  plan
}

// A channel three cells long, with a 5 cm basket in its middle, at this place.
fn channel_with_basket(column: Int, row: Int, bed: Bed) -> Works {
  [
    (column - 1, row, :cut(bed)),
    (column, row, :cut(bed)),
    (column + 1, row, :cut(bed)),
    (column, row, :set_basket(5)),
  ]
}

// These are deep channels across the river's first bend and its second.
pub const short_cut: Works = channel_with_basket(6, 5, bed: 0)
pub const lower_cut: Works = channel_with_basket(10, 7, bed: 0)

// This takes the same way as `short_cut`, but dries up in a drought.
pub const shallow_cut: Works = channel_with_basket(6, 5, bed: 1)

// The pond at (6, 4) has only the shallow channel's water, so a drought leaves it dry.
pub const drying_pond: Works = lower_cut + shallow_cut + [(6, 4, :dig_pond)]

// A basket that could hold any eel, in a corner that no water reaches. It changes no journey.
pub const spare_basket: Works = [(0, 12, :cut(1)), (0, 12, :set_basket(1))]

// A deep basket and one in the creek, with ponds at these places.
pub fn two_baskets(ponds: [(Int, Int)]) -> Works {
  var works = lower_cut + [(3, 3, :set_basket(5))]
  for (column, row) in ponds { works.push((column, row, :dig_pond)) }

  works
}
