// Everything that the player has built.
import ./grid { Cell, cell_count }
import ./site { Change, Gap, Refusal, Site }
import ./wetland

pub const work_days = 40

pub type Plan { sites: List<Site> }
  claim @sites.size == cell_count
  claim every cell: Cell { @sites[cell].ground == wetland.ground_at(cell) }
  claim every one in @sites { one.is_sound() }
  claim @sites.sum(one => one.cost()) <= work_days

pub fn Plan.new() -> Plan {
  var sites = List<Site>()
  for cell in 0..cell_count { sites.push(Site { ground: wetland.ground_at(cell) }) }

  Plan { sites }
}

pub fn Plan.at(self, cell: Cell) -> Site { @sites[cell] }

pub fn Plan.days_left(self) -> Int {
  claim result >= 0

  // No day goes missing, so a change that's refused for want of days really didn't fit.
  claim @sites.sum(one => one.cost()) + result == 40

  work_days - @sites.sum(one => one.cost())
}

pub fn Plan.apply(edit self, cell: Cell, change: Change) fails Refusal {
  spec site = (old self).at(cell)
  claim succeeds
    == (site.after(change) returns built and built.cost() - site.cost() <= (old self).days_left())
  claim if succeeds { @at(cell) == site.after(change) }
  claim if fails { identical(self, old self) }
  claim every other: Cell { other == cell or @at(other) == (old self).at(other) }

  changed = @sites[cell].after(change)
  if changed.cost() - @sites[cell].cost() > @days_left() { fail Refusal.no_work_left }
  @sites[cell] = changed
}

// The days that a change would take, or none if it would be refused.
pub fn Plan.price(self, cell: Cell, change: Change) -> Int? {
  var trial = copy self
  trial.apply(cell, change) catch _ { return none }
  @days_left() - trial.days_left()
}

pub fn Plan.baskets(self) -> List<Cell> {
  claim every cell: Cell { result.has(cell) == (@at(cell).basket is not none) }

  List.filled_by(cell_count, i => Cell(i)).filter(cell => @at(cell).basket is not none)
}

// They're in reading order.
pub fn Plan.ponds(self) -> List<Cell> {
  claim every cell: Cell { result.has(cell) == @at(cell).has_pond }
  claim every i in 1..result.size { result[i - 1] < result[i] }

  List.filled_by(cell_count, i => Cell(i)).filter(cell => @at(cell).has_pond)
}

// Whether an eel this thick is thicker than the gaps of at least one basket, wherever that is.
pub spec fn Plan.could_hold(self, girth: Int) -> Bool {
  any cell: Cell { @at(cell).basket is some(gap) and girth > gap }
}

// An eel that slips through this gap would slip through every basket. It's none with no basket.
pub fn Plan.finest_gap(self) -> Gap? {
  claim if result is not none {
    any cell: Cell { @at(cell).basket == result }
  }

  claim every cell: Cell {
    if @at(cell).basket is some(gap) { result is some(finest) and finest <= gap }
  }

  @sites.filter_map(one => one.basket).min()
}
