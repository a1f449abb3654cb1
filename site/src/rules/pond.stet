// A holding pond, and how the water around it decides whether it can keep eels.
import ./grid { Cell }
import ./water { Water }

pub const capacity = 10

pub type Stock = Int where 0 <= it <= capacity

pub table Condition | label: Str {
  sound             | "Sound"
  dry               | "Dry"
  flooded           | "Flooded"
}

pub fn condition(water: Water, cell: Cell) -> Condition {
  spec is_near_water = any other: Cell { grid.are_touching(cell, other) and water.is_wet(other) }
  claim (result == :flooded) == water.is_wet(cell)
  claim (result == :dry) == (not water.is_wet(cell) and not is_near_water)

  if water.is_wet(cell) { return :flooded }
  if grid.neighbors(cell).any(other => water.is_wet(other)) { :sound } else { :dry }
}

// A pond in one season. It had `leftover` eels when the last season ended, some may have been
// carried in or out as this one began, and it now has `eels`.
pub data Pond {
  cell: Cell,
  condition: Condition,
  leftover: Stock,
  carried_in: Stock = 0,
  carried_out: Stock = 0,
  eels: Stock,
}
  where if condition == :sound {
    carried_out == 0 and leftover + carried_in <= capacity
  } else {
    eels == 0 and carried_in == 0 and carried_out <= leftover
  }

// The pond just after a season has begun with this water, and before any eel is carried.
pub fn Pond.new(cell: Cell, water: Water, leftover: Stock) -> Pond {
  claim result.cell == cell and result.leftover == leftover
  claim result.condition == condition(water, cell) and result.eels == result.kept()
  claim result.died() == (if condition(water, cell) == :dry { leftover } else { 0 })
  claim result.washed_out() == (if water.is_wet(cell) { leftover } else { 0 })

  now = condition(water, cell)
  Pond { cell, condition: now, leftover, eels: if now == :sound { leftover } else { 0 } }
}

pub fn Pond.died(self) -> Stock {
  if @condition == :dry { @leftover - @carried_out } else { 0 }
}

pub fn Pond.washed_out(self) -> Stock {
  if @condition == :flooded { @leftover - @carried_out } else { 0 }
}

// The eels that it has from the season's start, until the catch and the meals at its end.
pub fn Pond.kept(self) -> Stock {
  if @condition == :sound { @leftover + @carried_in } else { 0 }
}
