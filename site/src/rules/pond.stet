// A holding pond, and how the water around it decides whether it can keep eels.
import ./grid { Cell }
import ./water { Water }

pub table Condition | label: Str {
  sound             | "Sound"
  dry               | "Dry"
  flooded           | "Flooded"
}

pub fn condition(water: Water, cell: Cell) -> Condition {
  spec is_near_water = any other: Cell { grid.are_touching(cell, other) and water.is_wet(other) }
  claim (result == :flooded) == water.is_wet(cell)
  claim (result == :dry) == (not water.is_wet(cell) and not is_near_water)

  if water.is_wet(cell) { return :flooded }
  if grid.neighbors(cell).any(other => water.is_wet(other)) { :sound } else { :dry }
}
