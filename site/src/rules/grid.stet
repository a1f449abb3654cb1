// The map is a grid of hexagons, numbered in reading order. Odd rows sit half a cell to the right.

pub const columns = 21
pub const rows = 13
pub const cell_count = columns * rows

pub type Cell = Int where 0 <= it < cell_count

// A hexagon's sides go clockwise, and side 0 faces east.
pub type Side = Int where 0 <= it < 6

// A hexagon, which may be off the map.
pub data Hex { column: Int, row: Int }

pub fn hex_of(cell: Cell) -> Hex { Hex { column: cell % columns, row: cell / columns } }

pub fn cell_at(column: Int, row: Int) -> Cell {
  require 0 <= column < columns and 0 <= row < rows

  row * columns + column
}

pub fn Hex.cell(self) -> Cell? {
  if 0 <= @column < columns and 0 <= @row < rows { cell_at(@column, @row) } else { none }
}

pub fn Hex.nearest_cell(self) -> Cell {
  cell_at(@column.clamp(0, columns - 1), @row.clamp(0, rows - 1))
}

pub fn Hex.across(self, side: Side) -> Hex {
  shift = @row.floor_mod(2)
  (right, down) = match side {
    0 => (1, 0)
    1 => (shift, 1)
    2 => (shift - 1, 1)
    3 => (-1, 0)
    4 => (shift - 1, -1)
    else => (shift, -1)
  }

  Hex { column: @column + right, row: @row + down }
}

// Whether two cells share a side, going by the distance between their centers in half cells.
pub fn are_touching(a: Cell, b: Cell) -> Bool {
  (from, to) = (hex_of(a), hex_of(b))
  right = (2 * to.column + to.row % 2) - (2 * from.column + from.row % 2)
  down = to.row - from.row
  (down == 0 and right.abs() == 2) or (down.abs() == 1 and right.abs() == 1)
}

pub fn neighbors(cell: Cell) -> List<Cell> {
  claim every other in result { are_touching(cell, other) }
  claim every other: Cell {
    if are_touching(cell, other) { result.has(other) }
  }

  var found = List<Cell>()
  for side in 0..6 {
    if hex_of(cell).across(side).cell() is some(other) { found.push(other) }
  }

  found
}
