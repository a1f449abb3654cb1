// Where things are in the picture, which has its own units whatever its size on the screen.
import math
import ../rules/grid { Cell, Hex }
import ../rules/water { Water }

pub const cell_width = 48.0
const row_height = 42.0
pub const width = cell_width * (F64(grid.columns) + 0.5)
pub const height = row_height * F64(grid.rows) + 12.0

pub data Point { x: F64 = 0.0, y: F64 = 0.0 }
pub Point is vector

pub fn Point.length(self) -> F64 { (@x * @x + @y * @y).sqrt() }

pub fn Point.angle(self) -> F64 { @y.atan2(@x) }

pub fn polar(angle: F64, length: F64) -> Point { Point { x: angle.cos(), y: angle.sin() } * length }

pub fn between(from: Point, to: Point, part: F64 = 0.5) -> Point { from + (to - from) * part }

pub fn hex_center(hex: Hex) -> Point {
  Point {
    x: cell_width * (F64(hex.column) + 0.5 + 0.5 * F64(hex.row.floor_mod(2))),
    y: row_height * (F64(hex.row) + 0.5) + 6.0,
  }
}

pub fn center(cell: Cell) -> Point { hex_center(grid.hex_of(cell)) }

pub fn cell_under(point: Point) -> Cell? {
  if not (0.0 <= point.x <= width and 0.0 <= point.y <= height) { return none }
  List.filled_by(grid.cell_count, i => Cell(i)).min_by(cell => (center(cell) - point).length())
}

// The cells that a line crosses, in order, so that a quick drag leaves no holes.
pub fn cells_along(from: Point, to: Point) -> List<Cell> {
  steps = ((to - from).length() / 4.0).to_int_clamped(1, 1000)
  var cells = List<Cell>()
  for step in 0..=steps {
    cell = cell_under(between(from, to, part: F64(step) / F64(steps))) else continue
    if cells.last() != cell { cells.push(cell) }
  }

  cells
}

// The way that water runs through a cell, as an angle.
pub fn heading(water: Water, cell: Cell) -> F64 {
  var total = Point {}
  for from in grid.neighbors(cell) + [cell] {
    for current in water.currents_from(from) {
      if from == cell or current.to == cell {
        total += (center(current.to) - center(from)) * F64(current.strength)
      }
    }
  }

  total.angle()
}

// A number from 0 to 1 that looks random, but is the same each time that the picture is drawn.
pub fn noise(a: Int, b: Int) -> F64 {
  wave = (F64(a) * 12.9898 + F64(b) * 78.233).sin() * 43758.5453
  wave - wave.floor()
}

pub fn scatter(a: Int, b: Int, radius: F64) -> Point {
  polar(noise(a, b) * math.tau, radius * noise(a, b + 101).sqrt())
}

test "every cell is found under its own center" {
  for cell in 0..grid.cell_count { expect cell_under(center(cell)) == cell }
}

expect cell_under(Point { x: -1.0, y: 50.0 }) is none
