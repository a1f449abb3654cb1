// The cell that the player is pointing at, by mouse, finger or arrow keys.
import browser
import ../picture/geometry { Point }
import ../rules/grid { Cell, Hex }

// The keys start at the mouth of the creek, which is a good place for a first basket.
const home: Cell = grid.cell_at(2, 3)

pub var cell: Cell? = none

// Where a pointer is, in the picture's units.
pub fn point_of(event: PointerEvent) -> Point {
  Point { x: event.x, y: event.y } * (geometry.width / event.width)
}

pub fn follow(event: PointerEvent) { @cell = geometry.cell_under(point_of(event)) }

// A finger leaves as soon as it lifts, but its cell should still be described.
pub fn leave(event: PointerEvent) {
  if not event.touch { @cell = none }
}

pub fn step(right: Int, down: Int) {
  from = @cell.map(at => grid.hex_of(at)) else {
    @cell = home
    return
  }

  @cell = Hex { column: from.column + right, row: from.row + down }.nearest_cell()
}
