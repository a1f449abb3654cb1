// The cell that the player is pointing at, by mouse, finger or arrow keys.
import ../picture/geometry { Point }
import ../rules/grid { Cell, Hex }
import ./playback
import ./workshop

data Drag { pointer: Int, last: Point }

// The keys start at the mouth of the creek, which is a good place for a first basket.
const home: Cell = grid.cell_at(2, 3)

pub var cell: Cell? = none
var drag: Drag? = none

fn point_of(event: PointerEvent) -> Point {
  Point { x: event.x, y: event.y } * (geometry.width / event.width)
}

// A drag belongs to the pointer that began it, and no other can end it or start one of its own.
fn is_intruding(event: PointerEvent) -> Bool { @drag is some(drag) and drag.pointer != event.id }

pub fn press(event: PointerEvent) {
  if event.button != 0 or is_intruding(event) { return }
  @cell = geometry.cell_under(point_of(event))
  if playback.is_building and @cell is some(cell) {
    @drag = Drag { pointer: event.id, last: point_of(event) }
    workshop.begin_stroke(cell)
  }
}

pub fn move(event: PointerEvent) {
  point = point_of(event)
  @cell = geometry.cell_under(point)
  if @drag is some(drag) and drag.pointer == event.id {
    for crossed in geometry.cells_along(drag.last, point) { workshop.extend_stroke(crossed) }

    @drag = Drag { pointer: event.id, last: point }
  }
}

pub fn release(event: PointerEvent) {
  if @drag?.pointer != event.id { return }
  @drag = none
  workshop.finish_stroke()
}

pub fn interrupt(event: PointerEvent) {
  if not is_intruding(event) { cancel() }
}

pub fn cancel() {
  @drag = none
  workshop.cancel_stroke()
}

// A finger leaves as soon as it lifts, but its cell should still be described.
pub fn leave(event: PointerEvent) {
  if not event.touch { @cell = none }
}

// Returns false for a key that the map doesn't use.
pub fn press_key(event: KeyEvent) -> Bool {
  match event.key {
    "ArrowLeft" => step(-1, 0)
    "ArrowRight" => step(1, 0)
    "ArrowUp" => step(0, -1)
    "ArrowDown" => step(0, 1)
    "Enter" | " " => if not event.repeat { use_tool() }
    else => return false
  }

  event.prevent_default()
  true
}

fn step(right: Int, down: Int) {
  from = @cell.map(at => grid.hex_of(at)) else {
    @cell = home
    return
  }

  @cell = Hex { column: from.column + right, row: from.row + down }.nearest_cell()
}

fn use_tool() {
  if not playback.is_building or @drag is not none { return }
  workshop.begin_stroke(@cell else return)
  workshop.finish_stroke()
}
