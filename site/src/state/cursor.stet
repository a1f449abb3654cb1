// The cell that the player is pointing at, by mouse, finger or arrow keys.
import browser
import ../picture/geometry { Point }
import ../rules/grid { Cell, Hex }
import ./playback
import ./workshop

// It `may_be_pinch` once another finger has moved beside its own.
data Drag { pointer: Int, is_finger: Bool, last: Point, may_be_pinch: Bool = false }

// The keys start at the mouth of the creek, which is a good place for a first basket.
const home: Cell = grid.cell_at(2, 3)

pub var cell: Cell? = none
var drag: Drag? = none

// From when a touch is known to be part of a drag and not of a pinch, until the next touch that
// has the screen to itself.
var is_drawing = false

fn point_of(event: PointerEvent) -> Point {
  Point { x: event.x, y: event.y } * (geometry.width / event.width)
}

// A drag belongs to the pointer that began it, and no other can end it or start one of its own.
fn is_intruding(event: PointerEvent) -> Bool { @drag is some(drag) and drag.pointer != event.id }

pub fn press(event: PointerEvent) {
  if event.button != 0 or is_intruding(event) { return }
  @cell = geometry.cell_under(point_of(event))
  if playback.is_building and @cell is some(cell) {
    @drag = Drag { pointer: event.id, is_finger: event.touch, last: point_of(event) }
    workshop.begin_stroke(cell)
  }
}

pub fn move(event: PointerEvent) {
  point = point_of(event)
  @cell = geometry.cell_under(point)
  held = @drag else return
  if held.pointer == event.id {
    for crossed in geometry.cells_along(held.last, point) { workshop.extend_stroke(crossed) }

    @drag = Drag { ..held, last: point }
  } else if held.is_finger and event.touch {
    @drag = Drag { ..held, may_be_pinch: true }
  }
}

pub fn release(event: PointerEvent) {
  if @drag?.pointer != event.id { return }

  // The browser doesn't interrupt a pinch that's too small to zoom.
  is_pinch = @drag?.may_be_pinch == true and not @is_drawing
  @drag = none
  if is_pinch { workshop.cancel_stroke() } else { workshop.finish_stroke() }
}

// The browser zooms for any two fingers. If they came down together it interrupts the drag first,
// but otherwise it would zoom the map under a drag that goes on. The only way to stop that is to
// refuse every touchmove from the drag's first, wherever on the page the second finger is.
pub fn guard_drags_from_zoom(map: HTMLCanvasElement) {
  document.on_touchstart(event => if event.touches.size == 1 { @is_drawing = false })
  document.on_touchmove(event => refuse_zoom(event, map), passive: false)
}

fn refuse_zoom(event: TouchEvent, map: HTMLCanvasElement) {
  if @drag is some(drag) and (event.touches.size == 1 or not drag.is_finger) and can_draw_on(map) {
    @is_drawing = true
  }

  if @is_drawing { event.prevent_default() }
}

// On a phone, the styles have one finger scroll the map instead.
fn can_draw_on(map: HTMLCanvasElement) -> Bool {
  window.get_computed_style(map).get_property_value("touch-action") == "pinch-zoom"
}

pub fn interrupt(event: PointerEvent) {
  if not is_intruding(event) { cancel() }
}

pub fn cancel() {
  @drag = none
  workshop.cancel_stroke()
}

// A finger leaves as soon as it lifts, but its cell should still be described.
pub fn leave(event: PointerEvent) {
  if not event.touch { @cell = none }
}

// Returns false for a key that the map doesn't use.
pub fn press_key(event: KeyEvent) -> Bool {
  match event.key {
    "ArrowLeft" => step(-1, 0)
    "ArrowRight" => step(1, 0)
    "ArrowUp" => step(0, -1)
    "ArrowDown" => step(0, 1)
    "Enter" | " " => if not event.repeat { use_tool() }
    else => return false
  }

  event.prevent_default()
  true
}

fn step(right: Int, down: Int) {
  from = @cell.map(at => grid.hex_of(at)) else {
    @cell = home
    return
  }

  @cell = Hex { column: from.column + right, row: from.row + down }.nearest_cell()
}

fn use_tool() {
  if not playback.is_building or @drag is not none { return }
  workshop.begin_stroke(@cell else return)
  workshop.finish_stroke()
}
