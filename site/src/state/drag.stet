// A click or a drag on the map, by mouse or finger, which makes a stroke in the workshop.
import browser
import ../picture/geometry { Point }
import ./cursor { point_of }
import ./gesture { Gesture, Sign }
import ./playback
import ./workshop

data Drag { pointer: Int, is_finger: Bool, last: Point }

var drag: Drag? = none
var gesture = Gesture.undecided

pub live is_under_way = @drag is not none

fn notice(sign: Sign) { @gesture = @gesture.after(sign) }

// A drag belongs to the pointer that began it, and no other can end it or start one of its own.
fn is_intruding(event: PointerEvent) -> Bool { @drag is some(drag) and drag.pointer != event.id }

pub fn press(event: PointerEvent) {
  if event.button != 0 or is_intruding(event) { return }
  cursor.follow(event)
  if playback.is_building and cursor.cell is some(cell) {
    @drag = Drag { pointer: event.id, is_finger: event.touch, last: point_of(event) }
    notice(:drag_began)
    workshop.begin_stroke(cell)
  }
}

pub fn move(event: PointerEvent) {
  cursor.follow(event)
  held = @drag else return
  if held.pointer == event.id {
    point = point_of(event)
    for crossed in geometry.cells_along(held.last, point) { workshop.extend_stroke(crossed) }

    @drag = Drag { ..held, last: point }
  } else if held.is_finger and event.touch {
    notice(:second_finger_moved)
  }
}

// The browser interrupts a pinch that zooms, but one that's too small for that ends here.
pub fn release(event: PointerEvent) {
  if @drag?.pointer != event.id { return }
  @drag = none
  if @gesture == :pinch { workshop.cancel_stroke() } else { workshop.finish_stroke() }
}

pub fn interrupt(event: PointerEvent) {
  if not is_intruding(event) { cancel() }
}

pub fn cancel() {
  @drag = none
  workshop.cancel_stroke()
}

// The browser zooms for any two fingers. If they came down together it interrupts the drag first,
// but otherwise it would zoom the map under a drag that goes on. The only way to stop that is to
// refuse every touchmove from the drag's first, wherever on the page the second finger is.
pub fn guard_from_zoom(map: HTMLCanvasElement) {
  document.on_touchstart(event => if event.touches.size == 1 { notice(:first_finger_landed) })
  document.on_touchmove(event => refuse_zoom(event, map), passive: false)
}

fn refuse_zoom(event: TouchEvent, map: HTMLCanvasElement) {
  if @drag is some(drag) and (event.touches.size == 1 or not drag.is_finger) and can_draw_on(map) {
    notice(:slid_to_draw)
  }

  if @gesture == :drawing { event.prevent_default() }
}

// views/map.css decides this. On a phone, it has one finger scroll the map instead.
fn can_draw_on(map: HTMLCanvasElement) -> Bool {
  window.get_computed_style(map).get_property_value("touch-action") == "pinch-zoom"
}
