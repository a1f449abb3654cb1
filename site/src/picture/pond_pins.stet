// The pins for eels that died or were washed out. Each keeps off other ponds, and is tied to its
// own by a line, so that it can't seem to be another's.
import math { tau }
import ../rules/grid { Cell }
import ../rules/pond
import ../rules/pond_marks { PondMark }
import ./brush { Pen }
import ./geometry { Point, between, center, polar }
import ./labels { Label }
import ./pin { Pin, ink }
import ./ponds

// A line starts at a dot in its pond's bed, clear of the number.
const dot_distance = 16.0

// A pin tries places in rings round its pond. The first is on the pond's wall, where the pin
// plainly belongs to it. Each is a small step from the last, so that a pin stands off little
// further than it has to.
const first_ring = ponds.reach
const ring_gap = 6.0
const places_in_ring = 72

// The pins are laid out in every frame, so these two limits end a search that's getting nowhere.
// Both have plenty to spare. Twelve ponds packed together, with 24 pins, need 24 rings and 2
// restarts in all, and none of 3,000 drawn clusters needed more than 30 rings or 2 restarts.
const rings = 40
const restarts_per_pin = 2

// `all_ponds` are in reading order. The pins come back in the order to paint them, in which a line
// may lie over the edge of an earlier pin, and no later pin covers it.
pub fn lay_out(all_ponds: [PondMark]) -> List<Pin> {
  cells = all_ponds.map(one => one.cell)
  var waiting = all_ponds.flat_map(one => losses(one)), placed = List<Pin>()
  var restarts_left = restarts_per_pin * waiting.size
  while placed.size < waiting.size {
    next = copy waiting[placed.size]
    if find_place(next, cells, placed) is some(at) {
      placed.push(Pin { ..next, at })
    } else if restarts_left > 0 {
      // The earlier pins have walled this one's pond in, so it goes first and all start again.
      restarts_left -= 1
      waiting.insert(0, waiting.remove(placed.size))
      placed.clear()
    } else {
      // With no room at all, it stays where it began.
      placed.push(next)
    }
  }

  placed
}

// A pond's pins begin just above it.
fn losses(mark: PondMark) -> List<Pin> {
  (cell, at) = (mark.cell, place_round(mark.cell, 0))
  [
    Pin { kind: :died, cell, count: mark.died, at },
    Pin { kind: :washed_out, cell, count: mark.washed_out, at },
  ].filter(one => one.count > 0)
}

// The places are numbered from the nearest ring out, and each ring starts straight above the pond.
fn place_round(cell: Cell, place: Int) -> Point {
  turn = F64(place % places_in_ring) / F64(places_in_ring) - 0.25
  center(cell) + polar(turn * tau, first_ring + ring_gap * F64(place / places_in_ring))
}

// The nearest room that's off every other pond, and that a line can reach without crossing a
// number.
fn find_place(loss: Pin, all_ponds: [Cell], earlier: [Pin]) -> Point? {
  other_ponds = all_ponds.filter(cell => cell != loss.cell).map(cell => center(cell))
  numbers = other_ponds.map(at => labels.number(pond.capacity, at))
    + earlier.map(one => labels.number(one.count, one.at))
  taken = [ponds.label(loss.cell)] + room_taken(earlier)
  label = loss.label()
  clearance = ponds.reach + label.shape.length()
  for place in 0..rings * places_in_ring {
    at = place_round(loss.cell, place)
    if labels.is_on_map(label, at)
        and other_ponds.all(other => (other - at).length() > clearance)
        and labels.is_clear_of(Label { ..label, at }, taken)
        and line_labels(loss.cell, at).all(part => labels.is_clear_of(part, numbers)) {
      return at
    }
  }

  none
}

// The room that these pins and their lines take up, which later pins have to leave.
pub fn room_taken(placed: [Pin]) -> List<Label> {
  placed.flat_map(one => [one.label()] + line_labels(one.cell, one.at))
}

fn line_start(cell: Cell, end: Point) -> Point {
  center(cell) + polar((end - center(cell)).angle(), dot_distance)
}

// The room that a line from a pond takes up, as a row of small boxes that overlap.
fn line_labels(cell: Cell, end: Point) -> List<Label> {
  (start, size) = (line_start(cell, end), Point { x: 3.0, y: 3.0 })
  parts = ((end - start).length() / 4.0).ceil().to_int_clamped(1, 1000)
  List.filled_by(parts, i => {
    Label { at: between(start, end, part: F64(i) / F64(parts)), shape: size, text: size }
  })
}

// A pin that overlaps its pond's bed hides its own line.
pub fn paint_line(pen: Pen, loss: Pin) {
  start = line_start(loss.cell, loss.at)
  for (color, width) in [(ink, 5.0), (loss.kind.color, 2.5)] {
    brush.line(pen, [start, loss.at], color, width)
    brush.disc(pen, start, width / 2.0 + 1.5, color)
  }
}
