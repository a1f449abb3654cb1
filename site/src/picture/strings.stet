// Ties each pin for a pond's loss to that pond by a string, so that it can't seem to be another's.
import math { tau }
import ../rules/grid { Cell }
import ./geometry { Point, between, center, polar }
import ./labels { Label }
import ./ponds

// A string starts in its pond's bed, clear of the number.
const knot_distance = 16.0

// A pin may go at one of these places round its pond. They're numbered from the nearest ring out,
// and each ring starts straight above the pond.
const places_in_ring = 72
const places = 40 * places_in_ring

// The caller knows its pins by `index`, since they may come back in another order.
pub data Tied { index: Int, pond: Cell, pin: Label }

pub fn knot(pond: Cell, pin: Point) -> Point {
  center(pond) + polar((pin - center(pond)).angle(), knot_distance)
}

// The room that the string takes up, as a row of small boxes.
fn Tied.string(self) -> List<Label> {
  (start, size) = (knot(@pond, @pin.at), Point { x: 3.0, y: 3.0 })
  parts = ((@pin.at - start).length() / 4.0).ceil().to_int_clamped(1, 1000)
  List.filled_by(parts, i => {
    Label { at: between(start, @pin.at, part: F64(i) / F64(parts)), shape: size, text: size }
  })
}

// The room that later pins have to leave.
pub fn Tied.labels(self) -> List<Label> { [@pin] + @string() }

// Gives the pins their places, in the order to paint them. A string may lie over the edge of an
// earlier pin, and no later pin covers it.
pub fn arrange(take waiting: List<Tied>, all_ponds: [Cell]) -> List<Tied> {
  var placed = List<Tied>()
  var tries_left = 2 * waiting.size
  while placed.size < waiting.size {
    next = copy waiting[placed.size]
    if find_place(next, all_ponds, placed) is some(one) {
      placed.push(one)
    } else if tries_left > 0 {
      // The earlier pins have walled this one's pond in, so it goes first and all start again.
      tries_left -= 1
      waiting.insert(0, waiting.remove(placed.size))
      placed.clear()
    } else {
      // With no room at all, it goes just above its pond.
      placed.push(next.moved(0))
    }
  }

  placed
}

fn Tied.moved(self, place: Int) -> Tied {
  turn = F64(place % places_in_ring) / F64(places_in_ring) - 0.25
  offset = polar(turn * tau, 26.0 + 6.0 * F64(place / places_in_ring))
  Tied { ..self, pin: Label { ..@pin, at: center(@pond) + offset } }
}

// The nearest room that's off every other pond, and that a string can reach without crossing a
// number.
fn find_place(loss: Tied, all_ponds: [Cell], earlier: [Tied]) -> Tied? {
  others = all_ponds.filter(cell => cell != loss.pond).map(cell => ponds.number_label(cell))
  numbers = others + earlier.map(one => Label { ..one.pin, shape: one.pin.text })
  taken = [ponds.label(loss.pond)] + earlier.flat_map(one => one.labels())
  clearance = ponds.reach + loss.pin.shape.length()
  for place in 0..places {
    one = loss.moved(place)
    if labels.is_on_map(one.pin, one.pin.at)
        and others.all(pond => (pond.at - one.pin.at).length() > clearance)
        and labels.has_room(one.pin, taken)
        and one.string().all(part => labels.has_room(part, numbers)) {
      return one
    }
  }

  none
}
