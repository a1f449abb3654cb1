// Lays out all of the seasonal map's pins, and paints them.
import ../rules/grid { Cell }
import ../rules/marks { Marks }
import ../rules/pond_marks { PondMark }
import ./brush { Pen }
import ./geometry { Point, center }
import ./labels { margin }
import ./pin { Kind, Pin }
import ./pond_pins
import ./ponds

// A place where this many eels were swept past gets a glow.
const heavy_sweep = 5

// How far a pin's center is from the next in its stack.
const spacing = 28.0

pub fn paint(pen: Pen, marks: Marks, all_ponds: [PondMark]) {
  for cell, count in marks.swept {
    if count >= heavy_sweep {
      brush.disc(pen, center(cell), 22.0 + 2.5 * F64(count).sqrt(), "rgb(150 90 240 / 0.35)")
    }
  }

  for one in lay_out(marks, all_ponds) {
    if one.kind is :died | :washed_out { pond_pins.paint_line(pen, one) }
    one.paint(pen)
  }
}

// They're in the order to paint them. Ponds' pins have first choice of places, and go on top. The
// others start in a stack on their cell, and step aside for anything that's in the way.
fn lay_out(marks: Marks, all_ponds: [PondMark]) -> List<Pin> {
  losses = pond_pins.lay_out(all_ponds)
  fixed = all_ponds.map(one => ponds.label(one.cell)) + pond_pins.room_taken(losses)
  var others = stacks(marks)
  for i, at in labels.spread(others.map(one => one.label()), fixed: fixed) { others[i].at = at }

  others + losses
}

fn stacks(marks: Marks) -> List<Pin> {
  var pins = List<Pin>()
  for cell in 0..grid.cell_count {
    counts = [
      (Kind.caught, marks.caught[cell]),
      (Kind.stranded, marks.stranded[cell]),
      (Kind.swept, marks.swept[cell]),
    ].filter(((_, count)) => count > 0)
    for i, (kind, count) in counts {
      pins.push(Pin { kind, cell, count, at: place_in_stack(cell, counts.map(one => one.0), i) })
    }
  }

  pins
}

// A catch sits high, so that its basket still shows. At the map's edge, a stack slides in until all
// of its numbers can be read.
fn place_in_stack(cell: Cell, stack: [Kind], index: Int) -> Point {
  span = spacing * F64(stack.size - 1)
  lift = if stack == [Kind.caught] { 18.0 } else { span / 2.0 }
  top = (center(cell).y - lift).clamp(margin, geometry.height - margin - span)
  Point { x: center(cell).x, y: top + spacing * F64(index) }
}
