// Paints the numbers on the seasonal map. Each kind has its own shape, as well as its own color.
import browser
import ../rules/grid
import ../rules/marks { Marks }
import ../rules/pond_marks { PondMark }
import ./brush { Pen }
import ./geometry { Point, center }
import ./labels { Label, margin }
import ./ponds
import ./strings { Tied }

const ink = "#1d1710"
const rim_width = 1.5

// The legend has the same colors, in style.css.
table Pin    | color: Str {
  caught     | "#f2be5c"
  stranded   | "#ff8a70"
  swept      | "#cfaaff"
  died       | "#f4f0e6"
  washed_out | "#8fd3ff"
}

const diamond: List<(F64, F64)> = [(0.0, -1.25), (1.25, 0.0), (0.0, 1.25), (-1.25, 0.0)]

const arrow: List<(F64, F64)> = [
  (-1.2, -0.8), (0.6, -0.8), (1.35, 0.0), (0.6, 0.8), (-1.2, 0.8), (-0.9, 0.0),
]

const square: List<(F64, F64)> = [(-0.9, -0.9), (0.9, -0.9), (0.9, 0.9), (-0.9, 0.9)]

const drop: List<(F64, F64)> = [
  (0.0, -1.35), (0.95, -0.35), (0.95, 0.5), (0.45, 0.95), (-0.45, 0.95), (-0.95, 0.5),
  (-0.95, -0.35),
]

// A place where this many eels were swept past gets a glow.
const heavy_sweep = 5

// How far a pin's center is from the next in its stack.
const spacing = 28.0

data Placed { pin: Pin, cell: grid.Cell, count: Int, at: Point }

pub fn paint(pen: Pen, marks: Marks, all_ponds: [PondMark]) {
  for cell, count in marks.swept {
    if count >= heavy_sweep {
      brush.disc(pen, center(cell), 22.0 + 2.5 * F64(count).sqrt(), "rgb(150 90 240 / 0.35)")
    }
  }

  for one in lay_out(marks, all_ponds) {
    if one.pin.is_pond_loss() { paint_string(pen, one) }
    paint_pin(pen, one.pin, one.count, one.at)
  }
}

fn Pin.is_pond_loss(self) -> Bool { self is :died | :washed_out }

// They're in the order to paint them. Ponds' losses have first choice of places, and go on top.
fn lay_out(marks: Marks, all_ponds: [PondMark]) -> List<Placed> {
  var placed = List<Placed>(), losses = List<Placed>()
  for cell in 0..grid.cell_count {
    pond = all_ponds.first_where(one => one.cell == cell)
    shown = Pin.all.filter(pin => pin.count(marks, pond, cell) > 0)
    stack = shown.filter(pin => not pin.is_pond_loss())
    for i, pin in stack {
      count = pin.count(marks, pond, cell)
      placed.push(Placed { pin, cell, count, at: place(cell, stack, i) })
    }

    for pin in shown.filter(pin => pin.is_pond_loss()) {
      losses.push(Placed { pin, cell, count: pin.count(marks, pond, cell), at: center(cell) })
    }
  }

  tied = strings.arrange(
    List.filled_by(losses.size, i => Tied {
      index: i,
      pond: losses[i].cell,
      pin: losses[i].label(),
    }),
    all_ponds.map(one => one.cell),
  )
  fixed = all_ponds.map(one => ponds.label(one.cell)) + tied.flat_map(one => one.labels())
  for i, at in labels.spread(placed.map(one => one.label()), fixed: fixed) { placed[i].at = at }

  placed + tied.map(one => Placed { ..losses[one.index], at: one.pin.at })
}

// A number is 14 units tall, and each digit is at most 10 wide.
fn Placed.label(self) -> Label {
  reach = match @pin {
    :caught => Point { x: 1.0, y: 1.0 }
    :stranded => Point { x: 1.25, y: 1.25 }
    :swept => Point { x: 1.35, y: 0.8 }
    :died => Point { x: 0.9, y: 0.9 }
    :washed_out => Point { x: 0.95, y: 1.35 }
  }

  Label {
    at: @at,
    shape: reach * (radius_for(@count) + rim_width / 2.0),
    text: Point { x: 5.0 * F64("{@count}".size), y: 7.0 },
  }
}

// Pins that share a cell are stacked. A catch sits high, so that its basket still shows. At the
// map's edge, a stack slides in until all of its numbers can be read.
fn place(cell: grid.Cell, shown: [Pin], index: Int) -> Point {
  span = spacing * F64(shown.size - 1)
  lift = if shown == [Pin.caught] { 18.0 } else { span / 2.0 }
  top = (center(cell).y - lift).clamp(margin, geometry.height - margin - span)
  Point { x: center(cell).x, y: top + spacing * F64(index) }
}

fn Pin.count(self, marks: Marks, pond: PondMark?, cell: grid.Cell) -> Int {
  match self {
    :caught => marks.caught[cell]
    :stranded => marks.stranded[cell]
    :swept => marks.swept[cell]
    :died => pond?.died else 0
    :washed_out => pond?.washed_out else 0
  }
}

fn radius_for(count: Int) -> F64 { min(9.5 + 1.2 * F64(count).sqrt(), 17.0) }

// A pin that overlaps its pond's bed hides its own string.
fn paint_string(pen: Pen, loss: Placed) {
  knot = strings.knot(loss.cell, loss.at)
  for (color, width) in [(ink, 5.0), (loss.pin.color, 2.5)] {
    brush.line(pen, [knot, loss.at], color, width)
    brush.disc(pen, knot, width / 2.0 + 1.5, color)
  }
}

fn paint_pin(pen: Pen, pin: Pin, count: Int, at: Point) {
  radius = radius_for(count)
  match pin {
    :caught => brush.disc(pen, at, radius, pin.color)
    :stranded => trace_shape(pen, diamond, at, radius)
    :swept => trace_shape(pen, arrow, at, radius)
    :died => trace_shape(pen, square, at, radius)
    :washed_out => trace_shape(pen, drop, at, radius)
  }

  brush.fill(pen, pin.color)
  brush.stroke(pen, ink, rim_width)
  brush.write(pen, "{count}", at, "bold 14px system-ui, sans-serif", ink)
}

fn trace_shape(pen: Pen, corners: [(F64, F64)], at: Point, radius: F64) {
  brush.trace_line(pen, corners.map(((x, y)) => at + Point { x, y } * radius))
  pen.close_path()
}
