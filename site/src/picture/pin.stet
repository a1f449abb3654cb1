// One pin on the seasonal map, which is a number on a shape. Each kind has its own shape, as well
// as its own color.
import browser
import ../rules/grid { Cell }
import ./brush { Pen }
import ./geometry { Point }
import ./labels { Label }

pub const ink = "#1d1710"
const rim_width = 1.5

// A shape's corners are measured from the pin's center, in radiuses. A circle has none.
type Corners = List<(F64, F64)>

const circle: Corners = []
const diamond: Corners = [(0.0, -1.25), (1.25, 0.0), (0.0, 1.25), (-1.25, 0.0)]
const square: Corners = [(-0.9, -0.9), (0.9, -0.9), (0.9, 0.9), (-0.9, 0.9)]

const arrow: Corners = [
  (-1.2, -0.8), (0.6, -0.8), (1.35, 0.0), (0.6, 0.8), (-1.2, 0.8), (-0.9, 0.0),
]

const drop: Corners = [
  (0.0, -1.35), (0.95, -0.35), (0.95, 0.5), (0.45, 0.95), (-0.45, 0.95), (-0.95, 0.5),
  (-0.95, -0.35),
]

// The legend has the same colors, in style.css.
pub table Kind | color: Str | corners: [(F64, F64)] {
  caught       | "#f2be5c"  | circle
  stranded     | "#ff8a70"  | diamond
  swept        | "#cfaaff"  | arrow
  died         | "#f4f0e6"  | square
  washed_out   | "#8fd3ff"  | drop
}

// It's about `count` eels in `cell`, but may have had to move away from there, to `at`.
pub data Pin { kind: Kind, cell: Cell, count: Int, at: Point }

fn Pin.radius(self) -> F64 { min(9.5 + 1.2 * F64(@count).sqrt(), 17.0) }

// How far the shape reaches to the side and upward, in radiuses.
fn Kind.reach(self) -> Point {
  if @corners.is_empty() { return Point { x: 1.0, y: 1.0 } }
  var reach = Point {}
  for (x, y) in @corners {
    reach = Point { x: max(reach.x, x.abs()), y: max(reach.y, y.abs()) }
  }

  reach
}

pub fn Pin.label(self) -> Label {
  Label { ..labels.number(@count, @at), shape: @kind.reach() * (@radius() + rim_width / 2.0) }
}

pub fn Pin.paint(self, pen: Pen) {
  radius = @radius()
  if @kind.corners.is_empty() {
    brush.disc(pen, @at, radius, @kind.color)
  } else {
    brush.trace_line(pen, @kind.corners.map(((x, y)) => @at + Point { x, y } * radius))
    pen.close_path()
  }

  brush.fill(pen, @kind.color)
  brush.stroke(pen, ink, rim_width)
  brush.write(pen, "{@count}", @at, "bold 14px system-ui, sans-serif", ink)
}
