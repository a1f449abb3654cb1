// Paints the numbers on the seasonal map. Each kind has its own shape, as well as its own color.
import browser
import ../rules/grid
import ../rules/marks { Marks }
import ./brush { Pen }
import ./geometry { Point, center }

const ink = "#1d1710"

// The legend has the same colors, in style.css.
table Pin  | color: Str {
  caught   | "#f2be5c"
  stranded | "#ff8a70"
  swept    | "#cfaaff"
}

const diamond: List<(F64, F64)> = [(0.0, -1.25), (1.25, 0.0), (0.0, 1.25), (-1.25, 0.0)]

const arrow: List<(F64, F64)> = [
  (-1.2, -0.8), (0.6, -0.8), (1.35, 0.0), (0.6, 0.8), (-1.2, 0.8), (-0.9, 0.0),
]

// A place where this many eels were swept past gets a glow.
const heavy_sweep = 5

pub fn paint(pen: Pen, marks: Marks) {
  for cell, count in marks.swept {
    if count >= heavy_sweep {
      brush.disc(pen, center(cell), 22.0 + 2.5 * F64(count).sqrt(), "rgb(150 90 240 / 0.35)")
    }
  }

  for cell in 0..grid.cell_count {
    shown = Pin.all.filter(pin => pin.count(marks, cell) > 0)

    // Pins that share a cell are stacked. A catch sits high, so that its basket still shows.
    top = if shown == [Pin.caught] { -18.0 } else { -14.0 * F64(shown.size - 1) }
    for i, pin in shown {
      paint_pin(pen, pin, pin.count(marks, cell), center(cell) + Point { y: top + 28.0 * F64(i) })
    }
  }
}

fn Pin.count(self, marks: Marks, cell: grid.Cell) -> Int {
  match self {
    :caught => marks.caught[cell]
    :stranded => marks.stranded[cell]
    :swept => marks.swept[cell]
  }
}

fn paint_pin(pen: Pen, pin: Pin, count: Int, at: Point) {
  radius = min(9.5 + 1.2 * F64(count).sqrt(), 17.0)
  match pin {
    :caught => brush.disc(pen, at, radius, pin.color)
    :stranded => trace_shape(pen, diamond, at, radius)
    :swept => trace_shape(pen, arrow, at, radius)
  }

  brush.fill(pen, pin.color)
  brush.stroke(pen, ink, 1.5)
  brush.write(pen, "{count}", at, "bold 14px system-ui, sans-serif", ink)
}

fn trace_shape(pen: Pen, corners: [(F64, F64)], at: Point, radius: F64) {
  brush.trace_line(pen, corners.map(((x, y)) => at + Point { x, y } * radius))
  pen.close_path()
}
