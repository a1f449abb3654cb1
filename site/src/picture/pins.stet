// Paints the numbers on the seasonal map. Each kind has its own shape, as well as its own color.
import browser
import ../rules/grid
import ../rules/marks { Marks }
import ./brush { Pen }
import ./geometry { Point, center }

const ink = "#1d1710"

// The legend has the same colors, in style.css.
table Pin  | color: Str {
  caught   | "#f2be5c"
  stranded | "#ff8a70"
  swept    | "#cfaaff"
}

const diamond: List<(F64, F64)> = [(0.0, -1.25), (1.25, 0.0), (0.0, 1.25), (-1.25, 0.0)]

const arrow: List<(F64, F64)> = [
  (-1.2, -0.8), (0.6, -0.8), (1.35, 0.0), (0.6, 0.8), (-1.2, 0.8), (-0.9, 0.0),
]

pub fn paint(pen: Pen, marks: Marks) {
  for cell, count in marks.swept {
    if count > 0 {
      brush.disc(pen, center(cell), 22.0 + 2.0 * F64(count).sqrt(), "rgb(150 90 240 / 0.35)")
    }
  }

  for cell in 0..grid.cell_count {
    pins = [
      (Pin.caught, marks.caught[cell]),
      (Pin.stranded, marks.stranded[cell]),
      (Pin.swept, marks.swept[cell]),
    ].filter(((_, count)) => count > 0)

    // Pins that share a cell stand side by side, and above a basket so as not to hide it.
    lift = if marks.caught[cell] > 0 { min(28.0, center(cell).y - 20.0) } else { 0.0 }
    for i, (pin, count) in pins {
      paint_pin(
        pen,
        pin,
        count,
        center(cell) + Point { x: 19.0 * F64(2 * i + 1 - pins.size), y: -lift },
      )
    }
  }
}

fn paint_pin(pen: Pen, pin: Pin, count: Int, at: Point) {
  radius = min(10.0 + 1.2 * F64(count).sqrt(), 19.0)
  match pin {
    :caught => brush.disc(pen, at, radius, pin.color)
    :stranded => trace_shape(pen, diamond, at, radius)
    :swept => trace_shape(pen, arrow, at, radius)
  }

  brush.fill(pen, pin.color)
  brush.stroke(pen, ink, 1.5)
  brush.write(pen, "{count}", at, "bold 14px system-ui, sans-serif", ink)
}

fn trace_shape(pen: Pen, corners: [(F64, F64)], at: Point, radius: F64) {
  brush.trace_line(pen, corners.map(((x, y)) => at + Point { x, y } * radius))
  pen.close_path()
}
