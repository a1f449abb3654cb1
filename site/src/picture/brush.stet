// The few shapes that the whole picture is made of.
import browser
import math { tau }
import ../rules/grid { Cell }
import ./geometry { Point, between, noise, polar }
import ./outline

pub type Pen = CanvasRenderingContext2D

// Makes a smooth path round some cells, for the caller to fill or stroke.
pub fn trace_region(pen: Pen, is_inside: fn(Cell) -> Bool) {
  pen.begin_path()
  for points in outline.loops(List.filled_by(grid.cell_count, cell => is_inside(cell))) {
    start = between(points[points.size - 1], points[0])
    pen.move_to(start.x, start.y)
    for i, point in points {
      end = between(point, points[(i + 1) % points.size])
      pen.quadratic_curve_to(point.x, point.y, end.x, end.y)
    }

    pen.close_path()
  }
}

pub fn trace_line(pen: Pen, points: [Point]) {
  pen.begin_path()
  for point in points { pen.line_to(point.x, point.y) }
}

pub fn fill(pen: Pen, color: Str) {
  pen.fill_style = color
  pen.fill()
}

// A dark rim stands in for the canvas's own shadows, which are too slow to repaint during a drag.
pub fn fill_raised(pen: Pen, color: Str) {
  stroke(pen, "rgb(40 32 14 / 0.24)", 6.0)
  fill(pen, color)
}

// Lays bands of a thin color just inside the path, so that it's strongest at the edge.
pub fn shade_edge(pen: Pen, color: Str) {
  pen.save()
  pen.clip()
  for width in [8.0, 18.0] { stroke(pen, color, width) }

  pen.restore()
}

pub fn stroke(pen: Pen, color: Str, width: F64) {
  pen.stroke_style = color
  pen.line_width = width
  pen.line_cap = :round
  pen.line_join = :round
  pen.stroke()
}

pub fn line(pen: Pen, points: [Point], color: Str, width: F64) {
  trace_line(pen, points)
  stroke(pen, color, width)
}

pub fn disc(pen: Pen, at: Point, radius: F64, color: Str) {
  pen.begin_path()
  pen.arc(at.x, at.y, radius, 0, tau)
  fill(pen, color)
}

// A block of basalt with its shadow. `lightness` is a percentage, and `seed` gives it its shape.
pub fn stone(pen: Pen, at: Point, radius: F64, lightness: F64, seed: Int) {
  corners = List.filled_by(
    6,
    i => at + polar(
      (F64(i) + noise(seed, i) * 0.7) * tau / 6.0,
      radius * (0.8 + 0.3 * noise(seed, i + 6)),
    ),
  )
  trace_line(pen, corners.map(corner => corner + Point { x: 0.2, y: 0.35 } * radius))
  fill(pen, "rgb(20 22 26 / 0.55)")
  trace_line(pen, corners)
  fill(pen, "hsl(30 6% {lightness + 12.0 * noise(seed, 20)}%)")
}

// A canvas can't be asked what's written on it, so its words go through a port for tests to read.
pub port Lettering {
  write(pen: Pen, text: Str, at: Point)
}

pub data CanvasLettering {}

pub CanvasLettering is Lettering {
  fn write(self, pen: Pen, text: Str, at: Point) { pen.fill_text(text, at.x, at.y + 1.0) }
}

pub fn write(pen: Pen, text: Str, at: Point, font: Str, color: Str) {
  pen.font = font
  pen.text_align = :center
  pen.text_baseline = :middle
  pen.fill_style = color
  Lettering.write(pen, text, at)
}
