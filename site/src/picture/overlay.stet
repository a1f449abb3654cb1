// Paints what lies over the landscape: ripples that show the current, and the player's cursor.
import browser
import math { pi }
import ../rules/grid { Cell }
import ../rules/plan { Plan }
import ../rules/water { Water }
import ../rules/wetland { Level }
import ./brush { Pen }
import ./geometry { Point, center, noise, polar }
import ./labels { Label }

const tag_font = "13px system-ui, sans-serif"
const tag_height = 21.0
const tag_ink = "#ffe2a8"

// `strength` goes from 0 to 1.
pub data Ripple { cell: Cell, angle: F64, strength: F64 }

pub fn ripples(water: Water) -> List<Ripple> {
  var found = List<Ripple>()
  for cell in 0..grid.cell_count {
    share = water.share(cell)
    if share >= 0.01 {
      found.push(Ripple { cell, angle: geometry.heading(water, cell), strength: share.sqrt() })
    }
  }

  found
}

// A ripple drifts across its cell. It's larger, brighter and faster where more water runs.
pub fn paint_ripple(pen: Pen, ripple: Ripple, seconds: F64) {
  for lane in 0..2 {
    travel = seconds * (0.2 + 0.7 * ripple.strength) + noise(ripple.cell, 0) + 0.5 * F64(lane)
    age = travel - travel.floor()
    tip = center(ripple.cell)
      + geometry.scatter(ripple.cell, lane, 8.0)
      + polar(ripple.angle, 36.0 * (age - 0.5))
    size = 2.5 + 7.0 * ripple.strength
    wings = [tip - polar(ripple.angle - 0.8, size), tip, tip - polar(ripple.angle + 0.8, size)]
    opacity = (age * pi).sin() * (0.4 + 0.5 * ripple.strength)
    brush.line(pen, wings, "rgb(255 255 255 / {opacity})", 1.0 + ripple.strength)
  }
}

pub fn paint_cursor(pen: Pen, cell: Cell, is_dim: Bool = false) {
  corners = List.filled_by(7, i => center(cell) + polar((F64(i) + 0.5) * pi / 3.0, 27.0))
  brush.line(pen, corners, "rgb(20 20 20 / 0.5)", 5.0)
  brush.stroke(pen, if is_dim { "rgb(255 255 255 / 0.35)" } else { "white" }, 2.5)
}

// A label under a basket, which says how it would do in this water.
fn basket_tag(plan: Plan, water: Water, level: Level, cell: Cell) -> Text {
  gap = plan.at(cell).basket else panic("only baskets have tags")
  if not water.is_wet(cell) { return "{gap} cm · dry" }
  if plan.at(cell).has_drowned_basket(level) { return "{gap} cm · under the flood" }
  "{gap} cm · {water.percent(cell)}% of current"
}

data Tag { cell: Cell, text: Text, text_width: F64 }

pub fn paint_basket_tags(pen: Pen, plan: Plan, water: Water, level: Level) {
  pen.font = tag_font
  tags = plan.baskets().map(cell => {
    text = basket_tag(plan, water, level, cell)
    Tag { cell, text_width: pen.measure_text(text).width, text }
  })

  // A tag may have had to move away from its basket, so a line ties the two together.
  places = place_tags(tags, plan.ponds())
  for i, at in places { brush.line(pen, [center(tags[i].cell), at], tag_ink, 1.5) }

  for i, at in places {
    reach = Point { x: tags[i].text_width / 2.0 }
    brush.line(pen, [at - reach, at + reach], "rgb(22 20 18 / 0.82)", tag_height)
    brush.write(pen, tags[i].text, at, tag_font, tag_ink)
  }
}

fn place_tags(tags: [Tag], ponds: [Cell]) -> List<Point> {
  size = Point { x: 20.0, y: 20.0 }
  cells = tags.map(tag => tag.cell) + ponds
  works = cells.map(cell => Label { at: center(cell), shape: size, text: size })
  labels.spread(tags.map(tag => tag.label()), fixed: works)
}

fn Tag.label(self) -> Label {
  shape = Point { x: @text_width + tag_height, y: tag_height } * 0.5
  at = Point {
    x: center(@cell).x.clamp(shape.x, geometry.width - shape.x),
    y: center(@cell).y + (if grid.hex_of(@cell).row < grid.rows - 1 { 32.0 } else { -32.0 }),
  }

  // A tag's dark backing has to stay whole, for its text to stand out.
  Label { at, shape, text: shape }
}
