// Paints the land, the water on it, and what grows there.
import browser
import ../rules/grid { Cell }
import ../rules/plan { Plan }
import ../rules/site { Site }
import ../rules/water { Water }
import ../rules/wetland { Level }
import ./brush { Pen }
import ./geometry { Point, center, noise, scatter }

const mud = "#8d7355"
const sand = "#d3b483"
const basalt = "#625d58"

// There's a color for each depth, from 1 to 4.
const water_colors: List<Text> = ["#7fc8c4", "#4aabb8", "#3492ac", "#27789b"]

table greens(level: Level) -> (Str, Str) {
  :drought => ("#a89b5c", "#cfb873")
  :low     => ("#7f9a55", "#b4b96c")
  else     => ("#6c9452", "#9cb666")
}

pub fn paint(pen: Pen, plan: Plan, water: Water, level: Level) {
  paint_terraces(pen, plan, level)
  paint_water(pen, plan, water, level)
  for cell in 0..grid.cell_count {
    site = plan.at(cell)
    if not site.is_bare() { continue }
    if site.ground == :marsh { paint_reeds(pen, cell) }
    if site.ground == :flat { paint_grass(pen, cell) }
    if site.ground == :rise { paint_rocks(pen, cell) }
  }

  paint_name(pen, "Lake", Point { x: 52.0, y: 142.0 })
  paint_name(pen, "Creek", Point { x: 432.0, y: 153.0 })
  paint_name(pen, "River", Point { x: 312.0, y: 447.0 })
  paint_name(pen, "Sea", Point { x: 996.0, y: 116.0 })
}

// A dam is painted on top of the land, so it doesn't count here.
fn land_height(site: Site) -> Int { min(site.floor(), site.ground.height) }

fn paint_terraces(pen: Pen, plan: Plan, level: Level) {
  pen.fill_style = mud
  pen.fill_rect(0, 0, geometry.width, geometry.height)
  (marsh, grass) = greens(level)
  for step, color in [sand, marsh, grass, basalt] {
    brush.trace_region(pen, cell => land_height(plan.at(cell)) > step)
    brush.fill_raised(pen, color)
    brush.shade_edge(pen, "rgb(255 246 214 / 0.05)")
  }
}

fn paint_water(pen: Pen, plan: Plan, water: Water, level: Level) {
  for step, color in water_colors {
    brush.trace_region(pen, cell => shown_depth(plan.at(cell), water, level, cell) > step)
    brush.fill(pen, color)
  }

  brush.trace_region(pen, cell => shown_depth(plan.at(cell), water, level, cell) > 0)
  brush.shade_edge(pen, "rgb(214 244 226 / 0.13)")
  brush.stroke(pen, "rgb(232 248 238 / 0.8)", 1.5)
}

// Water laps round the stones of a dam, even if it can't get over them.
fn shown_depth(site: Site, water: Water, level: Level, cell: Cell) -> Int {
  is_lapped = site.stonework is :dam(_) and grid.neighbors(cell).any(other => water.is_wet(other))
  if is_lapped { level.height - site.ground.height } else { water.depth(cell) }
}

fn paint_tuft(pen: Pen, root: Point, height: F64, color: Str) {
  for lean in [-0.4, 0.05, 0.45] {
    brush.line(
      pen,
      [root, root + Point { x: lean, y: lean.abs() * 0.5 - 1.0 } * height],
      color,
      1.1,
    )
  }
}

fn paint_reeds(pen: Pen, cell: Cell) {
  for i in 0..5 {
    root = center(cell) + scatter(cell, i, 19.0) + Point { y: 5.0 }
    paint_tuft(pen, root, 12.0, "#3f6636")
    brush.line(
      pen,
      [root + Point { x: 0.5, y: -10.0 }, root + Point { x: 0.7, y: -13.5 }],
      "#6b4526",
      2.2,
    )
  }
}

fn paint_grass(pen: Pen, cell: Cell) {
  for i in 0..3 {
    paint_tuft(pen, center(cell) + scatter(cell, i, 19.0), 5.0, "rgb(84 104 44 / 0.55)")
  }
}

fn paint_rocks(pen: Pen, cell: Cell) {
  brush.disc(
    pen,
    center(cell) + scatter(cell, 30, 8.0),
    13.0,
    "rgb(130 146 84 / {0.16 * noise(cell, 31)})",
  )
  for i in 0..4 {
    brush.stone(
      pen,
      center(cell) + scatter(cell, i, 17.0),
      2.0 + 4.0 * noise(cell, i + 9),
      35.0,
      cell * 7 + i,
    )
  }

  if noise(cell, 40) < 0.2 { paint_tree(pen, center(cell) + scatter(cell, 41, 7.0), cell) }
}

fn paint_tree(pen: Pen, at: Point, seed: Int) {
  brush.disc(pen, at + Point { x: 3.0, y: 5.0 }, 14.0, "rgb(20 24 20 / 0.3)")
  for layer, color in ["#3f5a40", "#58764e", "#7b9665"] {
    rise = F64(layer)
    for i in 0..6 {
      clump = at
        + geometry.polar(F64(i) + noise(seed, i + layer), 8.5 - 2.2 * rise)
        - Point { x: rise, y: rise * 1.5 }
      brush.disc(pen, clump, 6.5 - 1.6 * rise, color)
    }
  }
}

fn paint_name(pen: Pen, name: Str, at: Point) {
  brush.write(pen, name, at, "italic 18px Georgia, serif", "rgb(8 48 62 / 0.8)")
}
