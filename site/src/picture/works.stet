// Paints what the player has built.
import browser
import math { pi }
import ../rules/grid { Cell }
import ../rules/plan { Plan }
import ../rules/site { Crest, Gap }
import ../rules/water { Water }
import ./brush { Pen }
import ./geometry { Point, between, center, polar }

pub fn paint(pen: Pen, plan: Plan) {
  // Things face the way that high water runs, so that they don't turn as the level changes.
  (natural, built) = (Water(Plan(), :high), Water(plan, :high))
  for cell in 0..grid.cell_count {
    match plan.at(cell).stonework {
      :untouched => continue
      :channel(_) => paint_banks(pen, plan, cell)
      :dam(crest) => paint_dam(pen, cell, crest, geometry.heading(natural, cell))
    }
  }

  for cell in 0..grid.cell_count {
    if plan.at(cell).basket is some(gap) {
      paint_basket(pen, center(cell), gap, geometry.heading(built, cell))
    }
  }
}

// The stones that were lifted out of a channel line its sides.
fn paint_banks(pen: Pen, plan: Plan, cell: Cell) {
  for other in grid.neighbors(cell) {
    if plan.at(other).floor() <= 1 { continue }
    along = (center(other) - center(cell)).angle() + pi / 2.0
    for i in -1..=1 {
      at = between(center(cell), center(other), part: 0.48) + polar(along, 9.0 * F64(i))
      brush.stone(pen, at, 5.2, 52.0, cell + other * 3 + i)
    }
  }
}

fn paint_dam(pen: Pen, cell: Cell, crest: Crest, flow: F64) {
  (forward, across) = (polar(flow, 6.0), polar(flow + pi / 2.0, 11.0))
  for course in [-1, 1] {
    for i in -2..=2 {
      at = center(cell) + forward * F64(course) + across * (F64(i) + 0.2 * F64(course))
      brush.stone(pen, at, 8.0, 26.0, cell + i * 3 + course)
    }
  }

  if crest == 2 { return }
  for i in -2..=2 {
    brush.stone(pen, center(cell) + across * F64(i) - Point { y: 2.0 }, 7.5, 58.0, cell + i)
  }
}

// A cone with its mouth upstream. Its hoops are further apart when its gaps are wider.
fn paint_basket(pen: Pen, at: Point, gap: Gap, flow: F64) {
  pen.save()
  pen.translate(at.x, at.y)
  pen.rotate(flow)
  brush.trace_line(pen, [
    on_cone(0.0, -1.0), on_cone(1.0, -1.0), on_cone(1.0, 1.0), on_cone(0.0, 1.0),
  ])
  brush.stroke(pen, "#4a2e12", 4.0)
  brush.fill_raised(pen, "#7a4f1f")
  for rib in [-1.0, -0.35, 0.35, 1.0] {
    brush.line(pen, [on_cone(0.0, rib), on_cone(1.0, rib)], "#dfa94f", 1.4)
  }

  hoops = 11 - gap
  for hoop in 1..=hoops {
    along = F64(hoop) / F64(hoops)
    brush.line(
      pen,
      [on_cone(along, -1.0), on_cone(along + 0.04, 0.0), on_cone(along, 1.0)],
      "#f6d488",
      1.6,
    )
  }

  pen.begin_path()
  pen.ellipse(-19, 0, 5, 17, 0, 0, 2.0 * pi)
  brush.fill(pen, "#38230e")
  brush.stroke(pen, "#f6d488", 2.5)
  pen.restore()
}

// `along` goes from 0 at the mouth to 1 at the tip, and `across` from -1 to 1.
fn on_cone(along: F64, across: F64) -> Point {
  Point { x: -19.0 + 42.0 * along, y: across * (16.0 - 12.0 * along) }
}
