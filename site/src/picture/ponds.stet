// Paints the holding ponds. Each condition has its own rim and bed, as well as its own color.
import browser
import math { tau }
import ../rules/grid { Cell }
import ../rules/plan { Plan }
import ../rules/pond { Condition }
import ../rules/pond_marks { PondMark }
import ../rules/water { Water }
import ./brush { Pen }
import ./geometry { Point, center, noise, polar }
import ./labels { Label }

const radius = 19.0

// How far a pond's wall, or its waves, reach from its center.
pub const reach = 26.0

table bed_color(condition: Condition) -> Str {
  :sound   => "#176270"
  :dry     => "#d9b98c"
  :flooded => "#6558b0"
}

pub fn paint(pen: Pen, plan: Plan, water: Water) {
  for cell in plan.ponds() {
    condition = pond.condition(water, cell)
    brush.disc(pen, center(cell), radius, bed_color(condition))
    match condition {
      :sound => paint_wall(pen, cell)
      :dry => {
        paint_cracks(pen, cell)
        paint_wall(pen, cell)
      }
      :flooded => paint_waves(pen, cell)
    }
  }
}

// How many eels each pond holds. That changes as the years pass, so it isn't in the backdrop.
pub fn paint_numbers(pen: Pen, ponds: [PondMark]) {
  for one in ponds {
    ink = if one.condition == :dry { "#3a2710" } else { "white" }
    brush.write(pen, "{one.eels}", center(one.cell), "bold 15px system-ui, sans-serif", ink)
  }
}

// The room that pins have to leave, for a pond's number and some of its bed to show.
pub fn label(cell: Cell) -> Label {
  middle = Point { x: 14.0, y: 10.0 }
  Label { at: center(cell), shape: middle, text: middle }
}

fn paint_wall(pen: Pen, cell: Cell) {
  for i in 0..14 {
    brush.stone(pen, center(cell) + polar(F64(i) * tau / 14.0, radius + 1.0), 4.6, 66.0, cell + i)
  }
}

// They stay above and below the middle, where the pond's number goes.
fn paint_cracks(pen: Pen, cell: Cell) {
  for i, angle in [0.8, 1.6, 2.3, 3.9, 4.7, 5.5] {
    bend = 0.5 * (noise(cell, i) - 0.5)
    crack = [polar(angle, radius), polar(angle + bend, 13.0), polar(angle - bend, 9.5)]
    brush.line(pen, crack.map(point => center(cell) + point), "#7a5630", 1.2)
  }
}

// The wall is under water, and waves run over the top and the bottom of it.
fn paint_waves(pen: Pen, cell: Cell) {
  for down in [-13.0, 13.0] {
    wave = List.filled_by(25, i => {
      right = 2.0 * F64(i) - 24.0
      center(cell) + Point { x: right, y: down + 2.2 * (right * 0.5).sin() }
    })

    brush.line(pen, wave, "#f2fbff", 2.0)
  }
}
