// Paints the eels that are swimming.
import math { pi }
import ../rules/calendar
import ../rules/eel
import ../rules/grid
import ../rules/journey { Journey }
import ../rules/wetland
import ./brush { Pen }
import ./geometry { Point, between, center, polar }

const scout_lap_seconds = 18.0

// How wide an eel is at each joint, from its nose to its tail.
const profile: List<F64> = [0.35, 0.95, 1.0, 1.0, 0.95, 0.9, 0.8, 0.65, 0.45, 0.1]

// `time` is in ticks, and may be part of the way through one.
pub fn paint(pen: Pen, journeys: [Journey], time: F64) {
  for id, journey in journeys {
    if journey.fate_at(time.floor().to_int_clamped(0, journey.end())) == :swimming {
      paint_eel(pen, journey, id, time)
    }
  }
}

// Scouts swim their first season over and over, strung out one behind another.
pub fn paint_scouts(pen: Pen, scouts: [Journey], seconds: F64) {
  for id, scout in scouts {
    laps = seconds / scout_lap_seconds + F64(id) / F64(scouts.size)
    ticks = (laps - laps.floor()) * F64(calendar.season_ticks)
    if ticks < F64(scout.moves.size) { paint_eel(pen, scout, id, F64(scout.entered) + ticks) }
  }
}

fn paint_eel(pen: Pen, journey: Journey, id: Int, time: F64) {
  (route, distance) = route_so_far(journey, id, time)
  girth = F64(journey.girth)
  var left = List<Point>(), right = List<Point>()
  for joint, width in profile {
    along = distance - F64(joint) * (0.025 + 0.009 * girth)
    side = polar((on_route(route, along) - on_route(route, along - 0.05)).angle() + pi / 2.0, 1.0)
    sway = (time * 2.2 - F64(joint) * 0.85 + F64(id)).sin() * (0.6 + 0.3 * F64(joint))
    spine = on_route(route, along) + side * sway
    left.push(spine + side * width * (0.4 + 0.33 * girth))
    right.push(spine - side * width * (0.4 + 0.33 * girth))
  }

  brush.trace_line(pen, left + right.reversed())
  brush.fill(pen, if eel.is_large(journey.girth) { "#1b2a26" } else { "#5d5a26" })
}

// The places that the eel has made for, and how many of them it has got past by now.
fn route_so_far(journey: Journey, id: Int, time: F64) -> (List<Point>, F64) {
  start = lane(wetland.inlet, id)
  var route: List<Point> = [start - Point { x: 96.0 }, start - Point { x: 48.0 }, start]
  var distance = 2.0
  for i, move in journey.moves {
    progress = time - F64(journey.entered + i)
    if move.to == journey.cell_before(i) { continue }
    route.push(lane(move.to, id))
    if progress <= 0.0 { break }
    distance += min(progress, 1.0)
  }

  (route, distance)
}

// Each eel keeps to its own side of a stream, and they spread out in the lake.
fn lane(cell: grid.Cell, id: Int) -> Point {
  center(cell) + geometry.scatter(id, 1, if wetland.ground_at(cell) == :lake { 28.0 } else { 14.0 })
}

// A point on a curve that rounds off the route's corners.
fn on_route(route: [Point], distance: F64) -> Point {
  index = distance.round().to_int_clamped(1, route.size - 1)
  part = distance - F64(index) + 0.5
  (before, corner, after) = (route[index - 1], route[index], route[min(index + 1, route.size - 1)])
  between(
    between(before, corner, part: 0.5 + part / 2.0),
    between(corner, after, part: part / 2.0),
    part: part,
  )
}
