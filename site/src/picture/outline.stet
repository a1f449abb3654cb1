// Traces the edges of a group of cells, so that it can be drawn as a shore and not as hexagons.
import ../rules/grid { Cell, Hex, Side }
import ./geometry { Point }

// Cells at the map's edge count as going on for this far, so that no shore is drawn along it.
const margin = 2

data Edge { hex: Hex, side: Side }

// Returns a loop of points round each patch of the cells that are `inside`, and round each hole.
pub fn loops(inside: [Bool]) -> List<List<Point>> {
  var found = List<List<Point>>(), seen = Set<Edge>()
  for row in -margin..grid.rows + margin {
    for column in -margin..grid.columns + margin {
      // Every loop has an edge that faces east.
      edge = Edge { hex: Hex { column, row }, side: 0 }
      if covers(inside, edge.hex)
          and not covers(inside, edge.hex.across(0))
          and not seen.has(edge) {
        found.push(follow(inside, edge, edit seen))
      }
    }
  }

  found
}

fn covers(inside: [Bool], hex: Hex) -> Bool {
  -margin <= hex.column < grid.columns + margin
    and -margin <= hex.row < grid.rows + margin
    and inside[hex.nearest_cell()]
}

fn follow(inside: [Bool], start: Edge, edit seen: Set<Edge>) -> List<Point> {
  var points = List<Point>(), edge = start
  while not seen.has(edge) {
    seen.add(edge)
    points.push(shore_point(edge.hex, edge.side))
    ahead = edge.hex.across((edge.side + 1) % 6)
    edge = if covers(inside, ahead) {
      Edge { hex: ahead, side: (edge.side + 5) % 6 }
    } else {
      Edge { hex: edge.hex, side: (edge.side + 1) % 6 }
    }
  }

  points
}

// The middle of a side, nudged in the same way whichever of its two cells asks.
fn shore_point(hex: Hex, side: Side) -> Point {
  other = hex.across(side)
  nudge = geometry.scatter(hex.column + other.column, hex.row + other.row, 4.5)
  geometry.between(geometry.hex_center(hex), geometry.hex_center(other)) + nudge
}

test "a ring of cells has an inner shore and an outer one" {
  ring = grid.neighbors(grid.cell_at(5, 5))
  found = loops(List.filled_by(grid.cell_count, cell => ring.has(cell)))
  expect found.map(points => points.size).sorted() == [6, 18]
}
