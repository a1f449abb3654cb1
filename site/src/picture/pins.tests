import ../rules/plan { Plan }
import ./pin { covers, covers_number }

test "on any cell, any stack of pins has its numbers on the map and clear of each other" {
  stacks: List<List<Kind>> = [[:caught], [:swept], [:caught, :swept], [:caught, :stranded, :swept]]
  for cell in 0..grid.cell_count {
    for shown in stacks {
      for i in 0..shown.size {
        // A number is 14 units tall.
        at = place_in_stack(cell, shown, i)
        expect 7.0 <= at.y <= geometry.height - 7.0
        expect i == 0 or at.y - place_in_stack(cell, shown, i - 1).y == 28.0
      }
    }
  }
}

// What a test has put on the map.
data Scene { marks: Marks, ponds: List<PondMark> = [] }

fn Scene.new() -> Scene {
  nothing = List.filled(grid.cell_count, 0)
  Scene { marks: Marks { caught: nothing, stranded: nothing, swept: nothing } }
}

fn Scene.mark(edit self, cell: grid.Cell, caught: Int = 0, stranded: Int = 0, swept: Int = 0) {
  @marks.caught[cell] = caught
  @marks.stranded[cell] = stranded
  @marks.swept[cell] = swept
}

// The pond is full, so its number is as wide as can be. A plan has its ponds in reading order.
fn Scene.dig(edit self, cell: grid.Cell, died: Int, washed_out: Int) {
  @ponds.push(PondMark { cell, condition: :sound, eels: 10, died, washed_out })
  @ponds.sort_by(one => one.cell)
}

fn Scene.pins(self) -> List<Pin> { lay_out(@marks, @ponds) }

fn near(corner: grid.Cell, right: Int, down: Int) -> grid.Cell {
  hex = grid.hex_of(corner)
  grid.Hex { column: hex.column + right, row: hex.row + down }.nearest_cell()
}

// Every count has a pin, whose number is on the map, and no pin covers a pin's or a pond's number.
fn expect_readable(scene: Scene) {
  placed = scene.pins()
  losses = scene.ponds.flat_map(one => [one.died, one.washed_out])
  counts = scene.marks.caught + scene.marks.stranded + scene.marks.swept + losses
  expect placed.size == counts.count(count => count > 0)
  for i, one in placed {
    reach = 5.0 * F64("{one.count}".size)
    expect reach <= one.at.x <= geometry.width - reach and 7.0 <= one.at.y <= geometry.height - 7.0
    for j, other in placed { expect i == j or not covers_number(other, one) }

    for pond in scene.ponds {
      expect not covers_number(one, Pin { ..one, count: pond.eels, at: center(pond.cell) })
    }
  }
}

type Offset = Int where 0 <= it <= 2
type Eels = Int where 0 <= it <= 900
type Crowd = List<(Offset, Offset, Eels, Eels, Eels)> where it.size <= 4

test "however pins crowd together, each number is on the map and can be read" (
  corner: grid.Cell,
  crowd: Crowd,
) {
  var scene = Scene()
  for (right, down, caught, stranded, swept) in crowd {
    scene.mark(near(corner, right, down), caught: caught, stranded: stranded, swept: swept)
  }

  expect_readable(scene)

  // Even a crowd of the largest pins pushes none far from its cell.
  for one in scene.pins() {
    expect (one.at - center(one.cell)).length() <= geometry.cell_width * F64(crowd.size)
  }
}

// A pond loses at most 10 eels in every other season of six years.
type Losses = Int where 0 <= it <= 120
type Ponds = List<(Offset, Offset, Losses, Losses, Eels, Eels)> where it.size <= 4

test "however ponds crowd round a basket, their numbers and their pins can be read" (
  corner: grid.Cell,
  caught: Eels,
  crowd: Ponds,
) {
  var scene = Scene()
  basket = near(corner, 1, 1)
  scene.mark(basket, caught: caught)
  for (right, down, died, washed_out, stranded, swept) in crowd {
    cell = near(corner, right, down)
    if cell == basket or scene.ponds.any(one => one.cell == cell) { continue }
    scene.dig(cell, died, washed_out)
    scene.mark(cell, stranded: stranded, swept: swept)
  }

  expect_readable(scene)
}

// A pond's wall reaches 25 units from its center.
fn touches(one: Pin, pond: grid.Cell) -> Bool {
  (one.at - center(pond)).length() < 25.0
    or List
      .filled_by(63, i => geometry.polar(0.1 * F64(i), 25.0))
      .any(rim => covers(one, center(pond) + rim))
}

// The straight way from the bed of a pin's pond up to the pin's edge. It's empty if they overlap.
fn way_to(one: Pin) -> List<Point> {
  apart = one.at - center(one.cell)
  List
    .filled_by(
      apart.length().to_int_clamped(16, 2000) - 16,
      i => center(one.cell) + geometry.polar(apart.angle(), F64(16 + i)),
    )
    .filter(point => not covers(one, point))
}

// A number is 14 units tall, and each digit is at most 10 wide.
fn crosses_number(way: [Point], number: Int, at: Point) -> Bool {
  reach = 5.0 * F64("{number}".size)
  way.any(point => (point.x - at.x).abs() <= reach and (point.y - at.y).abs() <= 7.0)
}

fn expect_plain_owners(scene: Scene) {
  placed = scene.pins()
  for i, one in placed {
    if one.kind is not (:died | :washed_out) { continue }
    way = way_to(one)
    for j, other in placed {
      if i == j { continue }
      expect not covers_number(other, one) and not covers_number(one, other)
      expect not crosses_number(way, other.count, other.at)

      // Only what's painted later can hide a line.
      expect j < i or not way.any(point => covers(other, point))
    }

    for pond in scene.ponds {
      expect not crosses_number(way, pond.eels, center(pond.cell))
      expect pond.cell == one.cell or not touches(one, pond.cell)
    }
  }
}

type Spread = Int where 0 <= it <= 3

test "however ponds crowd, a loss's pin is on no other pond, and nothing parts it from its own" (
  corner: grid.Cell,
  crowd: List<(Spread, Spread, Losses, Losses, Eels)>,
) {
  var scene = Scene(), plan = Plan()
  for (right, down, died, washed_out, stranded) in crowd {
    cell = near(corner, right, down)
    plan.apply(cell, :dig_pond) catch _ { continue }
    scene.dig(cell, died, washed_out)
    scene.mark(cell, stranded: stranded)
  }

  expect_plain_owners(scene)
}

test "twelve ponds packed into the marsh at the map's edge can each show both losses" {
  places = [
    (7, 0), (8, 0), (9, 0), (10, 0), (11, 0), (6, 1), (7, 1), (8, 1), (9, 1), (10, 1), (11, 1),
    (10, 2),
  ]
  var scene = Scene()
  for (column, row) in places { scene.dig(grid.cell_at(column, row), 120, 120) }

  expect_plain_owners(scene)
}
