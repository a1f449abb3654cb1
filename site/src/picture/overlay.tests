import ../rules/samples

test "a basket's tag says how it does in the water that's shown" {
  plan = samples.built([(3, 5, :raise(2)), (3, 3, :cut(0)), (3, 3, :set_basket(5))])
  tags = [Level.drought, Level.low, Level.flood].map(
    level => basket_tag(plan, Water(plan, level), level, grid.cell_at(3, 3))
  )
  expect tags == ["5 cm · dry", "5 cm · 100% of current", "5 cm · under the flood"]
}

test "in a drought, ripples run east along the river and not in the creek" {
  found = ripples(Water(Plan(), :drought))
  expect found.any(
    one => one.cell == grid.cell_at(3, 5) and one.angle == 0.0 and one.strength > 0.99
  )
  expect not found.any(one => one.cell == grid.cell_at(3, 3))
}

type Offset = Int where 0 <= it <= 3
type TextWidth = Int where 50 <= it <= 170

// The work days pay for ten baskets at most.
type Crowd = List<(Offset, Offset, TextWidth)> where it.size <= 10

test "however baskets crowd together, their tags are on the map, and hide no basket, pond or tag" (
  corner: Cell,
  crowd: Crowd,
  pond_offsets: List<(Offset, Offset)>,
) {
  hex = grid.hex_of(corner)
  tags = crowd.map(((right, down, width)) => Tag {
    cell: grid.Hex { column: hex.column + right, row: hex.row + down }.nearest_cell(),
    text: "",
    text_width: F64(width),
  })

  ponds = pond_offsets.map(
    ((right, down)) => grid.Hex { column: hex.column + right, row: hex.row + down }.nearest_cell()
  )
  places = place_tags(tags, ponds)
  expect places.size == tags.size
  for i, at in places {
    reach = tags[i].text_width / 2.0
    expect reach <= at.x <= geometry.width - reach and 7.0 <= at.y <= geometry.height - 7.0
    for cell in tags.map(tag => tag.cell) + ponds {
      apart = center(cell) - at
      expect apart.y.abs() >= 30.0 or apart.x.abs() >= reach + 30.0
    }

    for j, other in places[..i] {
      // A tag is 21 units tall.
      expect (at.y - other.y).abs() >= 21.0
        or (at.x - other.x).abs() >= reach + tags[j].text_width / 2.0
    }
  }
}
