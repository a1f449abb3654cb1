import ../rules/samples

test "a basket's tag says how it does in the water that's shown" {
  plan = samples.built([(3, 5, :raise(2)), (3, 3, :cut(0)), (3, 3, :set_basket(5))])
  tags = [Level.drought, Level.low, Level.flood].map(
    level => basket_tag(plan, Water(plan, level), level, grid.cell_at(3, 3))
  )
  expect tags == ["5 cm · dry", "5 cm · 100% of current", "5 cm · under the flood"]
}

test "in a drought, ripples run east along the river and not in the creek" {
  found = ripples(Water(Plan(), :drought))
  expect found.any(
    one => one.cell == grid.cell_at(3, 5) and one.angle == 0.0 and one.strength > 0.99
  )
  expect not found.any(one => one.cell == grid.cell_at(3, 3))
}
