expect neighbors(0) == [1, 21]
expect neighbors(cell_at(1, 1)) == [23, 44, 43, 21, 1, 2]

test "a cell's neighbors are all the cells that touch it" {
  for cell in 0..cell_count {
    touching = List.filled_by(cell_count, i => i).filter(other => are_touching(cell, other))
    expect neighbors(cell).sorted() == touching
  }
}
