test "on any cell, any stack of pins has its numbers on the map and clear of each other" {
  stacks: List<List<Pin>> = [[:caught], [:swept], [:caught, :swept], [:caught, :stranded, :swept]]
  for cell in 0..grid.cell_count {
    for shown in stacks {
      for i in 0..shown.size {
        // A number is 14 units tall.
        at = place(cell, shown, i)
        expect 7.0 <= at.y <= geometry.height - 7.0
        expect i == 0 or at.y - place(cell, shown, i - 1).y == 28.0
      }
    }
  }
}
