// A plain model of what a pin covers, for the tests of their layout. It doesn't use their labels.

// Goes by the shape that's painted. A line out from a point inside crosses an odd number of sides.
pub fn covers(one: Pin, point: Point) -> Bool {
  at = (point - one.at) * (1.0 / one.radius())
  if one.kind == :caught { return at.length() < 1.0 }
  corners = match one.kind {
    :stranded => diamond
    :died => square
    :washed_out => drop
    else => arrow
  }

  var is_inside = false
  for i, (x, y) in corners {
    (next_x, next_y) = corners[(i + 1) % corners.size]
    if (y > at.y) != (next_y > at.y) and at.x < x + (at.y - y) * (next_x - x) / (next_y - y) {
      is_inside = not is_inside
    }
  }

  is_inside
}

// A number is 14 units tall, and each digit is at most 10 wide.
pub fn covers_number(top: Pin, under: Pin) -> Bool {
  reach = 5 * "{under.count}".size
  for right in -reach..=reach {
    for down in -7..=7 {
      if covers(top, under.at + Point { x: F64(right), y: F64(down) }) { return true }
    }
  }

  false
}
