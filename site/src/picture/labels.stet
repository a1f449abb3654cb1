// Finds room on the map for things that have to be read, so that none covers another's text.
import ./geometry { Point }

// How far a label's center stays from the map's top and bottom.
pub const margin = 12.0

// `shape` and `text` say how far each reaches from the center, to the side and upward.
pub data Label { at: Point, shape: Point, text: Point }

// Just a pin's or a pond's number. It's 14 units tall, and each digit is at most 10 wide.
pub fn number(value: Int, at: Point) -> Label {
  reach = Point { x: 5.0 * F64("{value}".size), y: 7.0 }
  Label { at, shape: reach, text: reach }
}

// A box that a label's center has to keep out of, because of another label.
data Zone { center: Point, reach: Point }

fn Zone.has(self, point: Point) -> Bool {
  (point.x - @center.x).abs() < @reach.x and (point.y - @center.y).abs() < @reach.y
}

// Gives each label's place. One that's in the way of an earlier one, or of one that's `fixed`,
// moves to clear ground nearby.
pub fn spread(labels: [Label], fixed: [Label] = []) -> List<Point> {
  var settled: List<Label> = copy fixed
  for label in labels {
    zones = settled.map(other => Zone { center: other.at, reach: room_between(label, other) })
    settled.push(Label { ..label, at: find_room(label, zones) })
  }

  settled[fixed.size..].map(label => label.at)
}

// Whether the label can stay where it is, with these others already there.
pub fn is_clear_of(label: Label, others: [Label]) -> Bool {
  not others.any(
    other => Zone { center: other.at, reach: room_between(label, other) }.has(label.at)
  )
}

// Two labels are far enough apart if their centers differ by this much in either direction.
fn room_between(a: Label, b: Label) -> Point {
  (one_way, other_way) = (a.shape + b.text, b.shape + a.text)
  Point { x: max(one_way.x, other_way.x), y: max(one_way.y, other_way.y) }
}

// Tries either side of whatever is in the way, and just above and below everything. On a map with
// no room at all, a label stays where it was.
fn find_room(label: Label, zones: [Zone]) -> Point {
  in_the_way = zones.filter(zone => zone.has(label.at))
  if in_the_way.is_empty() { return label.at }

  xs = [label.at.x] + in_the_way.flat_map(zone => just_past(zone.center.x, zone.reach.x))
  ys = [label.at.y] + zones.flat_map(zone => just_past(zone.center.y, zone.reach.y))
  choices = xs.flat_map(x => ys.map(y => Point { x, y })).sorted_by(at => (at - label.at).length())
  choices.first_where(at => is_on_map(label, at) and not zones.any(zone => zone.has(at)))
    else label.at
}

fn just_past(middle: F64, reach: F64) -> List<F64> { [middle - reach - 1.0, middle + reach + 1.0] }

pub fn is_on_map(label: Label, at: Point) -> Bool {
  label.shape.x <= at.x <= geometry.width - label.shape.x
    and margin <= at.y <= geometry.height - margin
}
