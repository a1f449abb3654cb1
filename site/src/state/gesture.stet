// Tells a pinch from a drag that draws. Both begin with a finger on the map.

// A drag that ends as a `pinch` builds nothing. While it's `drawing`, the page can't zoom or
// scroll. One that's `undecided`, such as a tap, builds and leaves the browser alone.
pub type Gesture = undecided | pinch | drawing

pub type Sign =
  | first_finger_landed
  | drag_began
  // A finger that holds a drag has slid while it had the screen to itself, or any finger has slid
  // during a drag by a mouse or a pen.
  | slid_to_draw
  // Another finger has moved on the map, beside the one that holds a drag.
  | second_finger_moved

// Drawing outlasts its drag, so that a second finger that's still down can't start to zoom.
pub table Gesture.after(self, sign: Sign) -> Gesture {
  _        | :first_finger_landed => :undecided
  _        | :slid_to_draw        => :drawing
  :drawing | _                    => :drawing
  _        | :drag_began          => :undecided
  _        | :second_finger_moved => :pinch
}
