fn after_all(signs: [Sign]) -> Gesture {
  var gesture = Gesture.undecided
  for sign in signs { gesture = gesture.after(sign) }

  gesture
}

test "whichever comes first, a slide or a second finger, makes a touch a drag or a pinch" {
  expect after_all([:drag_began]) == :undecided
  expect after_all([:drag_began, :second_finger_moved]) == :pinch
  expect after_all([:drag_began, :slid_to_draw, :second_finger_moved]) == :drawing
}

test "a finger that slides on after the second has lifted draws after all" {
  expect after_all([:drag_began, :second_finger_moved, :slid_to_draw]) == :drawing
}

test "a pinch doesn't spoil the next drag, and drawing lasts until the next touch" {
  expect after_all([:second_finger_moved, :drag_began]) == :undecided
  expect after_all([:slid_to_draw, :drag_began]) == :drawing
  expect after_all([:slid_to_draw, :first_finger_landed]) == :undecided
}
