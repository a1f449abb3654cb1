import test_tabs { css, wait }
import ./player { has_cursor, is_in_view, open_game, press_keys, run_to_end }

with test_tabs

test "the keys' place shows on a season's map" {
  tab = open_game()
  run_to_end(tab)
  tab.focus(css("canvas"))
  press_keys(tab, "up", 3)
  wait(500ms)
  expect player.inspected(tab) == "Stony rise. 0 caught, 0 stranded, 0 swept past."
  expect has_cursor(tab, 2, 1) and not has_cursor(tab, 2, 3)
}

test "a map that's too wide for the window follows the keys to the sea" {
  tab = open_game()
  tab.resize(640, 800)
  tab.focus(css("canvas"))
  press_keys(tab, "right", 19)
  wait(500ms)
  expect player.inspected(tab).starts_with("Sea.") and is_in_view(tab, 20, 3, 800)
}

// The last window is a laptop's, zoomed in so far that the map is taller than it is.
test "in any window, the keys' place is marked and in view at each corner of the map" {
  set_time_limit(240s)
  (width, height) = each((1280, 800), (390, 800), (640, 300))
  is_building = each(true, false)
  tab = open_game()
  tab.resize(width, height)
  if is_building { tab.click("Channel") } else { run_to_end(tab) }
  tab.focus(css("canvas"))
  press_keys(tab, "up", 4)
  legs = [("right", 16, 18, 0), ("down", 12, 18, 12), ("left", 17, 1, 12), ("up", 12, 1, 0)]
  for (key, steps, column, row) in legs {
    press_keys(tab, key, steps)
    wait(500ms)
    expect is_in_view(tab, column, row, height) and has_cursor(tab, column, row)
  }
}
