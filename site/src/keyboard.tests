import test_tabs { css, wait }
import ./player { has_cursor, is_in_view, open_game, press_keys, run_to_end }

with test_tabs

test "the keys' place shows on a season's map" {
  tab = open_game()
  run_to_end(tab)
  tab.focus(css("canvas"))
  press_keys(tab, "up", 3)
  wait(500ms)
  expect player.inspected(tab) == "Stony rise. 0 caught, 0 stranded, 0 swept past."
  expect has_cursor(tab, 2, 1) and not has_cursor(tab, 2, 3)
}

test "a map that's too wide for the window follows the keys to the sea" {
  tab = open_game()
  tab.resize(640, 800)
  tab.focus(css("canvas"))
  press_keys(tab, "right", 19)
  wait(500ms)
  expect player.inspected(tab).starts_with("Sea.") and is_in_view(tab, 20, 3, 800)
}
