import test_tabs { BrowserTab, css, wait }
import ./player { build_blockade, click_cell, days_left, open_game, run_to_end }

with test_tabs

test "the works, the challenge and the wins outlast a reload" {
  tab = open_game()
  build_blockade(tab, 6)
  run_to_end(tab)
  tab.click("Next challenge")
  tab.click("Undo")
  tab.reload()
  expect days_left(tab) == 36 and tab.count(css(".won")) == 1
  expect tab.texts(css(".brief h2")) == ["Turn the current"]
}

test "two tabs build on each other's work, and neither can undo the other's" {
  (first, second) = (open_game(), open_game())
  click_cell(first, 3, 3)
  wait(500ms)
  click_cell(second, 9, 3)
  wait(500ms)
  expect days_left(first) == 32 and days_left(second) == 32 and first.is_disabled("Undo")
}

test "the game can be played when its save is unreadable, and storage is full" {
  tab = open_game()
  tab.store(:local, "plan", "eels")
  tab.reload()
  expect days_left(tab) == 40
  tab.set_storage_full(true)
  click_cell(tab, 3, 3)
  expect days_left(tab) == 36
}

// A tab that's frozen, or kept for the Back button, doesn't hear what another one saves.
fn build_unheard(tab: BrowserTab) {
  basket_at_9_3 = `{"steps":[{"cell":72,"change":{"set_basket":4}}]}`
  tab.hide()
  tab.store(:local, "plan", basket_at_9_3, is_heard: false)
  tab.show()
}

test "a tab that slept through another's work builds on it" {
  tab = open_game()
  build_unheard(tab)
  click_cell(tab, 3, 3)
  expect days_left(tab) == 32
  tab.reload()
  expect days_left(tab) == 32
}
