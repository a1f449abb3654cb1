import test_tabs { BrowserTab, css, wait }
import ./player { click_cell, days_left, inspected, open_game, point, pond_look }

with test_tabs

const places: List<(Int, Int)> = [(4, 4), (3, 2), (10, 8)]

fn dig_three_ponds() -> BrowserTab {
  tab = open_game()
  tab.click("Pond")
  for (column, row) in places { click_cell(tab, column, row) }

  tab
}

test "ponds are dug, refused, removed, undone and saved like other works" {
  tab = dig_three_ponds()
  expect days_left(tab) == 28 and tab.count(css(".toast")) == 0
  click_cell(tab, 3, 3)
  click_cell(tab, 3, 5)
  expect tab.has_text(css(".toast"), "A pond needs marsh, flats or a stony rise.")
  tab.click("Channel")
  click_cell(tab, 4, 4)
  expect tab.texts(css(".toast")).any(toast => toast.contains("Something else is built here."))
  expect days_left(tab) == 28
  tab.click("Remove")
  click_cell(tab, 4, 4)
  expect days_left(tab) == 34
  tab.click("Undo")
  expect days_left(tab) == 28
  tab.reload()
  point(tab, 4, 4)
  expect days_left(tab) == 28 and inspected(tab).starts_with("Stony rise with a pond.")
}

test "a drag digs one pond" {
  tab = open_game()
  tab.click("Pond")
  player.drag_along(tab, 4, 4, 8)
  expect days_left(tab) == 34
}

test "while the player plans, each pond looks sound, dry or flooded, and is described as that" {
  set_time_limit(120s)
  tab = dig_three_ponds()
  expected = [
    ("Drought", ["sound", "dry", "dry"]),
    ("Low water", ["sound", "sound", "dry"]),
    ("High water", ["sound", "sound", "flooded"]),
    ("Flood", ["sound", "flooded", "flooded"]),
  ]
  for (level, looks) in expected {
    tab.click(level)
    wait(1s)
    for i, (column, row) in places {
      expect pond_look(tab, column, row) == looks[i]
      point(tab, column, row)
      expect inspected(tab).lower_ascii().contains("with a pond. {looks[i]}")
    }
  }
}

test "a pond's description warns until a basket touches it" {
  tab = open_game()
  click_cell(tab, 2, 3)
  tab.click("Pond")
  point(tab, 4, 4)
  expect inspected(tab) == "Stony rise. Dry. Building takes 6 days."
  click_cell(tab, 4, 4)
  expect inspected(tab) == "Stony rise with a pond. Sound, with 0 eels. It touches no basket!"
  tab.click("Basket")
  click_cell(tab, 3, 3)
  point(tab, 4, 4)
  expect inspected(tab) == "Stony rise with a pond. Sound, with 0 eels."
}

test "in a narrow window, a click that removes the last pond leaves the work below it" {
  tab = open_game()
  tab.resize(360, 900)
  player.load_works(tab, [(3, 3, :set_basket(4)), (3, 2, :dig_pond)])
  tab.click("Remove")
  player.scroll_to_top(tab)
  player.click_with_slip(tab, 3, 2)
  expect days_left(tab) == 36
}
