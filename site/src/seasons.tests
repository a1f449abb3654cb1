import test_tabs { BrowserTab, css, wait }
import ./player { build_blockade, open_game, run_to_end }

with test_tabs

test "each season has its own catch, on the timeline, on the map and in the count" {
  tab = open_game()
  build_blockade(tab, 6)
  run_to_end(tab)
  expect tab.texts(css(".timeline b")) == ["5", "12", "5", "3", "5", "12", "5", "3"]
  tab.click("Autumn, year 1")
  wait(500ms)
  expect tab.texts(css("figcaption")) == ["Autumn, year 1 · Low water"]
  expect tab.texts(css(".legend li")) == ["12 caught", "0 stranded", "0 swept past by floods"]
  expect tab.texts(css(".ledger li"))[0] == "Caught (12 large) 12"
  expect player.pin_at(tab, 3, 3, lift: 28) == "caught" and player.pin_at(tab, 9, 3, lift: 28) == ""

  // Looking back doesn't hide what came later.
  expect tab.count(css(".timeline b")) == 8
}
