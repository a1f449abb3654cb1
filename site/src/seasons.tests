import test_tabs { BrowserTab, css, wait }
import ./player { build_blockade, open_game, run_to_end }
import ./rules/calendar
import ./rules/grid { Hex }
import ./rules/marks { Marks }
import ./rules/outcome { Outcome }
import ./rules/samples

with test_tabs

test "each season has its own catch, on the timeline, on the map and in the count" {
  tab = open_game()
  build_blockade(tab, 6)
  run_to_end(tab)
  expect tab.texts(css(".timeline b")) == ["5", "12", "5", "3", "5", "12", "5", "3"]
  tab.click("Autumn, year 1")
  wait(500ms)
  expect tab.texts(css(".caption")) == ["Autumn, year 1 · Low water"]
  expect tab.texts(css(".legend li")) == ["12 caught", "0 stranded", "0 swept past by floods"]
  expect tab.texts(css(".ledger li"))[0] == "Caught (12 large) 12"
  expect player.pin_at(tab, 3, 3, lift: 18) == "caught" and player.pin_at(tab, 9, 3, lift: 18) == ""

  // Looking back doesn't hide what came later.
  expect tab.count(css(".timeline b")) == 8
}

fn busiest(counts: [Int]) -> Hex { grid.hex_of(counts.find(counts.max() else 0) else 0) }

test "a flood's map shows where eels were swept past, and the next season's where they lay" {
  run = Outcome(samples.built(samples.spare_basket), :generations)
  swept = Marks(run.world, run.journeys, calendar.season(4, :autumn)).swept
  stranded = Marks(run.world, run.journeys, calendar.season(4, :winter)).stranded
  (washed, dried) = (busiest(swept), busiest(stranded))

  tab = open_game()
  tab.click("6. Built to last")
  player.build_spare_basket(tab)
  tab.click("Let the years pass")
  tab.click("Autumn, year 5")
  wait(1s)
  expect tab.texts(css(".legend li"))
    == ["0 caught", "0 stranded", "{swept.sum()} swept past by floods"]
  expect player.pin_at(tab, washed.column, washed.row) == "swept"
  tab.click("Winter, year 5")
  wait(1s)
  expect tab.texts(css(".legend li"))
    == ["0 caught", "{stranded.sum()} stranded", "0 swept past by floods"]
  expect tab.texts(css(".ledger li"))[2] == "Stranded {stranded.sum()}"
  expect player.pin_at(tab, dried.column, dried.row) == "stranded"
  player.point(tab, dried.column, dried.row)
  expect player.inspected(tab)
    .ends_with(" 0 caught, {stranded.max() else 0} stranded, 0 swept past.")
}

test "a flood's map has no swept pin or glow until the plan has a basket" {
  set_time_limit(120s)
  tab = open_game()
  tab.click("4. The big wet")
  run_to_end(tab)
  expect tab.texts(css(".legend li"))[2] == "0 swept past by floods"
  tab.click("Autumn, year 2")
  wait(1s)
  expect player.pin_at(tab, 3, 2) == "" and not player.flat_glows(tab, 3, 2)

  tab.click("Change the plan")
  player.build_spare_basket(tab)
  run_to_end(tab)
  expect tab.texts(css(".legend li"))[2] == "79 swept past by floods"
  tab.click("Autumn, year 2")
  wait(1s)
  expect player.pin_at(tab, 3, 2) == "swept" and player.flat_glows(tab, 3, 2)
}

test "the legend and a cell's description leave out eels that would have slipped through" {
  tab = open_game()
  tab.click("4. The big wet")
  tab.click("Channel")
  tab.click("Deep")
  player.drag_along(tab, 5, 5, 7)
  tab.click("Basket")
  tab.type("Gap width", "5")
  player.click_cell(tab, 6, 5)
  run_to_end(tab)
  expect tab.texts(css(".legend li")) == ["78 caught", "5 stranded", "32 swept past by floods"]
  player.point(tab, 6, 5)
  expect player.inspected(tab)
    == "Deep channel with a 5 cm basket. 78 caught, 0 stranded, 17 swept past."
  expect tab.attribute(css(".legend [data-tip]"), "data-tip")
    == "A flood took these over a basket, a dam or the flats. Only eels thick enough for one of your baskets to hold are marked. They count as escaped once they reach the sea."
  expect tab.texts(css(".verdict h3, .verdict p")) == [
    "Year 2 fell short, with 11 large eels caught.",
    "The flood went over your deep baskets. One in the creek or a shallow channel keeps working.",
  ]
}

test "eels that were stranded in the bottom row can be seen while their cell is described" {
  tab = open_game()
  tab.click("6. Built to last")
  run_to_end(tab)
  player.point(tab, 14, 12)
  wait(500ms)
  expect player.inspected(tab) == "Grassy flat. 0 caught, 1 stranded, 0 swept past."
  expect not player.is_under_words(tab, 14, 12)
}
