import test_tabs { BrowserTab, css, wait }
import ./player { build_blockade, open_game, run_to_end }
import ./rules/calendar
import ./rules/grid { Hex }
import ./rules/marks { Marks }
import ./rules/outcome { Outcome }
import ./rules/plan { Plan }

with test_tabs

test "each season has its own catch, on the timeline, on the map and in the count" {
  tab = open_game()
  build_blockade(tab, 6)
  run_to_end(tab)
  expect tab.texts(css(".timeline b")) == ["5", "12", "5", "3", "5", "12", "5", "3"]
  tab.click("Autumn, year 1")
  wait(500ms)
  expect tab.texts(css(".caption")) == ["Autumn, year 1 · Low water"]
  expect tab.texts(css(".legend li")) == ["12 caught", "0 stranded", "0 swept past by floods"]
  expect tab.texts(css(".ledger li"))[0] == "Caught (12 large) 12"
  expect player.pin_at(tab, 3, 3, lift: 18) == "caught" and player.pin_at(tab, 9, 3, lift: 18) == ""

  // Looking back doesn't hide what came later.
  expect tab.count(css(".timeline b")) == 8
}

fn busiest(counts: [Int]) -> Hex { grid.hex_of(counts.find(counts.max() else 0) else 0) }

test "a flood's map shows where eels were swept past, and the next season's where they lay" {
  run = Outcome(Plan(), :generations)
  swept = Marks(run.world, run.journeys, calendar.season(4, :autumn)).swept
  stranded = Marks(run.world, run.journeys, calendar.season(4, :winter)).stranded
  (washed, dried) = (busiest(swept), busiest(stranded))

  tab = open_game()
  tab.click("6. Built to last")
  tab.click("Let the years pass")
  tab.click("Autumn, year 5")
  wait(1s)
  expect tab.texts(css(".legend li"))
    == ["0 caught", "0 stranded", "{swept.sum()} swept past by floods"]
  expect player.pin_at(tab, washed.column, washed.row) == "swept"
  tab.click("Winter, year 5")
  wait(1s)
  expect tab.texts(css(".legend li"))
    == ["0 caught", "{stranded.sum()} stranded", "0 swept past by floods"]
  expect tab.texts(css(".ledger li"))[2] == "Stranded {stranded.sum()}"
  expect player.pin_at(tab, dried.column, dried.row) == "stranded"
  player.point(tab, dried.column, dried.row)
  expect player.inspected(tab)
    .ends_with(" 0 caught, {stranded.max() else 0} stranded, 0 swept past.")
}

test "eels that were stranded in the bottom row can be seen while their cell is described" {
  tab = open_game()
  tab.click("6. Built to last")
  run_to_end(tab)
  player.point(tab, 14, 12)
  wait(500ms)
  expect player.inspected(tab) == "Grassy flat. 0 caught, 1 stranded, 0 swept past."
  expect not player.is_under_words(tab, 14, 12)
}
