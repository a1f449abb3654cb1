import test_tabs { BrowserTab, css, wait }
import ./player { build_blockade, click_cell, days_left, open_game, run_to_end }
import ./rules/samples

with test_tabs

fn ledger(tab: BrowserTab) -> List<Text> { tab.texts(css(".ledger h3, .ledger li")) }

fn sum_of_numbers(texts: [Text]) -> Int {
  texts.join(" ").split(' ').list().sum(word => word.to_int() else 0)
}

test "gaps of 6 cm take a sixth of two years' eels" {
  tab = open_game()
  build_blockade(tab, 6)
  run_to_end(tab)
  expect ledger(tab) == [
    "300 eels entered",
    "Caught (50 large) 50",
    "Escaped to sea (100 large) 250",
    "Stranded 0",
    "Still swimming 0",
  ]
}

test "the years play to their end, and the count balances all the way" {
  set_time_limit(120s)
  tab = open_game()
  click_cell(tab, 3, 3)
  tab.click("Let the years pass")
  expect tab.texts(css(".caption")) == ["Summer, year 1 · Low water"]
  tab.click("Faster")
  for _ in 0..15 {
    wait(1s)
    expect sum_of_numbers(tab.texts(css(".ledger h3")))
      == sum_of_numbers(tab.texts(css(".ledger b")))
  }

  expect tab.texts(css(".caption")) == ["All seasons up to spring, year 2"]
  tab.click("Play")
  expect tab.texts(css(".caption")) == ["Summer, year 1 · Low water"]
}

test "Pause holds the count still" {
  tab = open_game()
  tab.click("Let the years pass")
  wait(1s)
  tab.click("Pause")
  paused = ledger(tab)
  wait(1s)
  expect ledger(tab) == paused
  tab.click("Play")
  wait(1s)
  expect ledger(tab) != paused
}

test "nothing can be built or undone while the years pass" {
  tab = open_game()
  click_cell(tab, 3, 3)
  tab.click("Let the years pass")
  click_cell(tab, 9, 3)
  tab.press_in(css("canvas"), "enter")
  tab.press("ctrl+z")
  tab.click("Change the plan")
  expect days_left(tab) == 36 and tab.is_disabled("Redo")
}

test "small eels in the catch aren't counted as large" {
  tab = open_game()
  build_blockade(tab, 3)
  run_to_end(tab)
  expect ledger(tab)[..3]
    == ["225 eels entered", "Caught (113 large) 150", "Escaped to sea (0 large) 75"]
  expect tab.texts(css(".timeline b")) == ["15", "36", "15", "9", "8", "18", "7", "5"]
}

test "with every route dammed, the eels crowd in the lake and wait there from year to year" {
  tab = open_game()
  tab.click("Dam")
  click_cell(tab, 3, 3)
  click_cell(tab, 3, 5)
  tab.hover("Dam")
  expect player.inspected(tab) == "No water gets to the sea at this level, so eels will wait."
  run_to_end(tab)
  wait(500ms)
  expect player.has_large_eel(tab, 0, 4) and not player.has_large_eel(tab, 10, 5)
  expect tab.texts(css("tbody tr")) == ["1 150 0 0 0 0 0 150", "2 75 0 0 0 0 0 225"]
  tab.click("Summer, year 2")
  expect ledger(tab)[0] == "15 eels entered + 150 from last season"
}

// A frame takes an eighth of a tick or so, which catches the page between one season and the next.
test "a pond loses its eels in the first frame of a dry season, and fills as a season ends" {
  set_time_limit(120s)
  tab = open_game()
  player.load_works(tab, samples.drying_pond)
  tab.click("6. Built to last")
  tab.click("Let the years pass")
  tab.click("Summer, year 1")
  player.point(tab, 6, 4)
  in_summer = player.inspected(tab)
  tab.set_frame_rate(60)
  tab.press_in("Play", "enter")
  wait(100ms)
  expect tab.texts(css(".caption")) == ["Autumn, year 1 · High water"]
  expect player.inspected(tab) == in_summer
  tab.press_in("Autumn, year 1", "enter")
  expect player.inspected(tab) == "Stony rise with a pond. Sound, with 10 eels."

  tab.press_in("Spring, year 1", "enter")
  expect player.inspected(tab) == "Stony rise with a pond. Sound, with 5 eels."
  tab.press_in("Play", "enter")
  wait(100ms)
  expect player.inspected(tab) == "Stony rise with a pond. Dry, with 0 eels. 5 died."
}
