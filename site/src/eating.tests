import test_tabs { BrowserTab, css }
import ./player { load_works, open_game, run_to_end }
import ./rules/samples { lower_cut, shallow_cut, short_cut, two_baskets }

with test_tabs

fn eaten(tab: BrowserTab, year: Int) -> List<Text> {
  tab.texts(css(".year:nth-child({year}) .meals li"))
}

test "each season shows how many were eaten once it's over, and a hungry one stands out" {
  tab = open_game()
  load_works(tab, short_cut)
  tab.click("7. Food all year")
  tab.click("Let the years pass")
  tab.click("Autumn, year 1")
  expect eaten(tab, 1) == ["Summer: 6 eaten", "Autumn: 6 eaten", "", ""]
  expect tab.count(css(".hungry, .food")) == 0
  tab.click("Spring, year 1")
  expect tab.texts(css(".hungry"))
    == ["Winter: 4 eaten, which missed the goal", "Spring: 5 eaten, which missed the goal"]
  expect tab.texts(css(".food tr"))
    == ["Year Eaten Shared Died Washed out Still in ponds", "1 21 11 0 0 0"]
  expect tab.texts(css("tbody mark")) == ["21"]
}

test "a short first summer doesn't stand out" {
  tab = open_game()
  load_works(tab, [(3, 5, :raise(2)), (3, 3, :set_basket(6)), (4, 4, :dig_pond)])
  tab.click("7. Food all year")
  run_to_end(tab)
  expect eaten(tab, 1)[0] == "Summer: 5 eaten"
  expect eaten(tab, 3)[0] == "Summer: 3 eaten, which missed the goal"
  expect tab.texts(css(".verdict h3, .verdict p")) == [
    "Year 3 went hungry in summer, with 3 large eels eaten.",
    "Every large eel caught by then was eaten. Catch more, with another basket, other gaps or more current.",
  ]
}

test "each year gives its eaten, shared, died, washed out and stored eels" {
  tab = open_game()
  load_works(tab, two_baskets([(10, 6)]))
  tab.click("8. The lean years")
  run_to_end(tab)

  // The first year caught 38, and the second added 27 to the 8 that it was left.
  expect tab.texts(css(".food tbody tr"))[..2] == ["1 24 6 0 0 8", "2 23 2 0 9 1"]
  expect tab.texts(css(".verdict h3, .verdict p")) == [
    "Year 2 went hungry in winter, with 5 large eels eaten.",
    "Rising water washed eels out of a pond. Dig on higher ground. No flood covers a stony rise.",
  ]
}

test "an old challenge shows meals only with a pond in the plan, and no season misses a goal" {
  set_time_limit(120s)
  tab = open_game()
  load_works(tab, lower_cut + shallow_cut)
  tab.click("6. Built to last")
  run_to_end(tab)
  expect tab.count(css(".meals, .food")) == 0 and tab.count(css(".legend li")) == 3

  tab.click("Change the plan")
  tab.click("Pond")
  player.click_cell(tab, 6, 4)
  run_to_end(tab)
  expect eaten(tab, 2)[3] == "Spring: 4 eaten" and tab.count(css(".hungry")) == 0
  expect tab.texts(css(".food tbody td:nth-child(4)"))[..4] == ["0", "6", "0", "10"]
  expect tab.texts(css("tbody mark")) == ["2", "10"]
}
