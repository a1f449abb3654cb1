import test_tabs { css, wait }
import ./player { build_blockade, days_left, open_game, run_to_end }
import ./rules/outcome { Outcome }
import ./rules/samples

with test_tabs

test "the README's example wins the first challenge, by mouse or by keys" {
  tab = open_game()
  tab.type("Gap width", "4")
  if each(true, false) {
    player.click_cell(tab, 3, 3)
  } else {
    for key in ["right", "right", "enter"] { tab.press_in(css("canvas"), key) }
  }

  expect days_left(tab) == 36
  run_to_end(tab)
  expect tab.texts(css(".verdict h3, .verdict p")) == [
    "A steady catch, and eels to come.",
    "You caught 35 large eels, and 113 went free to breed.",
  ]
}

test "a win is ticked off, and the works carry on to the next challenge" {
  tab = open_game()
  build_blockade(tab, 6)
  tab.click("Let the years pass")
  expect tab.count(css(".verdict, .won, .met, table")) == 0
  tab.click("Skip to the end")
  expect tab.texts(css(".verdict p")) == ["You caught 50 large eels, and 100 went free to breed."]
  expect tab.count(css(".met")) == 3 and tab.count(css("[aria-selected=true] .won")) == 1
  tab.click("Next challenge")
  expect tab.texts(css(".brief h2")) == ["Turn the current"] and days_left(tab) == 34
  expect tab.count(css(".won")) == 1 and tab.count(css(".timeline b")) == 0
}

test "taking every large eel loses, and halves the next year's eels" {
  tab = open_game()
  build_blockade(tab, 3)
  run_to_end(tab)
  expect tab.texts(css(".verdict h3")) == ["Year 1 fell short, with 0 large eels free to breed."]
  expect tab.texts(css(".brief .sr-only")) == ["Met:", "Missed:", "Missed:"]
  expect tab.texts(css("tbody tr")) == ["1 150 75 25 0 50 0 0", "2 75 38 12 0 25 0 0"]
  expect tab.texts(css("tbody mark")) == ["25", "0", "12", "0"]
  expect tab.count(css(".won")) == 0
}

test "each of a year's figures is in its own column, and waste adds small eels to stranded ones" {
  run = Outcome(samples.built([(3, 3, :set_basket(3))]), :marsh)
  tab = open_game()
  tab.click("5. High and dry")
  tab.type("Gap width", "3")
  player.click_cell(tab, 3, 3)
  run_to_end(tab)

  columns: List<(Text, List<Int>)> = [
    ("Year", [1, 2, 3]),
    ("Entered", run.years.map(year => year.entered)),
    ("Large caught", run.years.map(year => year.large_caught)),
    ("Small caught", run.years.map(year => year.small_caught)),
    ("Large escaped", run.years.map(year => year.large_escaped)),
    ("Small escaped", run.years.map(year => year.small_escaped)),
    ("Stranded", run.years.map(year => year.stranded)),
    ("Swimming", run.years.map(year => year.swimming)),
  ]
  for i, (heading, figures) in columns {
    // No two columns are alike in this run, so a swap would show.
    expect columns.count(other => other.1 == figures) == 1
    expect tab.texts(css(".report tr > :nth-child({i + 1})"))
      == [heading] + figures.map(figure => "{figure}")
  }

  expect tab.texts(css(".verdict h3")) == ["Year 1 wasted 8 eels."]
  expect tab.texts(css("tbody mark")) == ["5", "3", "10", "1", "14", "1"]
  expect tab.texts(css(".brief .sr-only")) == ["Met:", "Met:", "Missed:"]
}

test "when the years are sorted, the marks of missed goals go with their rows" {
  tab = open_game()
  player.load_works(tab, [(3, 3, :set_basket(3))])
  tab.click("5. High and dry")
  run_to_end(tab)
  for _ in 0..2 { tab.click("Small caught") }

  expect tab.texts(css("tbody tr > :first-child")) == ["3", "2", "1"]
  expect tab.texts(css("tbody mark")) == ["14", "1", "10", "1", "5", "3"]
}

test "a basket that a drought leaves dry gets advice to dig deep" {
  tab = open_game()
  player.load_works(tab, [(0, 1, :cut(1)), (1, 1, :cut(1)), (0, 1, :set_basket(1))])
  tab.click("4. The big wet")
  run_to_end(tab)
  expect tab.texts(css(".verdict h3, .verdict p")) == [
    "Year 1 fell short, with 1 large eel caught.",
    "In a drought only the river and deep channels run. Cut a deep channel across a bend, and set a basket in it.",
  ]
}

test "a dam that stops the water in a drought is named as the reason for the loss" {
  tab = open_game()
  build_blockade(tab, 6)
  tab.click("3. The big dry")
  run_to_end(tab)
  expect tab.texts(css(".verdict h3")) == ["Year 2 fell short, with 22 large eels caught."]
  expect tab.texts(css(".verdict p")) == [
    "Your dams stopped all the water in summer and spring, and left eels waiting. Remove a dam, or cut a way around it that's deep enough to stay wet.",
  ]
}

test "a basket that has all the current isn't said to need more, when stranding cost the catch" {
  tab = open_game()
  tab.click("5. High and dry")
  tab.type("Gap width", "6")
  player.click_cell(tab, 16, 3)
  tab.click("Dam")
  tab.click("Taller")
  player.click_cell(tab, 3, 5)
  run_to_end(tab)
  expect tab.texts(css(".verdict h3")) == ["Year 1 fell short, with 23 large eels caught."]
  expect tab.texts(css(".verdict p")) == [
    "Falling water stranded eels. Look where on the map, and then dam that place off or cut a channel through it.",
  ]
}

test "a pond that dries out loses a challenge by its waste" {
  tab = open_game()
  player.load_works(tab, samples.drying_pond)
  tab.click("6. Built to last")
  run_to_end(tab)
  expect tab.texts(css(".verdict h3, .verdict p")) == [
    "Year 4 wasted 12 eels.",
    "Eels died when a pond dried out. Dig beside water that lasts, such as the river or a deep channel.",
  ]
  expect tab.texts(css(".brief .missed"))
    == ["Missed: Waste 10 or fewer (small, stranded or dead in a pond)"]
}

test "two challenges with a fourth goal follow the sixth, and a hungry season loses one" {
  set_time_limit(120s)
  tab = open_game()
  player.load_works(tab, samples.lower_cut + samples.shallow_cut)
  tab.click("6. Built to last")
  run_to_end(tab)
  expect tab.count(css(".met")) == 3 and tab.has_text(css(".verdict"), "lasted six years")
  tab.click("Next challenge")
  expect tab.texts(css(".brief h2")) == ["Food all year"]
  expect tab.texts(css(".timeline h3")) == ["Year 1 Gentle", "Year 2 Gentle", "Year 3 Dry"]

  player.load_works(tab, samples.short_cut)
  run_to_end(tab)
  expect tab.texts(css(".brief li")) == [
    "Met: Catch 15 or more large eels",
    "Met: Let 30 or more large eels reach the sea",
    "Met: Waste 10 or fewer (small, stranded or dead in a pond)",
    "Missed: Eat 6 large eels in every season but year 1's summer",
  ]
  expect tab.texts(css(".verdict h3, .verdict p")) == [
    "Year 1 went hungry in winter, with 4 large eels eaten.",
    "Spare eels were shared with neighbors, and too few were kept. Dig a pond, or another, beside a basket.",
  ]

  tab.click("Change the plan")
  tab.click("Pond")
  player.click_cell(tab, 6, 4)
  run_to_end(tab)
  expect tab.texts(css(".verdict h3")) == ["Food all year, and eels to come."]
  expect tab.has_text(css(".verdict"), "You caught 104 large eels") and tab.count(css(".met")) == 4
  tab.click("Next challenge")
  tab.reload()
  expect tab.texts(css(".brief h2")) == ["The lean years"] and tab.count(css(".won")) == 2
  expect tab.texts(css(".timeline h3 span"))
    == ["Gentle", "Flood", "Dry", "Flood", "Drought", "Wet"]
}

test "the last challenge's win offers no next one, and its table of meals can't be sorted" {
  set_time_limit(120s)
  tab = open_game()
  player.load_works(tab, samples.two_baskets([(4, 4)]))
  tab.click("8. The lean years")
  run_to_end(tab)
  expect tab.texts(css(".verdict h3, .verdict p")) == [
    "Food all year, and eels to come.",
    "You caught 197 large eels, and 250 went free to breed.",
    "These works lasted six years. Gunditjmara people have looked after theirs for more than 6,000.",
  ]
  expect not tab.is_visible("Next challenge")
  expect tab.count(css(".food th")) == 6 and tab.count(css(".food th button")) == 0
  expect tab.texts(css(".food tbody tr")).last() == "6 24 10 0 0 7"
}

test "choosing another challenge stops the years, and shows its own weather" {
  tab = open_game()
  tab.click("6. Built to last")
  tab.click("Let the years pass")
  tab.click("Winter, year 5")
  tab.click("Play")
  tab.click("4. The big wet")
  wait(500ms)
  expect tab.texts(css(".timeline h3")) == ["Year 1 Drought", "Year 2 Flood", "Year 3 Wet"]
  tab.click("Autumn, year 2")
  expect tab.texts(css(".caption")) == ["Your plan · Flood"]
  tab.click("Let the years pass")
  expect tab.texts(css(".caption")) == ["Summer, year 1 · Drought"] and tab.count(css("table")) == 0
}
