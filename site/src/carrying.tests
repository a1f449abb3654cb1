// What the map shows when eels are carried between ponds.
import test_tabs { css, wait }
import ./lettering { BlankLettering }
import ./picture/brush { Lettering }
import ./player { open_game, run_to_end }
import ./ponds { read_pond }
import ./rules/samples

with test_tabs
with Lettering = BlankLettering {}

test "carried eels show in their new pond and in their old one's description, and get no pin" {
  set_time_limit(120s)
  tab = open_game()
  player.load_works(tab, samples.two_baskets([(10, 6), (9, 4)]))
  tab.click("8. The lean years")
  expect player.days_left(tab) == 14
  run_to_end(tab)
  player.point(tab, 10, 6)
  expect player.inspected(tab)
    == "Grassy flat with a pond. Sound, with 7 eels. 17 carried out, 3 swept past."
  expect tab.texts(css(".legend li"))[3..] == ["0 died in ponds", "0 washed out"]
  expect tab.count(css(".met")) == 4

  tab.click("Autumn, year 2")
  expect read_pond(tab, 10, 6) == ["flooded with 0"] and read_pond(tab, 9, 4) == ["sound with 9"]
  player.point(tab, 10, 6)
  expect player.inspected(tab)
    == "Grassy flat with a pond. Flooded, with 0 eels. 9 carried out, 2 swept past."
  player.point(tab, 9, 4)
  expect player.inspected(tab)
    == "Stony rise with a pond. Sound, with 9 eels. It touches no basket!"

  tab.click("Winter, year 2")
  player.point(tab, 10, 6)
  expect player.inspected(tab) == "Grassy flat with a pond. Flooded, with 0 eels."
}

test "a pond shows carried eels from the season's start" {
  set_time_limit(120s)
  tab = open_game()
  player.load_works(tab, samples.two_baskets([(10, 6), (9, 4)]))
  tab.click("8. The lean years")
  tab.click("Let the years pass")
  tab.click("Summer, year 2")
  expect read_pond(tab, 10, 6) == ["sound with 9"] and read_pond(tab, 9, 4) == ["sound with 0"]
  tab.click("Play")
  wait(500ms)
  tab.click("Pause")
  expect tab.texts(css(".caption")) == ["Autumn, year 2 · Flood"]
  expect tab.texts(css(".year:nth-child(2) .meals li")) == ["Summer: 6 eaten", "", "", ""]
  expect read_pond(tab, 10, 6) == ["flooded with 0"] and read_pond(tab, 9, 4) == ["sound with 9"]
}

test "eels that were carried and then washed out are pinned at their new pond" {
  set_time_limit(120s)
  tab = open_game()
  player.load_works(tab, samples.two_baskets([(10, 8), (4, 6)]))
  tab.click("8. The lean years")
  run_to_end(tab)
  tab.click("Autumn, year 2")

  // This also checks that every such pin is beside the pond that it's given.
  expect read_pond(tab, 4, 6) == ["8 washed out", "flooded with 0"]
}
