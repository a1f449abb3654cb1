import test_tabs { BrowserTab, css, wait }
import ./player { looks_wet, open_game }
import ./rules/samples

with test_tabs

test "the map shows the river, the creek, the marsh and the flats filling in turn" {
  tab = open_game()
  for step, level in ["Drought", "Low water", "High water", "Flood"] {
    tab.click(level)
    wait(1s)
    for height, (column, row) in [(3, 5), (3, 3), (9, 1), (10, 7), (6, 6)] {
      expect looks_wet(tab, column, row) == (height <= step)
    }
  }
}

test "eels are swimming down the river on the first screen" {
  set_time_limit(120s)
  tab = open_game()
  var frames = 0
  while not player.has_large_eel(tab, 3, 5) {
    wait(250ms)
    frames += 1
    expect frames < 80
  }
}

test "the first screen credits the Gunditjmara, and the dialogs open and close" {
  tab = open_game()
  expect tab.has_text(
    css("hgroup"),
    "An invented wetland, inspired by the eel channels of the Gunditjmara",
  )
  tab.click("The real eel channels")
  expect tab.has_text(css("dialog"), "Budj Bim")
  tab.press("escape")
  tab.click("How it works")
  expect tab.has_text(css("dialog"), "Eels follow the current.")
  expect tab.has_text(css("dialog"), "A pond is sound while there's water beside it")
  expect tab.has_text(css("dialog"), "people carry its eels to the first sound pond with room")
  tab.click("Back to the wetland")
  expect tab.count(css("dialog")) == 0
}

test "it fits a phone, where a tap builds and a swipe only scrolls" {
  tab = open_game()
  tab.resize(390, 800)
  player.touch(tab, 3, 3)
  tab.finger_up()
  expect player.days_left(tab) == 36
  player.touch(tab, 8, 3)
  tab.finger_move(css("canvas"), 100.0, 104.0)
  tab.finger_up()
  expect player.days_left(tab) == 36 and not tab.overflows_horizontally(css("html"))
  player.run_to_end(tab)
  expect not tab.overflows_horizontally(css("html"))
}

test "the Pond tool, the meals and their table fit a phone" {
  set_time_limit(120s)
  tab = open_game()
  tab.resize(360, 800)
  player.load_works(tab, samples.two_baskets([]))
  tab.click("8. The lean years")
  tab.click("Pond")
  player.touch(tab, 3, 2)
  tab.finger_up()
  expect player.days_left(tab) == 20 and not tab.overflows_horizontally(css("html"))
  tab.click("How it works")
  expect not tab.overflows_horizontally(css("dialog"))
  tab.click("Back to the wetland")
  player.run_to_end(tab)
  expect not tab.overflows_horizontally(css("html"))
  parts = tab.bounding_boxes(css(".meals li, .legend li, .food th"))
  expect parts.size == 24 + 5 + 6 and parts.all(part => 0.0 <= part.x <= 360.0 - part.width)
}

test "no run of clicks and keys breaks the page" {
  set_time_limit(240s)
  open_game().run_random_steps(60)
}

// Gives a cell's description in a window of each width. It mustn't lie over the map, or move the
// controls.
fn describe_in_windows(tab: BrowserTab, column: Int, row: Int, widths: [Int]) -> List<Text> {
  widths.map(width => {
    tab.hover(css("h1"))
    tab.resize(width, 1000)
    controls = tab.bounding_box(css(".map-bar"))
    player.point(tab, column, row)
    map = tab.bounding_box(css("canvas"))
    expect not tab.bounding_boxes(css("figcaption > *")).any(words => words.overlaps(map))
    expect tab.bounding_box(css(".map-bar")) == controls
    player.inspected(tab)
  })
}

test "in any window, the map's words stay off it, and the longest don't move the controls" {
  set_time_limit(120s)
  tab = open_game()
  player.build_deep_basket(tab, 3, 3)
  tab.click("Remove")
  for is_building in [true, false] {
    if not is_building { player.run_to_end(tab) }
    for words in describe_in_windows(tab, 3, 3, [390, 720, 970, 1280, 1920]) {
      expect words.starts_with("Deep channel with a 4 cm basket.")
    }
  }
}

test "in any window, a pond's longest descriptions don't move the controls" {
  set_time_limit(120s)
  tab = open_game()
  player.load_works(tab, samples.spare_basket + [(3, 2, :dig_pond)])
  tab.click("6. Built to last")
  tab.click("Flood")
  tab.click("Remove")
  for is_building in [true, false] {
    if not is_building {
      player.run_to_end(tab)
      tab.click("Autumn, year 5")
      tab.click("Since the start")
    }

    for words in describe_in_windows(tab, 3, 2, [390, 720, 970, 1280]) {
      expect words.contains("Flooded, with 0 eels. It touches no basket! ")
    }
  }
}

// Carrying lets a pond that touches no basket lose eels too, so this has the warning and more
// counts.
test "in any window, the description of a pond that eels were carried through moves no control" {
  set_time_limit(120s)
  tab = open_game()
  player.load_works(tab, samples.two_baskets([(2, 2), (4, 4), (10, 8)]))
  tab.click("8. The lean years")
  player.run_to_end(tab)
  tab.click("Winter, year 4")
  tab.click("Since the start")
  for words in describe_in_windows(tab, 2, 2, [320, 360, 390, 720, 970, 1280]) {
    expect words
      == "Grassy flat with a pond. Flooded, with 0 eels. It touches no basket! 5 carried out, 11 washed out, 1 swept past."
  }
}
