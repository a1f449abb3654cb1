import test_tabs { css, wait }
import ./player { click_cell, days_left, drag_along, inspected, looks_wet, open_game, point }

with test_tabs

test "one quick drag cuts a whole channel, which fills, and is one step to undo" {
  tab = open_game()
  tab.click("Channel")
  tab.click("Deep")
  drag_along(tab, 5, 4, 8)
  wait(500ms)
  expect days_left(tab) == 28 and looks_wet(tab, 6, 5) and tab.count(css(".toast")) == 0
  tab.press("ctrl+z")
  wait(500ms)
  expect days_left(tab) == 40 and not looks_wet(tab, 6, 5) and tab.is_disabled("Undo")
  tab.click("Redo")
  expect days_left(tab) == 28
}

test "a drag that's interrupted builds nothing" {
  tab = open_game()
  tab.click("Channel")
  point(tab, 5, 5)
  tab.pointer_down()
  expect days_left(tab) == 37
  tab.press("escape")
  point(tab, 7, 5)
  tab.pointer_up()
  player.touch(tab, 5, 5)
  tab.cancel_touch()
  expect days_left(tab) == 40 and tab.is_disabled("Undo")
}

test "a second finger that brushes the map doesn't take over a drag" {
  tab = open_game()
  tab.click("Channel")
  player.touch(tab, 5, 5)
  player.slide(tab, 7, 5)
  player.touch(tab, 10, 7, finger: 2)
  tab.finger_up(finger: 2)
  tab.finger_up()
  expect days_left(tab) == 31
}

type Intrusion = tap | resting_finger | click | canceled_touch | enter | space

test "whatever else touches the map meanwhile, a drag builds its own line and nothing more" {
  set_time_limit(120s)
  tab = open_game()
  tab.click("Channel")
  var spoiled = List<(Text, Intrusion)>()
  for holder in ["mouse", "finger"] {
    is_mouse = holder == "mouse"
    for intrusion in Intrusion.all {
      // These two would be the holder's own doing.
      if intrusion == (if is_mouse { Intrusion.click } else { :canceled_touch }) { continue }
      tab.focus(css("canvas"))
      if is_mouse {
        point(tab, 5, 5)
        tab.pointer_down()
        point(tab, 6, 5)
      } else {
        player.touch(tab, 5, 5)
        player.slide(tab, 6, 5)
      }

      if intrusion is :tap | :resting_finger | :canceled_touch {
        player.touch(tab, 10, 7, finger: 2)
      }

      match intrusion {
        :tap => tab.finger_up(finger: 2)
        :resting_finger => {}
        :click => click_cell(tab, 10, 7)
        :canceled_touch => tab.cancel_touch()
        :enter | :space => tab.press(intrusion.name)
      }

      if is_mouse {
        point(tab, 7, 5)
        tab.pointer_up()
      } else {
        player.slide(tab, 7, 5)
        tab.finger_up()
      }

      if intrusion == :resting_finger { tab.finger_up(finger: 2) }
      if days_left(tab) != 31 { spoiled.push((holder, intrusion)) }
      tab.press("ctrl+z")
      expect days_left(tab) == 40
    }
  }

  expect spoiled == []
}

test "a refusal says why" {
  tab = open_game()
  click_cell(tab, 3, 5)
  expect days_left(tab) == 40 and tab.has_text(css(".toast"), "The river is too wide")
  tab.click("Channel")
  drag_along(tab, 4, 4, 20)
  expect days_left(tab) == 0 and tab.has_text(css(".toast"), "There aren't enough work days")
}

test "a shallow channel replaces a deep one, as a step to undo and redo" {
  tab = open_game()
  tab.click("Channel")
  tab.click("Deep")
  click_cell(tab, 6, 6)
  expect days_left(tab) == 36
  tab.click("Shallow")
  click_cell(tab, 6, 6)
  expect days_left(tab) == 37 and inspected(tab).starts_with("Shallow channel.")
  tab.press("ctrl+z")
  expect days_left(tab) == 36
  tab.press("ctrl+shift+z")
  expect days_left(tab) == 37
}

test "a low dam replaces a taller one" {
  tab = open_game()
  tab.click("Dam")
  tab.click("Taller")
  click_cell(tab, 3, 5)
  expect days_left(tab) == 37
  tab.click("Low")
  click_cell(tab, 3, 5)
  expect days_left(tab) == 38 and inspected(tab).starts_with("Low dam.")
}

test "a lesser work is refused where it couldn't be built on the bare ground" {
  tab = open_game()
  tab.click("Channel")
  for depth in ["Deep", "Shallow"] {
    tab.click(depth)
    click_cell(tab, 9, 3)
  }

  expect tab.is_visible("This is already as deep as that channel would be.")
  expect days_left(tab) == 39
  tab.click("Dam")
  for height in ["Taller", "Low"] {
    tab.click(height)
    click_cell(tab, 9, 1)
  }

  expect tab.is_visible("This ground is already as high as that dam would be.")
  expect days_left(tab) == 38 and inspected(tab).starts_with("Taller dam.")
  point(tab, 9, 3)
  expect inspected(tab).starts_with("Deep channel.")
}

test "a drag sets one basket, and Remove takes it out before its channel" {
  tab = open_game()
  tab.click("Channel")
  drag_along(tab, 5, 5, 7)
  tab.click("Basket")
  drag_along(tab, 5, 6, 7)
  expect days_left(tab) == 27
  tab.click("Remove")
  click_cell(tab, 6, 5)
  expect days_left(tab) == 31
  tab.click("Remove everything")
  tab.click("Remove them all")
  expect days_left(tab) == 40
  tab.click("Undo")
  expect days_left(tab) == 31
}

test "the sieve shows which eels the chosen gaps hold" {
  tab = open_game()
  tab.type("Gap width", "5")
  expect tab.texts(css(".sieve li")) == [
    "2 cm small free", "3 cm small free", "4 cm small free", "5 cm large free", "6 cm large held",
    "7 cm large held",
  ]
}

test "the keys can explore the map and build on it" {
  tab = open_game()
  tab.click("Dam")
  for key in ["right", "down", "down", "right"] { tab.press_in(css("canvas"), key) }

  tab.click("Drought")
  expect inspected(tab) == "River. Carries 100% of the current. Building takes 2 days."
  tab.press_in(css("canvas"), "enter")
  expect inspected(tab) == "Low dam. Dry."
  tab.press("right")
  expect inspected(tab) == "River. Still water. Building takes 2 days."
  tab.click("Low water")
  tab.click("Basket")
  for key in ["left", "up", "up", "space"] { tab.press_in(css("canvas"), key) }

  expect inspected(tab) == "Shallow creek with a 2 cm basket. Carries 100% of the current."
}

test "clicking a basket again changes its gaps, and costs nothing" {
  tab = open_game()
  click_cell(tab, 3, 3)
  tab.type("Gap width", "5")
  click_cell(tab, 3, 3)
  expect inspected(tab).starts_with("Shallow creek with a 5 cm basket.") and days_left(tab) == 36
}

test "in any window, with any tool, the map stays where it is for as long as it's pressed" {
  set_time_limit(240s)
  tab = open_game()
  var jumps = List<(Int, Text)>()
  for width in [320, 360, 720, 1280] {
    tab.resize(width, 900)

    // Each is the first of its kind to be built, and then the last to be removed.
    for (tool, column, row) in [
      ("Basket", 3, 3), ("Channel", 5, 5), ("Dam", 3, 5), ("Pond", 3, 2),
    ] {
      for step in [tool, "Remove"] {
        tab.click(step)
        player.scroll_to_top(tab)
        point(tab, column, row)
        before = tab.bounding_box(css("canvas"))
        tab.pointer_down()
        if tab.bounding_box(css("canvas")) != before { jumps.push((width, step)) }
        tab.pointer_up()
        expect (days_left(tab) == 40) == (step == "Remove")
      }
    }
  }

  expect jumps == []
}
