import test_tabs { BrowserTab, css, wait }
import ./player { days_left, open_game }

with test_tabs

fn open_with_basket(width: Int, height: Int) -> BrowserTab {
  tab = open_game()
  tab.resize(width, height)
  tab.type("Gap width", "4")
  player.click_cell(tab, 3, 3)
  tab
}

fn is_asking(tab: BrowserTab) -> Bool { tab.count(css("dialog")) > 0 }

// Presses one place in the window twice, whatever has come to be there by the second time.
fn press_twice(tab: BrowserTab, x: F64, y: F64, with_finger: Bool) {
  for _ in 0..2 {
    page = tab.bounding_box(css("html"))
    if with_finger {
      tab.finger_down(css("html"), x - page.x, y - page.y)
      tab.finger_up()
    } else {
      tab.point_at(css("html"), x - page.x, y - page.y)
      tab.pointer_down()
      tab.pointer_up()
    }

    wait(500ms)
  }
}

test "a second press on a button that Remove everything has replaced only asks" {
  set_time_limit(120s)
  (width, height, button) = each((820, 1100, "Next challenge"), (1280, 900, "Change the plan"))
  tab = open_with_basket(width, height)
  bin = tab.bounding_box("Remove everything")
  player.run_to_end(tab)
  first = tab.bounding_box(button)
  expect first.overlaps(bin)
  press_twice(tab, bin.x + 10.0, max(bin.y, first.y) + 2.0, with_finger: width == 820)
  expect days_left(tab) == 36 and is_asking(tab)
  tab.click("Keep my works")
  expect days_left(tab) == 36
  tab.reload()
  expect days_left(tab) == 36
}

test "Remove everything waits for a yes, and Undo brings back what it removed" {
  set_time_limit(120s)
  tab = open_with_basket(1280, 900)
  for key in ["escape", "enter"] {
    tab.click("Remove everything")
    expect days_left(tab) == 36 and tab.is_focused("Keep my works")
    tab.press(key)
    expect days_left(tab) == 36 and not is_asking(tab)
  }

  tab.click("Remove everything")
  tab.reload()
  expect days_left(tab) == 36 and not is_asking(tab)

  tab.click("Remove everything")
  tab.click("Remove them all")
  expect days_left(tab) == 40 and tab.stored(:local, "plan") == `{"steps":[]}`
  tab.click("Undo")
  expect days_left(tab) == 36
}

// The page may be scrolled to any height, so the two buttons have to be apart from side to side.
test "on a phone, the yes doesn't open under the finger that asked" {
  set_time_limit(120s)
  tab = test_tabs.open_blank_tab()
  tab.add_touch_screen()
  tab.set_frame_rate(4)
  tab.visit("/")
  player.click_cell(tab, 3, 3)
  for width in [320, 390, 480] {
    tab.resize(width, 800)
    bin = tab.bounding_box("Remove everything")
    tab.click("Remove everything")
    wait(500ms)
    yes = tab.bounding_box("Remove them all")
    expect yes.x + yes.width < bin.x
    tab.press("escape")
  }
}
