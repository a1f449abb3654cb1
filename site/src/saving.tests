import test_tabs { BrowserTab, css, wait }
import ./player { build_blockade, click_cell, days_left, open_game, run_to_end }

with test_tabs

test "the works, the challenge and the wins outlast a reload" {
  tab = open_game()
  build_blockade(tab, 6)
  run_to_end(tab)
  tab.click("Next challenge")
  tab.click("Undo")
  tab.reload()
  expect days_left(tab) == 36 and tab.count(css(".won")) == 1
  expect tab.texts(css(".brief h2")) == ["Turn the current"]
}

test "a save from before there were ponds still loads" {
  tab = open_game()
  tab.store(
    :local,
    "plan",
    `{"steps":[{"cell":66,"change":{"cut":0}},{"cell":66,"change":{"set_basket":4}},{"cell":108,"change":{"raise":2}}]}`,
  )
  tab.store(:local, "progress", `{"latest":"generations","won":["basket","generations"]}`)
  tab.reload()
  expect days_left(tab) == 33 and tab.count(css(".won")) == 2
  expect tab.texts(css(".brief h2")) == ["Built to last"]
}

// Opens the game on a save that's been written by hand, so it may have steps that a plan refuses.
fn open_save(steps: [(Int, Int, Text)]) -> BrowserTab {
  entries =
    steps.map(((column, row, change)) => "\{\"cell\":{21 * row + column},\"change\":{change}}")
  tab = open_game()
  tab.store(:local, "plan", "\{\"steps\":[{entries.join(",")}]}")
  tab.reload()
  tab
}

fn describe(tab: BrowserTab, column: Int, row: Int) -> Text {
  player.point(tab, column, row)
  player.inspected(tab)
}

test "a saved step that its place refuses is left out, with no message" {
  tab = open_save([(1, 4, `{"raise":2}`), (3, 5, `{"set_basket":4}`), (3, 3, `{"set_basket":4}`)])
  expect days_left(tab) == 36 and tab.count(css(".toast")) == 0
  expect describe(tab, 3, 3).starts_with("Shallow creek with a 4 cm basket.")
}

test "a save with a gap that no basket has gives an empty plan, with no message" {
  new_game = open_game().screen()
  tab = open_save([(3, 5, `{"raise":2}`), (3, 3, `{"set_basket":9}`)])
  expect days_left(tab) == 40 and tab.screen() == new_game
}

test "a saved step that doesn't fit in the work days is left out, and a later one that does is built" {
  channel: List<(Int, Int, Text)> = List.filled_by(9, i => (4 + i, 4, `{"cut":0}`))
  tab = open_save(channel + [(6, 6, `"dig_pond"`), (3, 3, `{"set_basket":4}`)])
  expect days_left(tab) == 0 and describe(tab, 6, 6).starts_with("Stony rise.")
  expect describe(tab, 3, 3).starts_with("Shallow creek with a 4 cm basket.")
}

test "two tabs build on each other's work, and neither can undo the other's" {
  (first, second) = (open_game(), open_game())
  click_cell(first, 3, 3)
  wait(500ms)
  click_cell(second, 9, 3)
  wait(500ms)
  expect days_left(first) == 32 and days_left(second) == 32 and first.is_disabled("Undo")
}

test "the game can be played when its save is unreadable, and storage is full" {
  tab = open_game()
  tab.store(:local, "plan", "eels")
  tab.reload()
  expect days_left(tab) == 40
  tab.set_storage_full(true)
  click_cell(tab, 3, 3)
  expect days_left(tab) == 36
}

// A tab that's frozen, or kept for the Back button, doesn't hear what another one saves.
fn build_unheard(tab: BrowserTab) {
  basket_at_9_3 = `{"steps":[{"cell":72,"change":{"set_basket":4}}]}`
  tab.hide()
  tab.store(:local, "plan", basket_at_9_3, is_heard: false)
  tab.show()
}

test "a tab that slept through another's work builds on it" {
  tab = open_game()
  build_unheard(tab)
  click_cell(tab, 3, 3)
  expect days_left(tab) == 32
  tab.reload()
  expect days_left(tab) == 32
}

type Act = build | be_refused | use_keys | undo | redo | clear_and_undo

test "nothing that a tab does on waking loses the works that it slept through" {
  set_time_limit(120s)
  tab = open_game()
  var losses = List<Act>()
  for act in Act.all {
    // The tab has works of its own, with a step to undo and one to redo.
    tab.store(:local, "plan", none)
    click_cell(tab, 4, 2)
    click_cell(tab, 5, 2)
    tab.click("Undo")
    build_unheard(tab)
    match act {
      :build => click_cell(tab, 3, 3)
      :be_refused => click_cell(tab, 3, 5)
      :use_keys => for key in ["right", "enter"] { tab.press_in(css("canvas"), key) }
      :undo => tab.press("ctrl+z")
      :redo => tab.click("Redo")
      :clear_and_undo => {
        for button in ["Remove everything", "Remove them all", "Undo"] { tab.click(button) }
      }
    }

    tab.reload()
    player.point(tab, 9, 3)
    if not player.inspected(tab).contains("with a 4 cm basket") { losses.push(act) }
  }

  expect losses == []
}

test "works that couldn't be saved are kept, and saved with the next change that can be" {
  tab = open_game()
  click_cell(tab, 3, 3)
  tab.set_storage_full(true)
  click_cell(tab, 4, 2)
  click_cell(tab, 5, 2)
  expect days_left(tab) == 28 and tab.is_visible("Your changes couldn't be saved on this device.")
  tab.set_storage_full(false)
  click_cell(tab, 9, 3)
  tab.reload()
  expect days_left(tab) == 24
}
