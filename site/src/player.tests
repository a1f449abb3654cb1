// What a player does and sees, for the page tests to share.
import json
import test_tabs { BoundingBox, BrowserTab, TestColor, css, open_tab }
import ./rules/blueprint
import ./rules/samples { Works }

fn pixels_per_unit(tab: BrowserTab) -> F64 { tab.bounding_box(css("canvas")).width / 1032.0 }

// The map's cells are 48 units apart, and its rows 42.
fn pixel(tab: BrowserTab, column: Int, row: Int, lift: Int = 0) -> (F64, F64) {
  scale = pixels_per_unit(tab)
  (F64(24 + 48 * column + 24 * (row % 2)) * scale, F64(27 + 42 * row - lift) * scale)
}

fn color(tab: BrowserTab, column: Int, row: Int, lift: Int = 0) -> TestColor {
  (x, y) = pixel(tab, column, row, lift: lift)
  tab.color_at(css("canvas"), x, y)
}

// An eel or a reed may be in the way, so this looks at three points of the cell.
pub fn looks_wet(tab: BrowserTab, column: Int, row: Int) -> Bool {
  [0, -11, 11].any(lift => {
    seen = color(tab, column, row, lift: lift)
    seen.b > seen.r + 30
  })
}

// Goes by the color of the pond's bed, to either side of its number. An eel or a ripple may be in
// the way on one side.
pub fn pond_look(tab: BrowserTab, column: Int, row: Int) -> Text {
  (x, y) = pixel(tab, column, row)
  reach = 12.0 * pixels_per_unit(tab)
  for side in [x - reach, x + reach] {
    seen = tab.color_at(css("canvas"), side, y)
    match (seen.r, seen.g, seen.b) {
      (23, 98, 112) => return "sound"
      (217, 185, 140) => return "dry"
      (101, 88, 176) => return "flooded"
      else => continue
    }
  }

  ""
}

// An eel is only a few units wide, so this looks right across the cell.
pub fn has_large_eel(tab: BrowserTab, column: Int, row: Int) -> Bool {
  List
    .filled_by(11, i => 3 * i - 15)
    .any(lift => color(tab, column, row, lift: lift) == TestColor { r: 27, g: 42, b: 38, a: 255 })
}

// Goes by the color just above where the pin's number would be.
pub fn pin_at(tab: BrowserTab, column: Int, row: Int, lift: Int = 0) -> Text {
  pin_kind(color(tab, column, row, lift: lift + 8))
}

// The point is in the map's units.
pub fn pin_under(tab: BrowserTab, x: F64, y: F64) -> Text {
  scale = pixels_per_unit(tab)
  pin_kind(tab.color_at(css("canvas"), x * scale, y * scale))
}

// A flooded flat is as green as it's blue, unless a glow lies over it. This looks just above a pin.
pub fn flat_glows(tab: BrowserTab, column: Int, row: Int) -> Bool {
  seen = color(tab, column, row, lift: 16)
  seen.b > seen.g + 30
}

// How many units the ink spans across the middle of a pin, staying clear of its rim.
pub fn ink_width(tab: BrowserTab, column: Int, row: Int, lift: Int) -> Int {
  (x, y) = pixel(tab, column, row, lift: lift)
  scale = pixels_per_unit(tab)
  inked = List.filled_by(19, i => i - 9).filter(right => {
    [-2.0, 0.0, 2.0, 4.0].any(
      down => tab.color_at(css("canvas"), x + F64(right) * scale, y + down * scale).r < 150
    )
  })

  if inked.is_empty() { 0 } else { inked[inked.size - 1] - inked[0] + 1 }
}

fn pin_kind(seen: TestColor) -> Text {
  match (seen.r, seen.g, seen.b) {
    (242, 190, 92) => "caught"
    (255, 138, 112) => "stranded"
    (207, 170, 255) => "swept"
    (244, 240, 230) => "died"
    (143, 211, 255) => "washed out"
    else => ""
  }
}

// Looks for the white outline at the cell's two upright sides.
pub fn has_cursor(tab: BrowserTab, column: Int, row: Int) -> Bool {
  (x, y) = pixel(tab, column, row)
  reach = 23.4 * pixels_per_unit(tab)
  [x - reach, x + reach].all(side => tab.color_at(css("canvas"), side, y).b > 230)
}

// Whether the cell's center is inside both the window and the part of the map that isn't scrolled
// away.
pub fn is_in_view(tab: BrowserTab, column: Int, row: Int, window_height: Int) -> Bool {
  (x, y) = pixel(tab, column, row)
  (map, frame) = (tab.bounding_box(css("canvas")), tab.bounding_box(css(".viewport")))
  frame.x < map.x + x < frame.x + frame.width and 0.0 < map.y + y < F64(window_height)
}

// Whether the caption or the description of a cell lies over this cell's center.
pub fn is_under_words(tab: BrowserTab, column: Int, row: Int) -> Bool {
  (x, y) = pixel(tab, column, row)
  map = tab.bounding_box(css("canvas"))
  spot = BoundingBox { x: map.x + x, y: map.y + y, width: 1.0, height: 1.0 }
  tab.bounding_boxes(css("figcaption > *")).any(words => words.overlaps(spot))
}

pub fn press_keys(tab: BrowserTab, key: Str, times: Int) {
  for _ in 0..times { tab.press(key) }
}

pub fn point(tab: BrowserTab, column: Int, row: Int) {
  (x, y) = pixel(tab, column, row)
  tab.point_at(css("canvas"), x, y)
}

pub fn touch(tab: BrowserTab, column: Int, row: Int, finger: Int = 1) {
  (x, y) = pixel(tab, column, row)
  tab.finger_down(css("canvas"), x, y, finger: finger)
}

pub fn slide(tab: BrowserTab, column: Int, row: Int) {
  (x, y) = pixel(tab, column, row)
  tab.finger_move(css("canvas"), x, y)
}

pub fn click_cell(tab: BrowserTab, column: Int, row: Int) { drag_along(tab, row, column, column) }

// Anywhere else, the browser scrolls to make up for a change in the height of what's out of view.
pub fn scroll_to_top(tab: BrowserTab) {
  tab.scroll_by(css("h1"), 0.0, -2000.0)
  expect tab.bounding_box(css("html")).y == 0.0
}

// The mouse slips two pixels to the right in the window, whatever the map does meanwhile.
pub fn click_with_slip(tab: BrowserTab, column: Int, row: Int) {
  point(tab, column, row)
  (x, y) = pixel(tab, column, row)
  before = tab.bounding_box(css("canvas"))
  tab.pointer_down()
  after = tab.bounding_box(css("canvas"))
  tab.point_at(css("canvas"), before.x + x + 2.0 - after.x, before.y + y - after.y)
  tab.pointer_up()
}

pub fn drag_along(tab: BrowserTab, row: Int, from: Int, to: Int) {
  point(tab, from, row)
  tab.pointer_down()
  point(tab, to, row)
  tab.pointer_up()
}

pub fn days_left(tab: BrowserTab) -> Int? { tab.texts(css(".budget span"))[0].cut(' ').0.to_int() }

// Frames are slow to draw without a GPU, so tests have few of them.
pub fn open_game() -> BrowserTab {
  tab = open_tab("/")
  tab.set_frame_rate(4)
  tab
}

// Dams the river, so that every eel meets one basket in the creek.
pub fn build_blockade(tab: BrowserTab, gap: Int) {
  tab.click("Basket")
  tab.type("Gap width", "{gap}")
  click_cell(tab, 3, 3)
  tab.click("Dam")
  click_cell(tab, 3, 5)
}

pub fn build_deep_basket(tab: BrowserTab, column: Int, row: Int) {
  tab.click("Channel")
  tab.click("Deep")
  click_cell(tab, column, row)
  tab.click("Basket")
  tab.type("Gap width", "4")
  click_cell(tab, column, row)
}

// This is samples.spare_basket.
pub fn build_spare_basket(tab: BrowserTab) {
  tab.click("Channel")
  tab.click("Shallow")
  click_cell(tab, 0, 12)
  tab.click("Basket")
  tab.type("Gap width", "1")
  click_cell(tab, 0, 12)
}

// Gives the page a plan by way of its storage, which is quicker than building it.
pub fn load_works(tab: BrowserTab, works: Works) {
  tab.store(:local, "plan", json.encode(blueprint.draw_up(samples.built(works))))
}

pub fn run_to_end(tab: BrowserTab) {
  tab.click("Let the years pass")
  tab.click("Skip to the end")
}

pub fn inspected(tab: BrowserTab) -> Text { tab.texts(css(".inspector"))[0] }
