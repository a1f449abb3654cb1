// What a player does and sees, for the page tests to share.
import test_tabs { BrowserTab, TestColor, css }

// The map is 1032 units wide. Its cells are 48 apart, and its rows 42.
fn pixel(tab: BrowserTab, column: Int, row: Int) -> (F64, F64) {
  scale = tab.bounding_box(css("canvas")).width / 1032.0
  (F64(24 + 48 * column + 24 * (row % 2)) * scale, F64(27 + 42 * row) * scale)
}

pub fn color(tab: BrowserTab, column: Int, row: Int) -> TestColor {
  (x, y) = pixel(tab, column, row)
  tab.color_at(css("canvas"), x, y)
}

pub fn looks_wet(tab: BrowserTab, column: Int, row: Int) -> Bool {
  seen = color(tab, column, row)
  seen.b > seen.r + 10
}
