// Reads what's written on the map, for the page tests to share.
import test_tabs { BrowserTab, wait }
import ./picture/brush { Lettering, Pen }
import ./picture/geometry { Point }
import ./player { build_blockade, open_game, run_to_end }

with test_tabs

// This paints no letters, so a pin's own color shows where its number would be.
pub data BlankLettering {}

pub BlankLettering is Lettering {
  fn write(self, _pen: Pen, _text: Str, _at: Point) {}
}

// `pin` is the kind of pin that the text is on, such as "caught". It's empty if there's none.
pub data Writing { text: Text, at: Point, pin: Text }

pub fn Writing.is_pond_loss(self) -> Bool { @pin is "died" | "washed out" }

// What the frames are writing now, in order. The test has to be using BlankLettering.
pub fn read_map(tab: BrowserTab) -> List<Writing> {
  // The place names are only written in the first frame at each water level.
  wait(500ms)
  earlier = Lettering.write.calls.size
  wait(250ms)

  // Each frame writes it all again.
  var written = List<Writing>()
  for call in Lettering.write.calls[earlier..] {
    (text, at) = (call.args.text, call.args.at)
    if written.any(one => one.text == text and one.at == at) { continue }
    written.push(Writing { text, at, pin: player.pin_under(tab, at.x, at.y) })
  }

  written
}

// The other tests stand in for the lettering, so this one looks for its ink. Fonts differ from one
// machine to the next, but in any of them a longer number is wider.
test "a pin's number is really painted on it" {
  tab = open_game()
  build_blockade(tab, 3)
  run_to_end(tab)
  tab.click("Autumn, year 1")
  wait(500ms)
  two_digits = player.ink_width(tab, 3, 3, lift: 18)
  tab.click("Spring, year 2")
  wait(500ms)
  expect 0 < player.ink_width(tab, 3, 3, lift: 18) < two_digits
}
