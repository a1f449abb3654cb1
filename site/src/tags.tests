// The tags under baskets, while the player builds.
import test_tabs
import ./lettering { BlankLettering, read_map }
import ./picture/brush { Lettering }
import ./player { open_game }

with test_tabs
with Lettering = BlankLettering {}

test "two baskets side by side each have a tag that can be read" {
  tab = open_game()
  player.click_cell(tab, 4, 2)
  tab.type("Gap width", "5")
  player.click_cell(tab, 5, 2)
  tags = read_map(tab)
  expect tags.map(tag => tag.text) == ["2 cm · 28% of current", "5 cm · 28% of current"]

  // A tag is 21 units tall, and much wider than a cell.
  expect (tags[0].at.y - tags[1].at.y).abs() >= 21.0
}
