// Each pond's number on the map, and the pins for the eels that it lost.
import test_tabs { BrowserTab, css }
import ./lettering { BlankLettering, read_map }
import ./picture/brush { Lettering }
import ./picture/geometry
import ./player { open_game, run_to_end }
import ./rules/grid
import ./rules/samples { Works }

with test_tabs
with Lettering = BlankLettering {}

// What's written on the pond at this place, and on the pins that mark losses from any pond.
pub fn read_pond(tab: BrowserTab, column: Int, row: Int) -> List<Text> {
  middle = geometry.center(grid.cell_at(column, row))
  var found = List<Text>()
  for one in read_map(tab) {
    if one.at == middle {
      found.push("{player.pond_look(tab, column, row)} with {one.text}")
    }

    if one.is_pond_loss() {
      expect (one.at - middle).length() < 40.0
      found.push("{one.text} {one.pin}")
    }
  }

  found
}

test "a pond shows what it holds, and pins beside it what it lost in the period that's shown" {
  set_time_limit(120s)
  tab = open_game()
  player.load_works(tab, samples.drying_pond)
  tab.click("6. Built to last")
  expect read_pond(tab, 6, 4) == ["sound with 0"]
  run_to_end(tab)
  tab.click("Spring, year 1")
  expect read_pond(tab, 6, 4) == ["sound with 5"]
  tab.click("Summer, year 2")
  expect read_pond(tab, 6, 4) == ["5 died", "dry with 0"]
  tab.click("Spring, year 2")
  expect read_pond(tab, 6, 4) == ["1 died", "dry with 0"]
  tab.click("Since the start")
  expect read_pond(tab, 6, 4) == ["6 died", "dry with 0"]
  expect tab.texts(css(".legend li"))[3..] == ["6 died in ponds", "0 washed out"]
  player.point(tab, 6, 4)
  expect player.inspected(tab) == "Stony rise with a pond. Dry, with 0 eels. 6 died."
}

test "eels that were washed out have a pin of their own" {
  set_time_limit(120s)
  tab = open_game()
  player.load_works(tab, samples.two_baskets([(10, 6)]))
  tab.click("8. The lean years")
  run_to_end(tab)
  tab.click("Summer, year 2")
  expect read_pond(tab, 10, 6) == ["sound with 9"]
  tab.click("Autumn, year 2")
  expect read_pond(tab, 10, 6) == ["9 washed out", "flooded with 0"]
  expect tab.texts(css(".legend li"))[3..] == ["0 died in ponds", "9 washed out"]
  player.point(tab, 10, 6)
  expect player.inspected(tab)
    .starts_with("Grassy flat with a pond. Flooded, with 0 eels. 9 washed out")
}

// A pond's wall reaches 25 units from its center, and these pins at most 17 from theirs.
test "a pond's pins touch it, and not the pond two rows below" {
  set_time_limit(120s)
  tab = open_game()
  player.load_works(tab, [
    (9, 3, :set_basket(5)), (3, 5, :raise(3)), (10, 2, :dig_pond), (10, 4, :dig_pond),
  ])
  tab.click("8. The lean years")
  run_to_end(tab)
  (marsh, rise) = (geometry.center(grid.cell_at(10, 2)), geometry.center(grid.cell_at(10, 4)))
  basket = geometry.center(grid.cell_at(9, 3))

  // The cells round about have pins of their own.
  seen =
    read_map(tab).filter(one => [marsh, rise, basket].any(work => (one.at - work).length() <= 40.0))
  expect seen.map(one => Text("{one.text} {one.pin}".trim())).sorted()
    == ["0", "13 washed out", "2 stranded", "20 died", "214 caught", "9"]
  for one in seen.filter(one => one.is_pond_loss()) {
    expect (one.at - marsh).length() < 35.0 and (one.at - rise).length() > 45.0
  }
}

test "a pin with no room at its pond is joined to it by a line" {
  set_time_limit(120s)
  tab = open_game()
  var works: Works = [(10, 3, :set_basket(4)), (3, 5, :raise(3))]
  for row in 0..=2 {
    for column in (if row == 2 { 10 } else { 9 })..=12 { works.push((column, row, :dig_pond)) }
  }

  player.load_works(tab, works)
  tab.click("8. The lean years")
  run_to_end(tab)
  player.point(tab, 11, 2)
  expect player.inspected(tab).contains("10 washed out")
  tab.hover(css("h1"))

  middle = geometry.center(grid.cell_at(11, 2))
  at = read_map(tab).first_where(one => one.text == "10")?.at else panic("the pin is missing")
  expect (at - middle).length() > 50.0
  for distance in 16..=50 by 2 {
    point = middle + geometry.polar((at - middle).angle(), F64(distance))

    // The pin's dark rim crosses the line, 13 to 19 units from its center.
    if 12.0 < (at - point).length() < 20.0 { continue }
    expect player.pin_under(tab, point.x, point.y) == "washed out"
  }
}
