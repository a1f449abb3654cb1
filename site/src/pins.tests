import json
import test_tabs { BrowserTab, css, wait }
import ./picture/brush { Lettering, Pen }
import ./picture/geometry { Point }
import ./player { build_blockade, open_game, run_to_end }
import ./rules/blueprint
import ./rules/calendar { Period, Season }
import ./rules/grid
import ./rules/marks { Marks }
import ./rules/outcome { Outcome }
import ./rules/samples { Works }

with test_tabs

// This paints no letters, so a pin's own color shows where its number would be.
type BlankLettering {}

BlankLettering is Lettering {
  fn write(self, _pen: Pen, _text: Str, _at: Point) {}
}

data Reading { column: Int, row: Int, kind: Text, number: Text }

// What the frames are writing now, and where. Each frame writes it all again.
fn writing() -> List<(Text, Point)> {
  // The place names are only written in the first frame at each water level.
  wait(500ms)
  earlier = Lettering.write.calls.size
  wait(250ms)
  var written = List<(Text, Point)>()
  for call in Lettering.write.calls[earlier..] {
    words = (call.args.text, call.args.at)
    if not written.has(words) { written.push(words) }
  }

  written
}

// A pin belongs to the nearest cell whose center is straight above or below it. In a crowd, it may
// have stepped aside by as much as `leeway`.
fn read_pins(tab: BrowserTab, leeway: F64 = 0.0) -> List<Reading> {
  writing().map(((number, at)) => {
    hex = List
        .filled_by(grid.cell_count, cell => grid.hex_of(cell))
        .filter(hex => (geometry.hex_center(hex).x - at.x).abs() <= leeway)
        .min_by(hex => (geometry.hex_center(hex).y - at.y).abs())
      else panic("a number isn't in line with any cell")
    Reading { column: hex.column, row: hex.row, kind: player.pin_under(tab, at.x, at.y), number }
  })
}

fn pins_due(run: Outcome, period: Period) -> List<Reading> {
  marks = Marks(run.world, run.journeys, period)
  var due = List<Reading>()
  for cell in 0..grid.cell_count {
    hex = grid.hex_of(cell)
    counts = [
      ("caught", marks.caught[cell]),
      ("stranded", marks.stranded[cell]),
      ("swept", marks.swept[cell]),
    ]
    for (kind, count) in counts {
      if count > 0 {
        due.push(Reading { column: hex.column, row: hex.row, kind, number: "{count}" })
      }
    }
  }

  due
}

fn catch_of(number: Str) -> List<Reading> {
  [Reading { column: 3, row: 3, kind: "caught", number }]
}

test "a basket's pin has the catch of the period that's shown, small eels included"
    with Lettering = BlankLettering {} {
  tab = open_game()
  build_blockade(tab, 3)
  run_to_end(tab)
  expect read_pins(tab) == catch_of("150")
  tab.click("Autumn, year 1")
  expect read_pins(tab) == catch_of("48")
  tab.click("Since the start")
  expect read_pins(tab) == catch_of("68")
  tab.click("Change the plan")
  expect writing().map(one => one.0) == ["3 cm · 100% of current"]
}

test "every pin has the number of its own kind and cell, and there are no others"
    with Lettering = BlankLettering {} {
  set_time_limit(120s)
  run = Outcome(samples.built([(3, 3, :cut(0)), (3, 3, :set_basket(4))]), :generations)
  tab = open_game()
  tab.click("6. Built to last")
  player.build_deep_basket(tab, 3, 3)
  run_to_end(tab)
  all_years = read_pins(tab)
  expect all_years == pins_due(run, Period { start: 0, end: run.world.end() })
  expect all_years.filter(pin => (pin.column, pin.row) == (3, 3)).map(pin => pin.kind)
    == ["caught", "swept"]
  expect all_years.any(pin => pin.kind == "stranded")

  for season in [Season.autumn, Season.winter] {
    tab.click("{season.label}, year 5")
    expect read_pins(tab) == pins_due(run, calendar.season(4, season))
  }
}

test "three pins on a cell in the top row all keep their numbers on the map"
    with Lettering = BlankLettering {} {
  set_time_limit(120s)
  tab = open_game()
  tab.click("4. The big wet")
  player.build_deep_basket(tab, 9, 0)
  player.build_spare_basket(tab)
  run_to_end(tab)

  // A number is 14 units tall.
  expect writing().filter(((_, at)) => not (7.0 <= at.y <= geometry.height - 7.0)) == []
  stack = read_pins(tab).filter(pin => (pin.column, pin.row) == (9, 0))
  expect stack.map(pin => "{pin.number} {pin.kind}") == ["5 caught", "1 stranded", "15 swept"]
}

test "a pin isn't painted over the number of one on a cell nearby"
    with Lettering = BlankLettering {} {
  set_time_limit(120s)
  plan = samples.built(
    samples.spare_basket + [
      (11, 0, :cut(0)), (11, 0, :set_basket(5)), (11, 2, :cut(0)), (11, 2, :set_basket(6)),
      (2, 3, :cut(0)), (17, 6, :raise(3)), (10, 8, :raise(3)),
    ]
  )
  run = Outcome(plan, :generations)
  tab = open_game()
  tab.store(:local, "plan", json.encode(blueprint.draw_up(plan)))
  tab.click("6. Built to last")
  run_to_end(tab)
  pins = read_pins(tab, leeway: 6.0)
  top_stack = pins.filter(pin => (pin.column, pin.row) == (11, 0))
  expect top_stack.map(pin => pin.kind) == ["caught", "stranded", "swept"]
  expect pins == pins_due(run, Period { start: 0, end: run.world.end() })
}

test "two baskets side by side each have a tag that can be read"
    with Lettering = BlankLettering {} {
  tab = open_game()
  player.click_cell(tab, 4, 2)
  tab.type("Gap width", "5")
  player.click_cell(tab, 5, 2)
  tags = writing()
  expect tags.map(tag => tag.0) == ["2 cm · 28% of current", "5 cm · 28% of current"]

  // A tag is 21 units tall, and much wider than a cell.
  expect (tags[0].1.y - tags[1].1.y).abs() >= 21.0
}

// What's written on the pond at this place, and on the pins that mark losses from any pond.
fn read_pond(tab: BrowserTab, column: Int, row: Int) -> List<Text> {
  middle = geometry.center(grid.cell_at(column, row))
  var found = List<Text>()
  for (number, at) in writing() {
    kind = player.pin_under(tab, at.x, at.y)
    if at == middle {
      found.push("{player.pond_look(tab, column, row)} with {number}")
    }

    if kind is "died" | "washed out" {
      expect (at - middle).length() < 40.0
      found.push("{number} {kind}")
    }
  }

  found
}

test "a pond shows what it holds, and pins beside it what it lost in the period that's shown"
    with Lettering = BlankLettering {} {
  set_time_limit(120s)
  tab = open_game()
  player.load_works(tab, samples.drying_pond)
  tab.click("6. Built to last")
  expect read_pond(tab, 6, 4) == ["sound with 0"]
  run_to_end(tab)
  tab.click("Spring, year 1")
  expect read_pond(tab, 6, 4) == ["sound with 5"]
  tab.click("Summer, year 2")
  expect read_pond(tab, 6, 4) == ["5 died", "dry with 0"]
  tab.click("Spring, year 2")
  expect read_pond(tab, 6, 4) == ["1 died", "dry with 0"]
  tab.click("Since the start")
  expect read_pond(tab, 6, 4) == ["6 died", "dry with 0"]
  expect tab.texts(css(".legend li"))[3..] == ["6 died in ponds", "0 washed out"]
  player.point(tab, 6, 4)
  expect player.inspected(tab) == "Stony rise with a pond. Dry, with 0 eels. 6 died."
}

test "eels that were washed out have a pin of their own" with Lettering = BlankLettering {} {
  set_time_limit(120s)
  tab = open_game()
  player.load_works(tab, samples.two_baskets([(10, 6)]))
  tab.click("8. The lean years")
  run_to_end(tab)
  tab.click("Summer, year 2")
  expect read_pond(tab, 10, 6) == ["sound with 9"]
  tab.click("Autumn, year 2")
  expect read_pond(tab, 10, 6) == ["9 washed out", "flooded with 0"]
  expect tab.texts(css(".legend li"))[3..] == ["0 died in ponds", "9 washed out"]
  player.point(tab, 10, 6)
  expect player.inspected(tab)
    .starts_with("Grassy flat with a pond. Flooded, with 0 eels. 9 washed out")
}

test "carried eels show in their new pond and in their old one's description, and get no pin"
    with Lettering = BlankLettering {} {
  set_time_limit(120s)
  tab = open_game()
  player.load_works(tab, samples.two_baskets([(10, 6), (9, 4)]))
  tab.click("8. The lean years")
  expect player.days_left(tab) == 14
  run_to_end(tab)
  player.point(tab, 10, 6)
  expect player.inspected(tab)
    == "Grassy flat with a pond. Sound, with 7 eels. 17 carried out, 3 swept past."
  expect tab.texts(css(".legend li"))[3..] == ["0 died in ponds", "0 washed out"]
  expect tab.count(css(".met")) == 4

  tab.click("Autumn, year 2")
  expect read_pond(tab, 10, 6) == ["flooded with 0"] and read_pond(tab, 9, 4) == ["sound with 9"]
  player.point(tab, 10, 6)
  expect player.inspected(tab)
    == "Grassy flat with a pond. Flooded, with 0 eels. 9 carried out, 2 swept past."
  player.point(tab, 9, 4)
  expect player.inspected(tab)
    == "Stony rise with a pond. Sound, with 9 eels. It touches no basket!"

  tab.click("Winter, year 2")
  player.point(tab, 10, 6)
  expect player.inspected(tab) == "Grassy flat with a pond. Flooded, with 0 eels."
}

test "a pond shows carried eels from the season's start" with Lettering = BlankLettering {} {
  set_time_limit(120s)
  tab = open_game()
  player.load_works(tab, samples.two_baskets([(10, 6), (9, 4)]))
  tab.click("8. The lean years")
  tab.click("Let the years pass")
  tab.click("Summer, year 2")
  expect read_pond(tab, 10, 6) == ["sound with 9"] and read_pond(tab, 9, 4) == ["sound with 0"]
  tab.click("Play")
  wait(500ms)
  tab.click("Pause")
  expect tab.texts(css(".caption")) == ["Autumn, year 2 · Flood"]
  expect tab.texts(css(".year:nth-child(2) .meals li")) == ["Summer: 6 eaten", "", "", ""]
  expect read_pond(tab, 10, 6) == ["flooded with 0"] and read_pond(tab, 9, 4) == ["sound with 9"]
}

test "eels that were carried and then washed out are pinned at their new pond"
    with Lettering = BlankLettering {} {
  set_time_limit(120s)
  tab = open_game()
  player.load_works(tab, samples.two_baskets([(10, 8), (4, 6)]))
  tab.click("8. The lean years")
  run_to_end(tab)
  tab.click("Autumn, year 2")

  // This also checks that every such pin is beside the pond that it's given.
  expect read_pond(tab, 4, 6) == ["8 washed out", "flooded with 0"]
}

// The tests above stand in for the lettering, so this one looks for its ink. Fonts differ from one
// machine to the next, but in any of them a longer number is wider.
test "a pin's number is really painted on it" {
  tab = open_game()
  build_blockade(tab, 3)
  run_to_end(tab)
  tab.click("Autumn, year 1")
  wait(500ms)
  two_digits = player.ink_width(tab, 3, 3, lift: 18)
  tab.click("Spring, year 2")
  wait(500ms)
  expect 0 < player.ink_width(tab, 3, 3, lift: 18) < two_digits
}

// A pond's wall reaches 25 units from its center, and these pins at most 17 from theirs.
test "a pond's pins touch it, and not the pond two rows below" with Lettering = BlankLettering {} {
  set_time_limit(120s)
  tab = open_game()
  player.load_works(tab, [
    (9, 3, :set_basket(5)), (3, 5, :raise(3)), (10, 2, :dig_pond), (10, 4, :dig_pond),
  ])
  tab.click("8. The lean years")
  run_to_end(tab)
  (marsh, rise) = (geometry.center(grid.cell_at(10, 2)), geometry.center(grid.cell_at(10, 4)))
  basket = geometry.center(grid.cell_at(9, 3))
  var seen = List<Text>()
  for (number, at) in writing() {
    // The cells round about have pins of their own.
    if [marsh, rise, basket].all(work => (at - work).length() > 40.0) { continue }
    kind = player.pin_under(tab, at.x, at.y)
    seen.push("{number} {kind}".trim())
    if kind is "died" | "washed out" {
      expect (at - marsh).length() < 35.0 and (at - rise).length() > 45.0
    }
  }

  expect seen.sorted() == ["0", "13 washed out", "2 stranded", "20 died", "214 caught", "9"]
}

test "a pin with no room at its pond is joined to it by a line" with Lettering = BlankLettering {} {
  set_time_limit(120s)
  tab = open_game()
  var works: Works = [(10, 3, :set_basket(4)), (3, 5, :raise(3))]
  for row in 0..=2 {
    for column in (if row == 2 { 10 } else { 9 })..=12 { works.push((column, row, :dig_pond)) }
  }

  player.load_works(tab, works)
  tab.click("8. The lean years")
  run_to_end(tab)
  player.point(tab, 11, 2)
  expect player.inspected(tab).contains("10 washed out")
  tab.hover(css("h1"))

  middle = geometry.center(grid.cell_at(11, 2))
  (_, at) = writing().first_where(((number, _)) => number == "10") else panic("the pin is missing")
  expect (at - middle).length() > 50.0
  for distance in 16..=50 by 2 {
    point = middle + geometry.polar((at - middle).angle(), F64(distance))

    // The pin's dark rim crosses the line, 13 to 19 units from its center.
    if 12.0 < (at - point).length() < 20.0 { continue }
    expect player.pin_under(tab, point.x, point.y) == "washed out"
  }
}
