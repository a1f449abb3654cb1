// The pins for eels that were caught, stranded or swept past.
import test_tabs { BrowserTab }
import ./lettering { BlankLettering, read_map }
import ./picture/brush { Lettering }
import ./picture/geometry
import ./player { build_blockade, open_game, run_to_end }
import ./rules/calendar { Period, Season }
import ./rules/grid
import ./rules/marks { Marks }
import ./rules/outcome { Outcome }
import ./rules/samples

with test_tabs
with Lettering = BlankLettering {}

data Reading { column: Int, row: Int, kind: Text, number: Text }

// A pin belongs to the nearest cell whose center is straight above or below it. In a crowd, it may
// have stepped aside by as much as `leeway`.
fn read_pins(tab: BrowserTab, leeway: F64 = 0.0) -> List<Reading> {
  read_map(tab).map(one => {
    hex = List
        .filled_by(grid.cell_count, cell => grid.hex_of(cell))
        .filter(hex => (geometry.hex_center(hex).x - one.at.x).abs() <= leeway)
        .min_by(hex => (geometry.hex_center(hex).y - one.at.y).abs())
      else panic("a number isn't in line with any cell")
    Reading { column: hex.column, row: hex.row, kind: one.pin, number: one.text }
  })
}

fn pins_due(run: Outcome, period: Period) -> List<Reading> {
  marks = Marks(run.world, run.journeys, period)
  var due = List<Reading>()
  for cell in 0..grid.cell_count {
    hex = grid.hex_of(cell)
    counts = [
      ("caught", marks.caught[cell]),
      ("stranded", marks.stranded[cell]),
      ("swept", marks.swept[cell]),
    ]
    for (kind, count) in counts {
      if count > 0 {
        due.push(Reading { column: hex.column, row: hex.row, kind, number: "{count}" })
      }
    }
  }

  due
}

fn catch_of(number: Str) -> List<Reading> {
  [Reading { column: 3, row: 3, kind: "caught", number }]
}

test "a basket's pin has the catch of the period that's shown, small eels included" {
  tab = open_game()
  build_blockade(tab, 3)
  run_to_end(tab)
  expect read_pins(tab) == catch_of("150")
  tab.click("Autumn, year 1")
  expect read_pins(tab) == catch_of("48")
  tab.click("Since the start")
  expect read_pins(tab) == catch_of("68")
  tab.click("Change the plan")
  expect read_map(tab).map(one => one.text) == ["3 cm · 100% of current"]
}

test "every pin has the number of its own kind and cell, and there are no others" {
  set_time_limit(120s)
  run = Outcome(samples.built([(3, 3, :cut(0)), (3, 3, :set_basket(4))]), :generations)
  tab = open_game()
  tab.click("6. Built to last")
  player.build_deep_basket(tab, 3, 3)
  run_to_end(tab)
  all_years = read_pins(tab)
  expect all_years == pins_due(run, Period { start: 0, end: run.world.end() })
  expect all_years.filter(pin => (pin.column, pin.row) == (3, 3)).map(pin => pin.kind)
    == ["caught", "swept"]
  expect all_years.any(pin => pin.kind == "stranded")

  for season in [Season.autumn, Season.winter] {
    tab.click("{season.label}, year 5")
    expect read_pins(tab) == pins_due(run, calendar.season(4, season))
  }
}

test "three pins on a cell in the top row all keep their numbers on the map" {
  set_time_limit(120s)
  tab = open_game()
  tab.click("4. The big wet")
  player.build_deep_basket(tab, 9, 0)
  player.build_spare_basket(tab)
  run_to_end(tab)

  // A number is 14 units tall.
  expect read_map(tab).filter(one => not (7.0 <= one.at.y <= geometry.height - 7.0)) == []
  stack = read_pins(tab).filter(pin => (pin.column, pin.row) == (9, 0))
  expect stack.map(pin => "{pin.number} {pin.kind}") == ["5 caught", "1 stranded", "15 swept"]
}

test "a pin isn't painted over the number of one on a cell nearby" {
  set_time_limit(120s)
  works = samples.spare_basket + [
    (11, 0, :cut(0)), (11, 0, :set_basket(5)), (11, 2, :cut(0)), (11, 2, :set_basket(6)),
    (2, 3, :cut(0)), (17, 6, :raise(3)), (10, 8, :raise(3)),
  ]
  run = Outcome(samples.built(works), :generations)
  tab = open_game()
  player.load_works(tab, works)
  tab.click("6. Built to last")
  run_to_end(tab)
  pins = read_pins(tab, leeway: 6.0)
  top_stack = pins.filter(pin => (pin.column, pin.row) == (11, 0))
  expect top_stack.map(pin => pin.kind) == ["caught", "stranded", "swept"]
  expect pins == pins_due(run, Period { start: 0, end: run.world.end() })
}
