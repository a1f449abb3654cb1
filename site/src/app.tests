import test_tabs { wait }
import ./player { looks_wet, open_game }

with test_tabs

test "the map shows the river, the creek, the marsh and the flats filling in turn" {
  tab = open_game()
  for step, level in ["Drought", "Low water", "High water", "Flood"] {
    tab.click(level)
    wait(1s)
    for height, (column, row) in [(3, 5), (3, 3), (9, 1), (10, 7), (6, 6)] {
      expect looks_wet(tab, column, row) == (height <= step)
    }
  }
}
