import test_tabs { open_tab, wait }
import ./player { looks_wet }

with test_tabs

test "the map shows the river, the creek, the marsh and the flats filling in turn" {
  tab = open_tab("/")
  for step, level in ["Drought", "Low water", "High water", "Flood"] {
    tab.click(level)
    wait(600ms)
    for height, (column, row) in [(3, 5), (3, 3), (9, 1), (10, 7), (6, 6)] {
      expect looks_wet(tab, column, row) == (height <= step)
    }
  }
}
