// The keys that work on the map.
import browser
import ./cursor
import ./drag
import ./playback
import ./workshop

// Returns false for a key that the map doesn't use.
pub fn press(event: KeyEvent) -> Bool {
  match event.key {
    "ArrowLeft" => cursor.step(-1, 0)
    "ArrowRight" => cursor.step(1, 0)
    "ArrowUp" => cursor.step(0, -1)
    "ArrowDown" => cursor.step(0, 1)
    "Enter" | " " => if not event.repeat { use_tool() }
    else => return false
  }

  event.prevent_default()
  true
}

fn use_tool() {
  if not playback.is_building or drag.is_under_way { return }
  workshop.begin_stroke(cursor.cell else return)
  workshop.finish_stroke()
}
