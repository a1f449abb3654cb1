// Says in words what's under the cursor, which is also how a screen reader explores the map.
import ../rules/grid { Cell }
import ../rules/pond
import ../rules/site { Site }
import ../state/cursor
import ../state/playback
import ../state/toolbox

fn name(site: Site) -> Text {
  place = match site.stonework {
    :untouched => site.ground.label
    :channel(0) => "Deep channel"
    :channel(_) => "Shallow channel"
    :dam(2) => "Low dam"
    :dam(_) => "Taller dam"
  }

  if site.has_pond { return "{place} with a pond" }
  if site.basket is some(gap) { "{place} with a {gap} cm basket" } else { place }
}

fn pond_conditions(cell: Cell) -> Text {
  is_fed = grid.neighbors(cell).any(other => playback.plan.at(other).basket is not none)
  "{pond.condition(playback.waters, cell).label}.{if is_fed { "" } else { " It touches no basket!" }}"
}

fn conditions(cell: Cell) -> Text {
  if playback.plan.at(cell).has_pond { return pond_conditions(cell) }
  if not playback.waters.is_wet(cell) { return "Dry." }
  if playback.plan.at(cell).ground == :sea { return "Eels that get here go free." }
  if playback.waters.outflow(cell) == 0 { return "Still water." }
  "Carries {playback.waters.percent(cell)}% of the current."
}

fn price(cell: Cell) -> Text {
  days = playback.plan.price(cell, toolbox.change) else return ""
  if days == 0 { return "" }
  "{if days > 0 { "Building takes" } else { "You'd get back" }} {days.abs().with_noun("day", "days")}."
}

fn details(cell: Cell) -> Text {
  marks = playback.pins else return "{conditions(cell)} {price(cell)}"
  "{marks.caught[cell]} caught, {marks.stranded[cell]} stranded, {marks.swept[cell]} swept past."
}

pub view Inspector() {
  <p class="inspector" aria-live={if playback.is_playing { "off" } else { "polite" }}>
    if cursor.cell is some(cell) {
      <b>"{name(playback.plan.at(cell))}. "</b>
      {details(cell)}
    } else if playback.is_building and not playback.waters.reaches_sea() {
      "No water gets to the sea at this level, so eels will wait."
    } else if playback.is_building {
      "Bigger arrows mean a stronger current, and more eels."
    }
  </p>
}
