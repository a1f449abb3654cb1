// Says in words what's under the cursor, which is also how a screen reader explores the map.
import ../rules/grid { Cell }
import ../rules/pond_marks { PondMark }
import ../rules/site { Site }
import ../state/cursor
import ../state/playback
import ../state/toolbox

fn name(site: Site) -> Text {
  place = match site.stonework {
    :untouched => site.ground.label
    :channel(0) => "Deep channel"
    :channel(_) => "Shallow channel"
    :dam(2) => "Low dam"
    :dam(_) => "Taller dam"
  }

  if site.has_pond { return "{place} with a pond" }
  if site.basket is some(gap) { "{place} with a {gap} cm basket" } else { place }
}

fn conditions(cell: Cell) -> Text {
  if not playback.water.is_wet(cell) { return "Dry." }
  if playback.plan.at(cell).ground == :sea { return "Eels that get here go free." }
  if playback.water.outflow(cell) == 0 { return "Still water." }
  "Carries {playback.water.percent(cell)}% of the current."
}

fn price(cell: Cell) -> Text {
  days = playback.plan.price(cell, toolbox.change) else return ""
  if days == 0 { return "" }
  "{if days > 0 { "Building takes" } else { "You'd get back" }} {days.abs().with_noun("day", "days")}."
}

// There's only room for two lines, so this leaves out the counts that are 0.
fn pond_details(pond: PondMark) -> Text {
  is_fed = grid.neighbors(pond.cell).any(other => playback.plan.at(other).basket is not none)
  warning = if is_fed { "" } else { " It touches no basket!" }
  state = "{pond.condition.label}, with {Int(pond.eels).with_noun("eel", "eels")}.{warning}"
  marks = playback.marks else return "{state} {price(pond.cell)}"
  counts = [
    (pond.carried_out, "carried out"),
    (pond.died, "died"),
    (pond.washed_out, "washed out"),
    (marks.stranded[pond.cell], "stranded"),
    (marks.swept[pond.cell], "swept past"),
  ]
  losses = counts.filter(((count, _)) => count > 0).map(((count, how)) => "{count} {how}")
  if losses.is_empty() { state } else { "{state} {losses.join(", ")}." }
}

fn details(cell: Cell) -> Text {
  if playback.ponds.first_where(one => one.cell == cell) is some(pond) { return pond_details(pond) }
  marks = playback.marks else return "{conditions(cell)} {price(cell)}"
  "{marks.caught[cell]} caught, {marks.stranded[cell]} stranded, {marks.swept[cell]} swept past."
}

pub view Inspector() {
  <p class="inspector" aria-live={if playback.is_playing { "off" } else { "polite" }}>
    if cursor.cell is some(cell) {
      <b>"{name(playback.plan.at(cell))}. "</b>
      {details(cell)}
    } else if playback.is_building and not playback.water.reaches_sea() {
      "No water gets to the sea at this level, so eels will wait."
    } else if playback.is_building {
      "Bigger arrows mean a stronger current, and more eels."
    }
  </p>
}
