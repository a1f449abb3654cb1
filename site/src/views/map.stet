// The canvas, and the loop that keeps it painted.
import browser
import ../picture/backdrop { Backdrop }
import ../picture/brush { Pen }
import ../picture/eels
import ../picture/geometry
import ../picture/overlay
import ../picture/pins
import ../picture/ponds
import ../rules/calendar
import ../rules/scouts
import ../rules/wetland { Level }
import ../state/cursor
import ../state/drag
import ../state/keys
import ../state/playback
import ../state/toolbox
import ./inspector { Inspector }

const fade_ms = 400.0

live preview = scouts.send(playback.plan, playback.level)

fn animate(canvas: HTMLCanvasElement) {
  pen = backdrop.prepare(canvas) else return
  var painted = Map<Level, Backdrop>()
  var shown = current_backdrop(edit painted)
  var fading = copy shown, fade_end = 0.0
  loop {
    now = await Window.next_frame()
    if shown.level != playback.level { (fading, fade_end) = (shown, now + fade_ms) }
    shown = current_backdrop(edit painted)
    backdrop.use_picture_units(pen)
    shown.paint(pen)
    if now < fade_end { fading.paint(pen, opacity: (fade_end - now) / fade_ms) }
    seconds = if Window.matches_media("(prefers-reduced-motion: reduce)") {
      0.0
    } else {
      now / 1000.0
    }

    for ripple in shown.ripples { overlay.paint_ripple(pen, ripple, seconds) }

    if playback.is_building { paint_building(pen, seconds) } else { paint_run(pen) }
    ponds.paint_numbers(pen, playback.ponds)
  }
}

// Each water level is painted only once, until the plan changes or the browser wipes it.
fn current_backdrop(edit painted: Map<Level, Backdrop>) -> Backdrop {
  if painted.get(playback.level) is some(kept)
      and kept.plan == playback.plan
      and not kept.is_wiped() {
    return kept
  }

  fresh = Backdrop(playback.plan, playback.level)
  painted[playback.level] = copy fresh
  fresh
}

fn paint_run(pen: Pen) {
  if playback.run is some(run) { eels.paint(pen, run.journeys, playback.time) }
  if cursor.cell is some(cell) { overlay.paint_cursor(pen, cell) }
  if playback.marks is some(marks) { pins.paint(pen, marks, playback.ponds) }
}

fn paint_building(pen: Pen, seconds: F64) {
  eels.paint_scouts(pen, @preview, seconds)
  overlay.paint_basket_tags(pen, playback.plan, playback.water, playback.level)
  if cursor.cell is some(cell) {
    overlay.paint_cursor(pen, cell, is_dim: playback.plan.price(cell, toolbox.change) is none)
  }
}

live caption = if playback.is_building {
  "Your plan · {playback.level.label}"
} else {
  tick = playback.shown_tick
  date = "{calendar.season_at(tick).label}, year {calendar.year_at(tick) + 1}"
  if playback.shows_all_years {
    "All seasons up to {date.lower_ascii()}"
  } else {
    "{date} · {playback.level.label}"
  }
}

// The arrow keys can't scroll the map themselves, so it follows them.
action reveal_cursor() {
  restart if running

  await next_draw()
  Window.scroll_into_view("cursor")
}

pub view WetlandMap() {
  <figure class="map" class.building={playback.is_building} class.still={not playback.is_playing}>
    <p class="swipe muted">"Swipe sideways to see the whole map."</p>
    <div class="viewport">
      <div class="sheet">
        <canvas
          role="application"
          tabindex="0"
          aria-label="Wetland map. The arrow keys move, and Enter uses the tool."
          on.pointerdown={drag.press(event)}
          on.pointermove={drag.move(event)}
          on.pointerup={drag.release(event)}
          on.pointercancel={drag.interrupt(event)}
          on.pointerleave={cursor.leave(event)}
          on.keydown={if keys.press(event) { reveal_cursor() }}
          on.mount={
            drag.guard_from_zoom(element)
            await animate(element)
          }
        ></canvas>
        if cursor.cell is some(cell) {
          at = geometry.center(cell)
          <span
            id="cursor"
            style.left="{100.0 * at.x / geometry.width}%"
            style.top="{100.0 * at.y / geometry.height}%"
          ></span>
        }
      </div>
    </div>
    <figcaption><span class="caption">{@caption}</span><Inspector/></figcaption>
  </figure>
}
