// The canvas, and the loop that keeps it painted.
import browser
import ../picture/backdrop { Backdrop }
import ../picture/overlay
import ../state/cursor
import ../state/toolbox
import ../state/workshop

const fade_ms = 500.0

fn animate(canvas: HTMLCanvasElement) {
  pen = backdrop.prepare(canvas) else return
  var shown = Backdrop(workshop.plan, workshop.level)
  var fading = copy shown, fade_end = 0.0
  loop {
    now = await Window.next_frame()
    if shown.level != workshop.level { (fading, fade_end) = (copy shown, now + fade_ms) }
    if shown.level != workshop.level or shown.plan != workshop.plan {
      shown = Backdrop(workshop.plan, workshop.level)
    }

    shown.paint(pen)
    if now < fade_end { fading.paint(pen, opacity: (fade_end - now) / fade_ms) }
    seconds = if Window.matches_media("(prefers-reduced-motion: reduce)") {
      0.0
    } else {
      now / 1000.0
    }

    for ripple in shown.ripples { overlay.paint_ripple(pen, ripple, seconds) }

    if cursor.cell is some(cell) {
      overlay.paint_cursor(pen, cell, workshop.plan.price(cell, toolbox.change) is not none)
    }
  }
}

pub view WetlandMap() {
  <div class="map">
    <canvas
      role="application"
      tabindex="0"
      aria-label="Wetland map. The arrow keys move, and Enter uses the tool."
      on.pointerdown={cursor.press(event)}
      on.pointermove={cursor.move(event)}
      on.pointerup={cursor.release(event)}
      on.pointercancel={cursor.cancel()}
      on.pointerleave={cursor.leave(event)}
      on.keydown={cursor.press_key(event)}
      on.mount={await animate(element)}
    ></canvas>
  </div>
}
