// The canvas, and the loop that keeps it painted.
import browser
import ../picture/backdrop { Backdrop }
import ../state/workshop

const fade_ms = 500.0

fn animate(canvas: HTMLCanvasElement) {
  pen = backdrop.prepare(canvas) else return
  var shown = Backdrop(workshop.plan, workshop.level)
  var fading = copy shown, fade_end = 0.0
  loop {
    now = await Window.next_frame()
    if shown.level != workshop.level { (fading, fade_end) = (copy shown, now + fade_ms) }
    if shown.level != workshop.level or shown.plan != workshop.plan {
      shown = Backdrop(workshop.plan, workshop.level)
    }

    shown.paint(pen)
    if now < fade_end { fading.paint(pen, opacity: (fade_end - now) / fade_ms) }
  }
}

pub view WetlandMap() {
  <div class="map">
    <canvas role="img" aria-label="Wetland map" on.mount={await animate(element)}></canvas>
  </div>
}
