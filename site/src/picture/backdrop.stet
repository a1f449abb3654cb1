// The part of the picture that stands still. It's painted once for each plan and water level, and
// then copied into every frame.
//
// When the browser's graphics restart, it wipes every canvas and resets its pen, each in its own
// time. So nothing that's on a canvas, or set on a pen, can be counted on in a later frame.
import browser
import ../rules/plan { Plan }
import ../rules/water { Water }
import ../rules/wetland { Level }
import ./brush { Pen }
import ./geometry
import ./landscape
import ./overlay { Ripple }
import ./ponds
import ./works

pub type Backdrop {
  pub readonly plan: Plan,
  pub readonly level: Level,
  pub readonly ripples: List<Ripple>,
  image: HTMLCanvasElement,
}

// Sizes a canvas for this screen, and gives a pen that draws on it in the picture's units.
pub fn prepare(canvas: HTMLCanvasElement) -> Pen? {
  scale = window.device_pixel_ratio.clamp(1.5, 2.0)
  canvas.width = geometry.width * scale
  canvas.height = geometry.height * scale
  pen = try canvas.get_context("2d")
  use_picture_units(pen)
  pen
}

pub fn use_picture_units(pen: Pen) {
  scale = F64(pen.canvas.width) / geometry.width
  pen.set_transform(scale, 0, 0, scale, 0, 0)
}

pub fn Backdrop.new(plan: Plan, level: Level) -> Backdrop {
  image = document.create_element("canvas")
  water = Water(plan, level)
  if prepare(image) is some(pen) {
    landscape.paint(pen, plan, water, level)
    works.paint(pen, plan)
    ponds.paint(pen, plan, water)
  }

  Backdrop { plan, level, ripples: overlay.ripples(water), image }
}

// A pen that's been reset has a scale of 1, which `prepare` never gives it.
pub fn Backdrop.is_wiped(self) -> Bool {
  @image.get_context("2d") is some(pen) and pen.get_transform().is_identity
}

pub fn Backdrop.paint(self, pen: Pen, opacity: F64 = 1.0) {
  pen.global_alpha = opacity
  pen.draw_image(@image, 0, 0, geometry.width, geometry.height)
  pen.global_alpha = 1
}
