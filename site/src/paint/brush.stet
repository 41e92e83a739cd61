// What all the pictures share: colors, a few shapes, and the loop that keeps a canvas painted.
import browser
import math { tau }

pub type Pen = CanvasRenderingContext2D

pub const serif =
  `"Iowan Old Style", "Palatino Linotype", Palatino, Georgia, "Liberation Serif", serif`

pub data Color { red: F64, green: F64, blue: F64 }

pub fn rgb(red: F64, green: F64, blue: F64) -> Color { Color { red, green, blue } }

pub fn Color.mix(self, other: Color, share: F64) -> Color {
  rgb(
    between(@red, other.red, share),
    between(@green, other.green, share),
    between(@blue, other.blue, share),
  )
}

pub fn Color.css(self, alpha: F64 = 1.0) -> Text {
  "rgb({@red.round()} {@green.round()} {@blue.round()} / {alpha.to_fixed(3)})"
}

pub fn between(from: F64, to: F64, share: F64) -> F64 { from + (to - from) * share.clamp(0.0, 1.0) }

// A number from 0 to 1 that looks random, but is the same in every frame for the same item and use.
pub fn scatter(item: Int, use: Int) -> F64 {
  ((F64(item) * 12.9898 + F64(use) * 78.233).sin() * 43758.5453).floor_mod(1.0)
}

// A place in the unit square for each item. However many are taken, they don't clump.
pub fn spread(item: Int) -> (F64, F64) {
  x = F64(item) * 0.754878 + 0.06 * scatter(item, 11)
  y = F64(item) * 0.569840 + 0.06 * scatter(item, 12)
  (x.floor_mod(1.0), y.floor_mod(1.0))
}

pub fn box(pen: Pen, color: Str, x: F64, y: F64, width: F64, height: F64, radius: F64 = 0.0) {
  pen.fill_style = color
  pen.begin_path()
  pen.round_rect(x, y, width, height, radius)
  pen.fill()
}

pub fn oval(pen: Pen, color: Str, x: F64, y: F64, across: F64, down: F64, tilt: F64 = 0.0) {
  pen.fill_style = color
  pen.begin_path()
  pen.ellipse(x, y, across, down, tilt, 0, tau)
  pen.fill()
}

pub fn dot(pen: Pen, color: Str, x: F64, y: F64, radius: F64) {
  oval(pen, color, x, y, radius, radius)
}

pub fn line(pen: Pen, color: Str, width: F64, x: F64, y: F64, to_x: F64, to_y: F64) {
  pen.begin_path()
  pen.move_to(x, y)
  pen.line_to(to_x, to_y)
  stroke(pen, color, width)
}

pub fn stroke(pen: Pen, color: Str, width: F64) {
  pen.stroke_style = color
  pen.line_width = width
  pen.stroke()
}

pub fn fill(pen: Pen, color: Str) {
  pen.fill_style = color
  pen.fill()
}

// Writes text that's centered on a point.
pub fn write(pen: Pen, color: Str, font: Str, text: Str, x: F64, y: F64) {
  pen.font = "{font} {serif}"
  pen.fill_style = color
  pen.text_align = :center
  pen.text_baseline = :middle
  pen.fill_text(text, x, y)
}

pub fn fade_down(
  pen: Pen,
  top: F64,
  top_color: Str,
  bottom: F64,
  bottom_color: Str,
) -> CanvasGradient {
  fade = pen.create_linear_gradient(0, top, 0, bottom)
  fade.add_color_stop(0, top_color)
  fade.add_color_stop(1, bottom_color)
  fade
}

pub fn glow(pen: Pen, color: Color, strength: F64, x: F64, y: F64, radius: F64) {
  light = pen.create_radial_gradient(x, y, 0, x, y, radius)
  light.add_color_stop(0, color.css(alpha: strength))
  light.add_color_stop(1, color.css(alpha: 0.0))
  pen.fill_style = light
  pen.fill_rect(x - radius, y - radius, 2.0 * radius, 2.0 * radius)
}

// All three are in seconds. `seconds` drives what sways and drifts, `age` is how long the picture
// has been showing, and `step` is the time since the last frame.
pub data Frame { seconds: F64 = 0.0, age: F64 = 0.0, step: F64 = 0.0 }

// For someone who has asked for less motion, nothing sways, and everything has already arrived.
const still_frame = Frame { age: 60.0, step: 60.0 }

// Paints every frame on a clean canvas, in units that make it `width` wide. If there's a
// `duration`, the first frame that's as old is the last.
pub fn animate(
  canvas: HTMLCanvasElement,
  width: F64,
  duration: F64? = none,
  paint: fn(Pen, Frame),
) {
  pen = canvas.get_context("2d") else return
  tallness = F64(canvas.height) / F64(canvas.width)
  var moving = Frame {}
  loop {
    frame = if Window.matches_media("(prefers-reduced-motion: reduce)") {
      still_frame
    } else {
      moving
    }

    fit_to_screen(canvas, width, tallness)
    pen.save()
    pen.clear_rect(0, 0, canvas.width, canvas.height)
    pen.scale(F64(canvas.width) / width, F64(canvas.width) / width)
    pen.line_cap = :round
    pen.line_join = :round
    paint(pen, frame)
    pen.restore()
    if duration is some(limit) and frame.age >= limit { return }

    seconds = await Window.next_frame() / 1000.0
    step = min(seconds - moving.seconds, 0.2)
    moving = Frame { seconds, age: moving.age + step, step }
  }
}

// Gives a canvas a pixel for each of the screen's, and at least one for each of its picture's
// units.
fn fit_to_screen(canvas: HTMLCanvasElement, width: F64, tallness: F64) {
  pixels = max(F64(canvas.client_width) * window.device_pixel_ratio, width).to_int_clamped(1, 4000)
  if canvas.width == pixels { return }
  canvas.width = pixels
  canvas.height = (F64(pixels) * tallness).round().to_int_clamped(1, 4000)
}
