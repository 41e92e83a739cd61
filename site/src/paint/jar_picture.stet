// One jar, drawn with the middle of its inside floor at the origin.
import browser
import ../rules/batch { Batch }
import ../rules/jar { Jar, capacity }
import ../rules/mood { hooch }
import ../rules/paste { Flour, Paste }
import ./brush { Color, Pen, box, dot, fade_down, fill, line, oval, rgb, scatter, stroke, write }

const half_width = 76.0
const inside_height = 294.0

// A full jar that has tripled just reaches the rim.
fn height_of(milliliters: F64) -> F64 { milliliters * inside_height / F64(3 * capacity) }

// The heights that glide to their true values, in milliliters.
pub data Levels { paste: F64 = 0.0, band: F64 = 0.0 }

pub fn Levels.follow(edit self, jar: Jar, share: F64) {
  @paste = brush.between(@paste, F64(jar.batch.volume()), share)
  @band = brush.between(@band, F64(jar.band()), share)
}

table flour_color(flour: Flour) -> Color {
  :white => rgb(246.0, 235.0, 208.0)
  :wheat => rgb(224.0, 190.0, 138.0)
  :rye   => rgb(178.0, 152.0, 120.0)
}

pub fn paste_color(paste: Paste) -> Color {
  if paste.flour() == 0 { return flour_color(:white) }
  rgb(
    paste.average(it => flour_color(it).red),
    paste.average(it => flour_color(it).green),
    paste.average(it => flour_color(it).blue),
  )
}

pub fn paint(pen: Pen, name: Str, jar: Jar, levels: Levels, seconds: F64) {
  oval(pen, "rgb(20 10 0 / 0.4)", 4.0, 11.0, half_width + 20.0, 7.0)
  trace_glass(pen)
  fill(pen, "rgb(222 240 236 / 0.3)")

  pen.save()
  pen.begin_path()
  pen.round_rect(-half_width, -inside_height, 2.0 * half_width, inside_height, 14)
  pen.clip()
  paint_contents(pen, jar, height_of(levels.paste), seconds)
  pen.restore()

  paint_glass(pen)
  paint_band(pen, -max(height_of(levels.band), 4.0))
  paint_lid(pen)
  paint_label(pen, name)
}

fn paint_contents(pen: Pen, jar: Jar, depth: F64, seconds: F64) {
  if depth < 0.2 { return }
  color = paste_color(jar.batch.paste)
  paint_tidemark(pen, color, height_of(F64(jar.high_mark)), depth)

  // A paste is domed while it's climbing, and dished once it has fallen back.
  dome =
    min(jar.batch.rise(), 1.0) * (if jar.batch.volume() >= jar.high_mark { 14.0 } else { -10.0 })
  pen.begin_path()
  pen.move_to(-half_width, 0)
  pen.line_to(-half_width, -depth)
  pen.bezier_curve_to(-40, -depth - dome, 40, -depth - dome, half_width, -depth)
  pen.line_to(half_width, 0)
  pen.fill_style =
    fade_down(pen, -depth, color.css(), 0.0, color.mix(rgb(120.0, 84.0, 44.0), 0.2).css())
  pen.fill()
  pen.clip()
  paint_bubbles(pen, jar.batch, color, depth, seconds)
  box(
    pen,
    "rgb(112 88 52 / 0.7)",
    -half_width,
    -depth - 1.0,
    2.0 * half_width,
    hooch(jar) * depth * 0.2,
  )
}

// The streaks that a paste leaves on the glass as it sinks.
fn paint_tidemark(pen: Pen, color: Color, mark: F64, depth: F64) {
  if mark <= depth { return }
  box(pen, color.css(alpha: 0.25), -half_width, -mark, 2.0 * half_width, mark)
  for streak in 0..26 {
    x = (scatter(streak, 1) * 2.0 - 1.0) * half_width
    line(
      pen,
      color.css(alpha: 0.3),
      2.0 + 6.0 * scatter(streak, 2),
      x,
      3.0 - mark,
      x,
      3.0 - mark + (mark - depth) * scatter(streak, 3),
    )
  }
}

fn paint_bubbles(pen: Pen, batch: Batch, color: Color, depth: F64, seconds: F64) {
  shade = color.mix(rgb(92.0, 60.0, 26.0), 0.42).css()
  inside = color.mix(rgb(140.0, 100.0, 50.0), 0.2).css()
  gassiness = batch.rise().sqrt()
  for index in 0..(depth * 1.5 * min(0.15 + gassiness, 1.0)).to_int_clamped() {
    (across, up) = brush.spread(index)
    (x, y) = ((across * 2.0 - 1.0) * half_width, -up * (depth + 8.0))
    breath = 1.0 + 0.12 * gassiness * (seconds * 1.3 + F64(index)).sin()
    radius =
      (0.8 + gassiness * (0.4 + scatter(index, 6) + 5.5 * (-F64(index) / 26.0).exp())) * breath
    oval(pen, shade, x, y, radius * 1.1, radius)
    oval(pen, inside, x + radius * 0.1, y + radius * 0.28, radius * 0.85, radius * 0.7)
    if radius > 3.0 {
      dot(pen, "rgb(255 255 255 / 0.7)", x - radius * 0.35, y - radius * 0.3, radius * 0.17)
    }
  }
}

fn trace_glass(pen: Pen) {
  pen.begin_path()
  pen.round_rect(
    -half_width - 5.0,
    -inside_height - 4.0,
    2.0 * half_width + 10.0,
    inside_height + 15.0,
    20,
  )
}

fn paint_glass(pen: Pen) {
  trace_glass(pen)
  stroke(pen, "rgb(40 70 70 / 0.4)", 5.0)
  stroke(pen, "rgb(240 252 250 / 0.85)", 2.0)
  box(
    pen,
    "rgb(255 255 255 / 0.3)",
    9.0 - half_width,
    20.0 - inside_height,
    10.0,
    inside_height - 38.0,
    radius: 5.0,
  )
  box(
    pen,
    "rgb(255 255 255 / 0.2)",
    24.0 - half_width,
    20.0 - inside_height,
    3.0,
    inside_height - 90.0,
    radius: 2.0,
  )
  for milliliters in 100..=900 by 100 {
    y = -height_of(F64(milliliters))
    line(pen, "rgb(255 255 255 / 0.6)", 1.5, half_width - 16.0, y, half_width - 5.0, y)
  }
}

fn paint_band(pen: Pen, y: F64) {
  reach = half_width + 5.0
  line(pen, "rgb(60 10 0 / 0.25)", 6.0, -reach, y + 2.0, reach, y + 2.0)
  line(pen, "#d03a2c", 6.0, -reach, y, reach, y)
}

// It's on the lid, since the top of the paste can be anywhere behind the glass.
fn paint_label(pen: Pen, name: Str) {
  pen.save()
  pen.translate(0, -inside_height - 25.0)
  pen.rotate(0.12 * (scatter(Int(name[0]), 7) - 0.5))
  box(pen, "rgb(0 0 0 / 0.15)", -49.0, -16.0, 100.0, 36.0, radius: 2.0)
  box(pen, "#f5e8c4", -50.0, -18.0, 100.0, 36.0, radius: 2.0)
  write(pen, "#3b2a1c", "italic 600 25px", name, 0.0, 0.0)
  pen.restore()
}

fn paint_lid(pen: Pen) {
  top = -inside_height - 28.0
  box(
    pen,
    "rgb(226 242 238 / 0.75)",
    8.0 - half_width,
    top + 14.0,
    2.0 * half_width - 16.0,
    10.0,
    radius: 3.0,
  )
  box(pen, "#8d5f33", -half_width, top, 2.0 * half_width, 18.0, radius: 5.0)
  box(pen, "#c79558", -half_width, top, 2.0 * half_width, 14.0, radius: 5.0)
  line(pen, "#dbb178", 2.0, 10.0 - half_width, top + 4.0, 20.0, top + 4.0)
}
