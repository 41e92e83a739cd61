// The backdrop that shows where a jar is kept. The origin is the middle of the nook's floor.
import browser
import math { pi, tau }
import ../rules/jar { Place }
import ./brush { Color, Pen, box, dot, fade_down, fill, glow, line, oval, rgb, scatter }

const half_width = 130.0
const height = 400.0

pub fn trace_arch(pen: Pen) {
  pen.begin_path()
  pen.round_rect(-half_width, -height, 2.0 * half_width, height + 10.0, [
    half_width,
    half_width,
    0.0,
    0.0,
  ])
}

// `hour` counts from a midnight, and may have a fraction.
pub fn paint(pen: Pen, place: Place, hour: F64, seconds: F64) {
  pen.save()
  trace_arch(pen)
  pen.clip()
  match place {
    :icebox => paint_icebox(pen, seconds)
    :cellar => paint_cellar(pen)
    :window => paint_window(pen, hour, seconds)
    :hearth => paint_hearth(pen, seconds)
  }

  pen.restore()
}

fn wash(pen: Pen, top_color: Str, bottom_color: Str) {
  pen.fill_style = fade_down(pen, -height, top_color, 0.0, bottom_color)
  pen.fill_rect(-half_width, -height, 2.0 * half_width, height)
}

data Masonry { width: F64, course: F64, rounding: F64, darkest: Color, lightest: Color }

fn paint_wall(pen: Pen, mortar: Str, wall: Masonry) {
  wash(pen, mortar, mortar)
  for row in 0..=(height / wall.course).to_int_clamped() {
    for column in 0..=(2.0 * half_width / wall.width).to_int_clamped() + 1 {
      x = (F64(column) - F64(row % 2) / 2.0) * wall.width - half_width
      color = wall.darkest.mix(wall.lightest, scatter(row, column)).css()
      box(
        pen,
        color,
        x,
        -F64(row + 1) * wall.course,
        wall.width - 3.0,
        wall.course - 3.0,
        radius: wall.rounding,
      )
    }
  }
}

fn paint_icebox(pen: Pen, seconds: F64) {
  paint_wall(pen, "#a9cfe0", Masonry {
    width: 52.0,
    course: 52.0,
    rounding: 5.0,
    darkest: rgb(84.0, 140.0, 176.0),
    lightest: rgb(116.0, 170.0, 200.0),
  })

  wash(pen, "rgb(20 50 90 / 0.3)", "rgb(235 248 255 / 0.45)")
  for index in 0..20 {
    x = (F64(index) - 9.5) * 13.0
    y = half_width - height - (half_width.powi(2) - x.powi(2)).sqrt()
    pen.begin_path()
    pen.move_to(x - 8.0, y - 14.0)
    pen.line_to(x, y + 20.0 + 34.0 * scatter(index, 1))
    pen.line_to(x + 8.0, y - 14.0)
    fill(pen, "rgb(240 250 255 / 0.9)")
    dot(
      pen,
      "rgb(255 255 255 / 0.8)",
      x,
      -(scatter(index, 2) - seconds * 0.03).floor_mod(1.0) * height,
      1.6,
    )
  }
}

fn paint_cellar(pen: Pen) {
  paint_wall(pen, "#26272a", Masonry {
    width: 74.0,
    course: 44.0,
    rounding: 13.0,
    darkest: rgb(62.0, 64.0, 70.0),
    lightest: rgb(104.0, 101.0, 96.0),
  })

  wash(pen, "rgb(8 10 16 / 0.5)", "rgb(40 66 30 / 0.25)")
  glow(pen, rgb(255.0, 226.0, 170.0), 0.25, -70.0, -230.0, 220.0)
}

fn paint_hearth(pen: Pen, seconds: F64) {
  paint_wall(pen, "#40231a", Masonry {
    width: 58.0,
    course: 25.0,
    rounding: 3.0,
    darkest: rgb(112.0, 46.0, 30.0),
    lightest: rgb(158.0, 76.0, 46.0),
  })

  wash(pen, "rgb(20 8 4 / 0.7)", "rgb(20 8 4 / 0)")
  flicker = 0.06 * ((seconds * 5.0).sin() + (seconds * 3.1).sin())
  glow(pen, rgb(255.0, 160.0, 50.0), 0.85 + flicker, 0.0, 10.0, 270.0)
  for spark in 0..22 {
    age = (scatter(spark, 1) + seconds * 0.09).floor_mod(1.0)
    x = (scatter(spark, 2) * 2.0 - 1.0) * half_width + 7.0 * (age * 12.0 + F64(spark)).sin()
    dot(pen, rgb(255.0, 208.0, 110.0).css(alpha: 1.0 - age), x, -age * 340.0, 1.8)
  }
}

fn paint_window(pen: Pen, hour: F64, seconds: F64) {
  // The sun is at the top of its circle at one in the afternoon.
  turn = (hour - 13.0) / 24.0 * tau
  daylight = (0.65 + 1.3 * turn.cos()).clamp(0.0, 1.0)
  dusk = 1.0 - (2.0 * daylight - 1.0).abs()
  zenith = rgb(14.0, 22.0, 54.0).mix(rgb(74.0, 142.0, 200.0), daylight)
  horizon =
    rgb(44.0, 54.0, 98.0).mix(rgb(190.0, 222.0, 232.0), daylight).mix(rgb(250.0, 150.0, 96.0), dusk)
  wash(pen, zenith.css(), horizon.css())

  for star in 0..40 {
    x = (scatter(star, 1) * 2.0 - 1.0) * half_width
    dot(
      pen,
      rgb(255.0, 250.0, 225.0).css(alpha: 1.0 - daylight),
      x,
      -scatter(star, 2) * height,
      1.1,
    )
  }

  paint_orb(pen, rgb(255.0, 234.0, 160.0), turn, 19.0)
  paint_orb(pen, rgb(226.0, 232.0, 246.0), turn + pi, 13.0)
  paint_clouds(pen, rgb(52.0, 60.0, 98.0).mix(rgb(240.0, 247.0, 252.0), daylight).css(), seconds)
  night = rgb(14.0, 28.0, 38.0)
  oval(pen, night.mix(rgb(128.0, 168.0, 124.0), daylight).css(), 110.0, 0.0, 210.0, 118.0)
  oval(pen, night.mix(rgb(92.0, 138.0, 78.0), daylight).css(), -120.0, 10.0, 270.0, 88.0)
}

fn paint_orb(pen: Pen, color: Color, turn: F64, radius: F64) {
  (x, y) = (118.0 * turn.sin(), -130.0 - 236.0 * turn.cos())
  glow(pen, color, 0.6, x, y, radius * 4.0)
  dot(pen, color.css(), x, y, radius)
}

fn paint_clouds(pen: Pen, color: Str, seconds: F64) {
  for cloud in 0..2 {
    x = (85.0 + F64(cloud) * 215.0 + seconds * 3.0).floor_mod(380.0) - 190.0
    y = -262.0 + F64(cloud) * 52.0
    oval(pen, color, x, y, 42.0, 10.0)
    dot(pen, color, x - 12.0, y - 8.0, 14.0)
    dot(pen, color, x + 9.0, y - 11.0, 17.0)
  }
}
