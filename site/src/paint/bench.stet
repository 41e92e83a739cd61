// The baker's bench, where a loaf is cut open and measured.
import browser
import math { tau }
import ../rules/bubbles { crust_thickness }
import ../rules/crumb { Crumb }
import ../rules/loaf { Loaf }
import ../rules/order { target }
import ../rules/shape { Point }
import ./bread { Bread }
import ./brush { Pen, box, fade_down, fill, line, oval, rgb, scatter, stroke, write }

const width = 900.0
const height = 450.0
const units_a_millimeter = 2.9

// Where the middle of the loaf's base is.
const middle = 440.0
const base = 404.0

// The millimeters that have room for the cut face of any loaf.
const face_width = 240
const face_height = 140

const slicing_seconds = 2.4
const chalk = "#f4ecd8"
const red_chalk = "#f0593f"

pub fn slice(canvas: HTMLCanvasElement, loaf: Loaf) {
  crumb = Crumb(loaf.dough)
  bread = Bread(loaf, crumb)
  face = painted_face(bread)
  await brush.animate(canvas, width, duration: slicing_seconds, (pen, frame) => {
    progress = min(frame.age / slicing_seconds, 1.0)
    paint_room(pen)
    paint_ruler(pen, loaf)
    pen.translate(middle, base)
    pen.scale(units_a_millimeter, -units_a_millimeter)
    paint_slicing(pen, bread, face, progress)
    if progress == 1.0 { mark_fault(pen, loaf, crumb) }
  })
}

// Its bubbles are too slow to fill in every frame.
fn painted_face(bread: Bread) -> HTMLCanvasElement {
  detail = 6
  face = document.create_element("canvas")
  face.width = face_width * detail
  face.height = face_height * detail
  pen = face.get_context("2d") else return face
  pen.scale(detail, detail)
  pen.translate(face_width / 2, 0)
  bread.paint_face(pen)
  face
}

fn paint_room(pen: Pen) {
  box(pen, "#22332f", 0.0, 0.0, width, height)
  brush.glow(pen, rgb(150.0, 176.0, 140.0), 0.45, middle + 40.0, 230.0, 470.0)
  pen.fill_style = fade_down(pen, 316.0, "#7d5128", height, "#c9955a")
  pen.fill_rect(0, 316, width, height)
  for grain in 0..60 {
    (x, y) = (scatter(grain, 1) * width - 90.0, 320.0 + scatter(grain, 2) * 130.0)
    line(pen, "rgb(70 36 10 / 0.16)", 1.0, x, y, x + 90.0 + 200.0 * scatter(grain, 3), y)
  }

  for speck in 0..160 {
    (x, y) = (scatter(speck, 4) * width, 350.0 + scatter(speck, 5) * 100.0)
    brush.dot(pen, "rgb(255 246 226 / 0.4)", x, y, 0.4 + 1.2 * scatter(speck, 6).powi(3))
  }
}

// The ruler is in millimeters, and the dashed line is the height that was ordered.
fn paint_ruler(pen: Pen, loaf: Loaf) {
  box(pen, "#e8cf94", 36.0, 12.0, 54.0, base - 12.0, radius: 3.0)
  for millimeters in 2..=132 by 2 {
    y = base - F64(millimeters) * units_a_millimeter
    line(pen, "#5a3d1a", 1.0, if millimeters % 10 == 0 { 75.0 } else { 83.0 }, y, 89.0, y)
    if millimeters % 20 == 0 { write(pen, "#5a3d1a", "17px", "{millimeters}", 56.0, y) }
  }

  wanted = target(loaf.recipe.order, :height).least else return
  level = base - F64(wanted) * units_a_millimeter
  color = if loaf.largest_fault() == :flat { red_chalk } else { chalk }
  pen.save()
  pen.set_line_dash([7.0, 9.0])
  line(pen, color, 1.6, 94.0, level, width - 30.0, level)
  pen.restore()
  write(pen, chalk, "italic 19px", "ordered: {wanted} mm", 176.0, level - 15.0)
}

// The knife saws down for the first half, and then the near end is drawn aside.
fn paint_slicing(pen: Pen, bread: Bread, face: HTMLCanvasElement, progress: F64) {
  for blur in 0..5 {
    oval(pen, "rgb(40 18 0 / 0.09)", 16.0, 5.0, 90.0 + 4.0 * F64(blur), 8.0 + F64(blur), tilt: 0.04)
  }

  bread.paint_end(pen, Point { x: 84.0, y: 24.0 })
  pen.image_smoothing_quality = :high
  if progress > 0.5 {
    pen.draw_image(face, -face_width / 2, 0, face_width, face_height)
  }

  if progress == 1.0 { return }

  aside = max(2.0 * progress - 1.0, 0.0).powi(2)
  pen.global_alpha = 1.0 - aside
  paint_knife(
    pen,
    16.0 * (min(progress, 0.5) * 36.0).sin() + 280.0 * aside,
    140.0 * max(1.0 - 2.0 * progress, 0.0),
  )
  pen.translate(-230.0 * aside, -14.0 * aside)
  bread.paint_end(pen, Point { x: -52.0, y: -13.0 })
}

// Its edge is at height `y`.
fn paint_knife(pen: Pen, x: F64, y: F64) {
  pen.begin_path()
  pen.move_to(x + 116.0, y + 15.0)
  pen.line_to(x - 104.0, y + 15.0)
  for tooth in 0..=120 {
    pen.line_to(x - 124.0 + 2.0 * F64(tooth), y + F64(tooth % 2))
  }

  fill(pen, "#d5dde0")
  box(pen, "#4a2a16", x + 114.0, y + 4.0, 60.0, 12.0, radius: 4.0)
}

// Chalks round the largest fault, if it's one that can be pointed at.
fn mark_fault(pen: Pen, loaf: Loaf, crumb: Crumb) {
  pen.begin_path()
  if loaf.largest_fault() == :cavernous {
    widest = crumb.bubbles.max_by(it => (shape.span(it) * 100.0).to_int_clamped()) else return
    count = F64(widest.size)
    pen.arc(
      widest.sum(it => it.x) / count,
      widest.sum(it => it.y) / count,
      shape.span(widest) / 2.0 + 2.5,
      0,
      tau,
    )
  }

  if loaf.largest_fault() == :gummy {
    pen.round_rect(-66, crust_thickness, 132, loaf.measures.seam, 3)
  }

  stroke(pen, red_chalk, 1.1)
}
