// A loaf's crust and its cut face. The pen is in the crumb's own millimeters, with y pointing up.
import browser
import ../rules/bubbles { crust_thickness }
import ../rules/crumb { Crumb }
import ../rules/loaf { Loaf }
import ../rules/shape { Point }
import ./brush { Color, Pen, between, fade_down, rgb, scatter }
import ./jar_picture { paste_color }

// Tracing a thousand bubbles is slow, so it's done once for each loaf.
pub type Bread {
  outline: Path2D,
  // The first has the holes, and each of the rest has a smaller and better lit part of them.
  hole_layers: List<Path2D>,
  crust_color: Color,
  crumb_color: Color,
  height: F64,
  seam: F64,
}

pub fn Bread.new(loaf: Loaf, crumb: Crumb) -> Bread {
  outline = Path2D()
  trace_smoothly(outline, crumb.outline)
  var hole_layers = List<Path2D>()
  for size in [1.0, 0.86, 0.7, 0.52, 0.34] {
    layer = Path2D()
    for bubble in crumb.bubbles { trace_smoothly(layer, lit_part(bubble, size)) }
    hole_layers.push(layer)
  }

  rye = F64(loaf.paste.rye) / F64(max(loaf.paste.flour(), 1))
  browned = rgb(232.0, 206.0, 156.0).mix(rgb(160.0, 82.0, 26.0), F64(loaf.measures.browning) / 78.0)
  Bread {
    outline,
    hole_layers,
    crust_color: browned.mix(rgb(48.0, 26.0, 16.0), rye),
    crumb_color: paste_color(loaf.paste).mix(rgb(126.0, 88.0, 54.0), rye),
    height: F64(loaf.measures.height),
    seam: F64(loaf.measures.seam),
  }
}

fn trace_smoothly(path: Path2D, corners: [Point]) {
  start = corners[0].halfway(corners[corners.size - 1])
  path.move_to(start.x, start.y)
  for index, corner in corners {
    next = corner.halfway(corners[(index + 1) % corners.size])
    path.quadratic_curve_to(corner.x, corner.y, next.x, next.y)
  }
}

// The same shape, shrunk toward its lower right.
fn lit_part(bubble: [Point], size: F64) -> List<Point> {
  anchor = bubble[bubble.size * 13 / 16]
  bubble.map(it => Point { x: between(anchor.x, it.x, size), y: between(anchor.y, it.y, size) })
}

// One end of the loaf, as ever smaller outlines that stretch from the cut to `tip`. It's painted
// from the back, so an end that points at the viewer is painted from the cut outward.
pub fn Bread.paint_end(self, pen: Pen, tip: Point) {
  rings = 70
  for ring in 0..rings {
    along = F64(if tip.y < 0.0 { ring } else { rings - 1 - ring }) / F64(rings)
    size = (1.0 - along * along).sqrt()

    // The proofing basket has left rings of flour on it.
    dusting = 0.12 + 0.3 * max((along * 38.0).sin(), 0.0)
    pen.save()
    pen.translate(tip.x * along, tip.y * along + (1.0 - size) * @height * 0.2)
    pen.scale(size, size)
    pen.fill_style = fade_down(
      pen,
      @height,
      @crust_color.mix(rgb(255.0, 240.0, 210.0), dusting).css(),
      0.0,
      @crust_color.mix(rgb(40.0, 16.0, 4.0), 0.4).css(),
    )
    pen.fill(@outline)
    pen.restore()
  }
}

pub fn Bread.paint_face(self, pen: Pen) {
  pen.save()
  pen.clip(@outline)
  gummy = @crumb_color.mix(rgb(130.0, 108.0, 76.0), min(@seam / 14.0, 0.4))
  seam_top = crust_thickness + @seam
  pen.fill_style = fade_down(pen, seam_top + 3.0, @crumb_color.css(), seam_top - 1.0, gummy.css())
  pen.fill(@outline)
  @paint_pores(pen)
  for index, layer in @hole_layers {
    pen.fill_style = @shadow(0.62 - 0.095 * F64(index))
    pen.fill(layer)
  }

  @paint_crust(pen)
  pen.restore()
}

// Blue fades first, which keeps the shadows warm.
fn Bread.shadow(self, depth: F64) -> Text {
  lit = @crumb_color
  rgb(
    lit.red * (1.0 - 0.6 * depth),
    lit.green * (1.0 - 0.84 * depth),
    lit.blue * (1.0 - 1.16 * depth),
  ).css()
}

// These are only texture, and are too small for the baker to count.
fn Bread.paint_pores(self, pen: Pen) {
  pen.fill_style = @shadow(0.12)
  for pore in 0..2600 {
    pen.fill_rect(220.0 * scatter(pore, 1) - 110.0, @height * scatter(pore, 2), 0.4, 0.5)
  }
}

// Half of each stroke is clipped away, and each is narrower and darker than the last.
fn Bread.paint_crust(self, pen: Pen) {
  for (depth, alpha) in [(1.7, 0.12), (1.3, 0.25), (1.0, 0.5), (0.7, 1.0)] {
    pen.stroke_style = @crust_color.css(alpha: alpha)
    pen.line_width = 2.0 * depth * crust_thickness
    pen.stroke(@outline)
  }

  pen.stroke_style = "rgb(50 20 4 / 0.4)"
  pen.line_width = 1.4
  pen.stroke(@outline)
}
