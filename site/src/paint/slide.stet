// A drop of starter under the microscope.
import browser
import math { tau }
import ../rules/batch { Batch }
import ../rules/strain { Strain }
import ./brush { Pen, dot, line, oval, rgb, scatter, stroke }

pub const width = 300.0
const radius = 141.0
const outline = "rgb(60 36 16 / 0.55)"

// The cells that show of a strain that has filled all the room for its kind.
const cells_when_full = 64.0

pub fn paint(pen: Pen, batch: Batch, seconds: F64) {
  pen.translate(width / 2.0, width / 2.0)
  pen.save()
  dot(pen, "#e2d3ae", 0.0, 0.0, radius)
  pen.clip()
  brush.glow(pen, rgb(255.0, 253.0, 240.0), 1.0, 0.0, 0.0, radius * 1.35)
  for strain in Strain.all {
    for cell in 0..cells_shown(batch, strain) {
      paint_cell(pen, strain, cell + 131 * Int(strain), seconds)
    }
  }

  pen.restore()
  pen.begin_path()
  pen.arc(0, 0, radius + 2.0, 0, tau)
  stroke(pen, "#6d4d1f", 13.0)
  stroke(pen, "#c79c4a", 9.0)
  stroke(pen, "#ecd08c", 2.0)
}

// Rounding up keeps even the rarest strain in sight.
fn cells_shown(batch: Batch, strain: Strain) -> Int {
  (batch.density(strain) * cells_when_full).ceil().to_int_clamped(0, 100)
}

fn paint_cell(pen: Pen, strain: Strain, cell: Int, seconds: F64) {
  (out, around) = brush.spread(cell)
  distance = out.sqrt() * (radius - 9.0)
  phase = scatter(cell, 1) * tau
  pen.save()
  pen.translate(distance * (around * tau).cos(), distance * (around * tau).sin())
  pen.translate(4.0 * (seconds * 0.5 + phase).sin(), 4.0 * (seconds * 0.37 + 2.0 * phase).cos())
  pen.rotate(phase + 0.4 * (seconds * 0.6 + phase).sin())
  match strain {
    :bakers => paint_yeast(pen, strain.color, 9.0, 8.0, scatter(cell, 2))
    :humble => paint_yeast(pen, strain.color, 8.0, 6.0, scatter(cell, 2))
    :cellar => paint_yeast(pen, strain.color, 10.0, 5.0, scatter(cell, 2))
    :pioneer => paint_beads(pen, strain.color, 3 + cell % 3)
    :yogurt => paint_rod(pen, strain.color, 8.0, 4.4)
    :vinegar => paint_rod(pen, strain.color, 16.0, 3.0)
  }

  pen.restore()
}

// The riper a cell, the larger the bud that it's growing.
fn paint_yeast(pen: Pen, color: Str, long: F64, wide: F64, ripeness: F64) {
  if ripeness > 0.45 {
    dot(pen, color, long + 2.0 * ripeness, 1.0, 4.5 * ripeness)
    stroke(pen, outline, 0.9)
  }

  oval(pen, color, 0.0, 0.0, long, wide)
  stroke(pen, outline, 0.9)
  oval(pen, "rgb(255 255 255 / 0.4)", -long * 0.25, -wide * 0.15, long * 0.36, wide * 0.4)
}

fn paint_beads(pen: Pen, color: Str, count: Int) {
  for bead in 0..count {
    along = F64(bead) - F64(count) / 2.0
    dot(pen, color, along * 4.4, along * along * 0.7, 2.5)
    stroke(pen, outline, 0.7)
  }
}

fn paint_rod(pen: Pen, color: Str, length: F64, thickness: F64) {
  line(pen, outline, thickness + 1.4, -length / 2.0, 0.0, length / 2.0, 0.0)
  stroke(pen, color, thickness)
}
