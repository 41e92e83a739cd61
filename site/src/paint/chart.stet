// A jar's last week, in three lanes: its rise, its yeasts' shares and its bacteria's shares. The
// latest hour is at the right. There are no words in it, so it can be stretched to any width.
import browser
import ../rules/ferment { highest_rise }
import ../rules/jar { Reading, chart_hours }
import ../rules/strain { Kind, Strain }
import ./brush { Pen, box, fill, line }

pub const width = 840.0
const lane_height = 64.0
const lane_gap = 8.0

pub fn paint(pen: Pen, readings: [Reading]) {
  paint_rise(pen, readings)
  for kind in Kind.all {
    pen.translate(0, lane_height + lane_gap)
    paint_shares(pen, readings, kind)
  }
}

fn paint_rise(pen: Pen, readings: [Reading]) {
  paint_lane(pen)
  paint_area(pen, "#c9a266", readings.map(reading => F64(reading.rise) / 100.0 / highest_rise))
  line(pen, "rgb(90 60 20 / 0.3)", 1.0, 0.0, lane_height / 2.0, width, lane_height / 2.0)
  for index, reading in readings {
    if reading.was_fed {
      box(pen, "#d03a2c", start_of(index, readings.size), lane_height - 14.0, 2.5, 14.0)
    }
  }
}

// Each strain is drawn up to the top of its own layer, and the next covers all below that layer.
fn paint_shares(pen: Pen, readings: [Reading], kind: Kind) {
  paint_lane(pen)
  strains = Strain.all.filter(strain => strain.kind == kind)
  for index, strain in strains {
    paint_area(
      pen,
      strain.color,
      readings.map(it => total(it, strains[index..]) / max(total(it, strains), 1.0)),
    )
  }
}

fn total(reading: Reading, strains: [Strain]) -> F64 {
  F64(strains.sum(strain => reading.densities[Int(strain)]))
}

fn paint_lane(pen: Pen) { box(pen, "#f4ebd6", 0.0, 0.0, width, lane_height) }

// Each height is a share of the lane, as it was at the end of an hour.
fn paint_area(pen: Pen, color: Str, heights: [F64]) {
  first = heights.first() else return
  pen.begin_path()
  pen.move_to(start_of(0, heights.size), lane_height)
  pen.line_to(start_of(0, heights.size), lane_height * (1.0 - first))
  for index, height in heights {
    pen.line_to(start_of(index + 1, heights.size), lane_height * (1.0 - height))
  }

  pen.line_to(width, lane_height)
  fill(pen, color)
}

fn start_of(hour: Int, hours: Int) -> F64 { width * (1.0 - F64(hours - hour) / F64(chart_hours)) }
