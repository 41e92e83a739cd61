// The dresser, which has an arched nook for each jar.
import browser
import ../rules/kitchen { Kitchen }
import ../rules/names { JarName }
import ./brush { Pen, box, fade_down, line, scatter, stroke }
import ./jar_picture { Levels }
import ./nook

pub const width = 900.0
pub const height = 450.0
const bay_width = width / 3.0
const shelf_top = 420.0

// The jar that's this share of the way across the picture.
pub fn jar_at(across: F64) -> JarName { JarName.all[(across * 3.0).to_int_clamped(0, 2)] }

// The kitchen moves an hour at a time, and this glides after it.
pub data Motion { levels: [Levels; 3] = [Levels {}; 3], hour: F64? = none }

pub fn Motion.follow(edit self, kitchen: Kitchen, seconds: F64) {
  // The first frame has nothing to glide from.
  share = if @hour is none { 1.0 } else { 1.0 - (-seconds * 9.0).exp() }
  for index, name in JarName.all { @levels[index].follow(kitchen.jar(name), share) }

  // After a leap of days, the sky would flash if it caught up through each of them.
  now = F64(kitchen.hour)
  shown = @hour else now
  @hour = if (now - shown).abs() > 24.0 { now } else { brush.between(shown, now, share) }
}

pub fn paint(pen: Pen, kitchen: Kitchen, motion: Motion, chosen: JarName, seconds: F64) {
  paint_boards(pen)
  for index, name in JarName.all {
    pen.save()
    pen.translate((F64(index) + 0.5) * bay_width, shelf_top)
    nook.paint(pen, kitchen.jar(name).place, motion.hour else 0.0, seconds)
    paint_arch(pen, name == chosen)
    pen.translate(0, -12)
    jar_picture.paint(pen, name.label, kitchen.jar(name), motion.levels[index], seconds)
    pen.restore()
  }

  paint_plank(pen)
}

fn paint_boards(pen: Pen) {
  pen.fill_style = fade_down(pen, 0.0, "#2f4a43", height, "#3d5c52")
  pen.fill_rect(0, 0, width, height)
  for board in 1..24 {
    x = F64(board) * width / 24.0
    line(pen, "rgb(0 0 0 / 0.16)", 1.5, x, 0.0, x, height)
  }
}

fn paint_arch(pen: Pen, is_chosen: Bool) {
  nook.trace_arch(pen)
  stroke(pen, "rgb(0 0 0 / 0.25)", 16.0)
  stroke(pen, if is_chosen { "#f0c25e" } else { "#587a6d" }, 8.0)
}

fn paint_plank(pen: Pen) {
  pen.fill_style = fade_down(pen, shelf_top, "#b9824a", height, "#8a5a2e")
  pen.fill_rect(0, shelf_top, width, height - shelf_top)
  box(pen, "#dcab70", 0.0, shelf_top, width, 3.0)
  for grain in 0..30 {
    (x, y) = (scatter(grain, 1) * width - 60.0, shelf_top + 7.0 + scatter(grain, 2) * 21.0)
    line(pen, "rgb(70 36 10 / 0.2)", 1.0, x, y, x + 60.0 + 140.0 * scatter(grain, 3), y)
  }
}
