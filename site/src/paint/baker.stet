// The baker's portrait, whose face follows the score.
import browser
import ./brush { Pen, box, dot, line, oval, stroke }

pub const width = 120.0
const skin = "#efbd92"
const hair = "#8e8a86"
const ink = "#40261a"

pub fn paint(pen: Pen, score: Int) {
  pen.translate(width / 2.0, width / 2.0)
  dot(pen, "#b9553a", 0.0, 0.0, width / 2.0)
  pen.clip()
  oval(pen, "#f3ecdd", 0.0, 70.0, 46.0, 30.0)
  oval(pen, "#35584d", 0.0, 43.0, 19.0, 7.0)
  for side in [-1.0, 1.0] { oval(pen, hair, side * 27.0, 0.0, 10.0, 16.0) }
  oval(pen, skin, 0.0, 12.0, 29.0, 31.0)
  paint_hat(pen)
  paint_face(pen, ((F64(score) - 72.0) / 25.0).clamp(-1.0, 1.0))
}

fn paint_hat(pen: Pen) {
  for (x, y) in [(-22.0, -31.0), (0.0, -38.0), (22.0, -31.0)] { dot(pen, "#fffaf0", x, y, 17.0) }
  box(pen, "#ebe2cf", -28.0, -23.0, 56.0, 15.0, radius: 3.0)
}

// `cheer` goes from -1 to 1.
fn paint_face(pen: Pen, cheer: F64) {
  for side in [-1.0, 1.0] {
    dot(pen, "rgb(214 90 70 / 0.35)", side * 18.0, 19.0, 6.5)
    dot(pen, ink, side * 11.0, 8.0, 2.4)
    line(pen, "#6b6460", 3.0, side * 6.0, -2.5 * cheer, side * 17.0, -1.5 + cheer)
  }

  oval(pen, "#df9c70", 0.0, 16.0, 5.5, 4.5)
  corner = 28.0 - 2.0 * cheer
  pen.begin_path()
  pen.move_to(-10, corner)
  pen.quadratic_curve_to(0, 29.0 + 8.0 * cheer, 10, corner)
  stroke(pen, ink, 2.2)
}
