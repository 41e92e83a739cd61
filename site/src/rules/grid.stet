// Finds the circles that may cover a point, without looking at them all.
import ./shape { Point }

const cell_size = 4.0

// It spans x from -right to right, and y from 0 to top. A point beyond that is in the nearest cell.
pub type Grid {
  pub readonly right: F64,
  pub readonly top: F64,
  // Each cell lists the numbers of its circles.
  rows: List<List<List<Int>>>,
}

pub fn Grid.around(outline: [Point]) -> Grid {
  var right = 0.0, top = 0.0
  for corner in outline {
    (right, top) = (max(right, corner.x.abs()), max(top, corner.y))
  }

  row = List.filled(cell(2.0 * right) + 1, List<Int>())
  Grid { right, top, rows: List.filled(cell(top) + 1, row) }
}

pub fn Grid.add(edit self, number: Int, center: Point, radius: F64) {
  for row in @row(center.y - radius)..=@row(center.y + radius) {
    for column in @column(center.x - radius)..=@column(center.x + radius) {
      @rows[row][column].push(number)
    }
  }
}

// Every circle that covers the point, and some that come close, in the order they were added.
pub fn Grid.near(self, point: Point) -> [Int] { @rows[@row(point.y)][@column(point.x)] }

fn Grid.row(self, y: F64) -> Int { cell(y.clamp(0.0, @top)) }

fn Grid.column(self, x: F64) -> Int { cell((x + @right).clamp(0.0, 2.0 * @right)) }

fn cell(length: F64) -> Int { (length / cell_size).to_int_clamped() }
