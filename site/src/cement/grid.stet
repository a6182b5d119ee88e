// The path is a grid of square cells. A cell's side is the unit of length for the whole world, with
// x running along the path and y across it.
import shading { Vec2, vec2 }

pub const columns = 480
pub const rows = 180
pub const cell_count = columns * rows
pub const cell_millimeters = 8
pub const size: Vec2 = vec2(F32(columns), F32(rows))

// Cells are numbered in rows from the top left.
pub type Cell = Int where 0 <= it < cell_count

pub fn cell_at(column: Int, row: Int) -> Cell? {
  claim (result is not none) == (0 <= column < columns and 0 <= row < rows)
  claim if result is some(cell) { cell % columns == column and cell / columns == row }

  if 0 <= column < columns and 0 <= row < rows { row * columns + column } else { none }
}

// This is none beyond the path's edge, so nothing wraps around to the next row.
pub fn neighbor(cell: Cell, right: Int, down: Int) -> Cell? {
  cell_at(cell % columns + right, cell / columns + down)
}

pub fn cell_under(point: Vec2) -> Cell? {
  cell_at(point.x.floor().to_int_clamped(-1, columns), point.y.floor().to_int_clamped(-1, rows))
}

pub fn center(cell: Cell) -> Vec2 { vec2(F32(cell % columns) + 0.5, F32(cell / columns) + 0.5) }

// A list that's in order has no cell twice, so nothing is worked or pressed twice over.
pub spec fn are_in_order(cells: [Cell]) -> Bool {
  every later in 0..cells.size {
    every earlier in 0..later { cells[earlier] < cells[later] }
  }
}

// The cells whose centers are within `radius` of a point.
pub fn cells_near(point: Vec2, radius: F32) -> List<Cell> {
  claim are_in_order(result)

  var cells = List<Cell>()
  for row in nearest_line(point.y - radius, rows)..nearest_line(point.y + radius, rows) {
    down = F32(row) + 0.5 - point.y
    reach = max(radius * radius - down * down, 0).sqrt()
    for column in nearest_line(point.x - reach, columns)..nearest_line(point.x + reach, columns) {
      cells.push(row * columns + column)
    }
  }

  cells
}

// The cells whose centers are in a rectangle, which reaches `half.x` each way along `heading` and
// `half.y` each way across it.
pub fn cells_in_rectangle(middle: Vec2, heading: Vec2, half: Vec2) -> List<Cell> {
  claim are_in_order(result)

  reach = heading.y.abs() * half.x + heading.x.abs() * half.y
  var cells = List<Cell>()
  for row in nearest_line(middle.y - reach, rows)..nearest_line(middle.y + reach, rows) {
    down = F32(row) + 0.5 - middle.y
    along = crossing(heading, half.x, down)
    across = crossing(heading.perpendicular(), half.y, down)
    first = nearest_line(middle.x + max(along.0, across.0), columns)
    end = nearest_line(middle.x + min(along.1, across.1), columns)
    for column in first..end { cells.push(row * columns + column) }
  }

  cells
}

// Where the row at `y` enters and leaves a band through the origin.
fn crossing(normal: Vec2, half_width: F32, y: F32) -> (F32, F32) {
  slant = if normal.x.abs() < 1e-6 { 1e-6 } else { normal.x }
  (one, other) = ((-half_width - y * normal.y) / slant, (half_width - y * normal.y) / slant)
  (min(one, other), max(one, other))
}

fn nearest_line(place: F32, last: Size) -> Int { (place + 0.5).floor().to_int_clamped(0, last) }
