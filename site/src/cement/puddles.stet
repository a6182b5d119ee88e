// Where the rain stands. It runs off the path's edges, and fills each hollow until that spills.
import ./grid { Cell, cell_count, cell_millimeters }
import ./slab { Height }

// Water that's shallower than this, in micrometers, only wets the surface.
pub const film = 1000

// A patch of fewer cells than this is just a drop.
const smallest_puddle = 10

const sides = [(1, 0), (-1, 0), (0, 1), (0, -1)]

pub data Puddles { depths: List<Height>, count: Int, liters: F64 }

pub fn Puddles.on(heights: [Height]) -> Puddles {
  require heights.size == cell_count

  levels = water_levels(heights)
  depths: List<Height> = List.filled_by(cell_count, cell => levels[cell] - heights[cell])
  standing = depths.sum(depth => Int(max(depth - film, 0)))
  liters = F64(standing * cell_millimeters * cell_millimeters) / 1e9
  Puddles { count: count_puddles(depths), depths, liters }
}

// Floods the path from its edges, always going on from the lowest cell that has been reached. So
// each cell is first reached by the way that its water would leave.
fn water_levels(heights: [Height]) -> List<Height> {
  require heights.size == cell_count
  claim result.size == cell_count
  claim every cell in 0..cell_count { result[cell] >= heights[cell] }

  var levels = heights.map(height => height), shore = Heap<(Height, Cell)>()
  var is_reached = List.filled_by(cell_count, cell => is_at_edge(cell))
  for cell in 0..cell_count {
    if is_reached[cell] { shore.push((heights[cell], cell), is_lower) }
  }

  while shore.pop(is_lower) is some((spill, cell)) {
    for (right, down) in sides {
      next = grid.neighbor(cell, right, down) else continue
      if replace(edit is_reached[next], true) { continue }
      levels[next] = max(levels[next], spill)
      shore.push((levels[next], next), is_lower)
    }
  }

  levels
}

fn is_lower(one: (Height, Cell), other: (Height, Cell)) -> Bool { one.0 < other.0 }

fn is_at_edge(cell: Cell) -> Bool {
  sides.any(((right, down)) => grid.neighbor(cell, right, down) is none)
}

fn count_puddles(depths: [Height]) -> Int {
  var is_wet = depths.map(depth => depth > film), count = 0
  for cell in 0..cell_count {
    if is_wet[cell] and mop_up(edit is_wet, cell) >= smallest_puddle { count += 1 }
  }

  count
}

// Dries the puddle that a cell is in, and returns how many cells it covered.
fn mop_up(edit is_wet: List<Bool>, start: Cell) -> Int {
  var waiting: List<Cell> = [start], area = 0
  while waiting.pop() is some(cell) {
    if not replace(edit is_wet[cell], false) { continue }
    area += 1
    for (right, down) in sides {
      if grid.neighbor(cell, right, down) is some(next) { waiting.push(next) }
    }
  }

  area
}
