import ./grid { columns, rows }
import ./pour

// A level path with rectangles dug in it, each given as left, top, width, height and depth.
fn dug(pits: [(Int, Int, Int, Int, i32)]) -> List<Height> {
  var heights: List<Height> = List.filled(cell_count, 40_000)
  for (left, top, width, height, depth) in pits {
    for row in top..top + height {
      for column in left..left + width { heights[row * columns + column] = 40_000 - depth }
    }
  }

  heights
}

expect Puddles.on(dug([])).count == 0

test "each pit holds a puddle, unless it's tiny or shallow" {
  puddles = Puddles.on(dug([
    (10, 10, 10, 10, 6000), (50, 10, 10, 10, 3000), (90, 10, 1, 1, 2000), (130, 10, 10, 10, 1000),
  ]))
  expect puddles.count == 2
  expect puddles.liters.is_near((500.0 + 200.0 + 1.0) * 64.0 / 1e6, 1e-9)
}

test "a groove to the edge drains a pit down to the groove's floor" {
  puddles = Puddles.on(dug([(15, 0, 1, 10, 2000), (10, 10, 10, 10, 6000)]))
  expect puddles.depths[15 * columns + 15] == 4000
  expect puddles.depths[5 * columns + 15] == 0
}

// The slow way: drown everything, and let each cell drain to its lowest neighbor until none can.
fn drained(heights: [Height]) -> List<Height> {
  var levels: List<Height> = List.filled(cell_count, 100_000), is_draining = true
  while replace(edit is_draining, false) {
    for cell in 0..cell_count {
      is_inside = 0 < cell % columns < columns - 1 and 0 < cell / columns < rows - 1
      outlet = if is_inside {
        min(
          min(levels[cell - 1], levels[cell + 1]),
          min(levels[cell - columns], levels[cell + columns]),
        )
      } else {
        0
      }

      level = max(heights[cell], outlet)
      if replace(edit levels[cell], level) != level { is_draining = true }
    }
  }

  levels
}

test "flooding from the edges agrees with slowly draining" {
  heights = pour.pour(each(1, 2)).heights
  expect water_levels(heights) == drained(heights)
}

test "a puddle takes ten cells that are deeper than the film, and pits that share only a corner are two" {
  expect Puddles.on(dug([(10, 10, 9, 1, 6000)])).count == 0
  expect Puddles.on(dug([(10, 10, 10, 1, 1001)])).count == 1
  expect Puddles.on(dug([(10, 10, 5, 5, 6000), (15, 15, 5, 5, 6000)])).count == 2
}
