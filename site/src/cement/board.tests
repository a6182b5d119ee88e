import ./pour
import ./samples { lumpy_paste }
import ./slab { greatest_pressure }

fn drag_along(edit slab: Slab, from: Vec2, to: Vec2) {
  var finish = Finish()
  heading = (to - from).normalize_or_zero()
  for count in 0..=((to - from).length() / stride).to_int_clamped() {
    drag(edit slab, edit finish, from + heading * (F32(count) * stride), heading)
  }
}

fn excess_at(slab: Slab, point: Vec2) -> i32 {
  slab.excess(grid.cell_under(point) else panic("off the path"))
}

// Digs a trench 10 mm deep, and heaps its paste in a ridge. Both are as long as the board, since
// the roll spreads a smaller heap sideways.
fn dug(hollow: Vec2, heap: Vec2) -> Slab {
  var slab = Slab()
  (heading, half) = ((heap - hollow).normalize_or_zero(), vec2(6, half_length))
  from = grid.cells_in_rectangle(hollow, heading, half)
  to = grid.cells_in_rectangle(heap, heading, half)
  for index in 0..from.size {
    slab.shift(from[index], to[index], 10_000, greatest_pressure)
  }

  slab
}

test "the board carries a heap into a hollow, in any direction" {
  (heap, way) = (vec2(200, 90), each(vec2(20, 0), vec2(0, -20), vec2(-16, 12)))
  var slab = dug(heap + way, heap)
  drag_along(edit slab, heap - way, heap + way * 3)
  expect 0 <= excess_at(slab, heap) < 10
  expect -10 < excess_at(slab, heap + way) < 10
}

test "a board with nothing to carry leaves a hollow, and its load stays where it's lifted" {
  var slab = dug(vec2(150, 90), vec2(200, 90))
  drag_along(edit slab, vec2(100, 90), vec2(240, 90))
  expect excess_at(slab, vec2(150, 90)) == -10_000
  expect excess_at(slab, vec2(246, 90)) > 3000
}

test "the board rides over paste that's too stiff for it" {
  var slab = lumpy_paste(72_000)
  drag_along(edit slab, vec2(0, 90), vec2(100, 90))
  expect slab.heights == pour.pour(1).heights
}

test "a few passes level most of a fresh pour" {
  var slab = pour.pour(1)
  expect slab.heights.count(height => 38_000 < height < 42_000) < 35_000
  for lane in [44, 136, 90] {
    drag_along(edit slab, vec2(-10, F32(lane)), vec2(470, F32(lane)))
    drag_along(edit slab, vec2(490, F32(lane)), vec2(10, F32(lane)))
  }

  expect slab.heights.count(height => 38_000 < height < 42_000) > 70_000
}

test "the board sinks the gravel and brings up water under its whole length, and nowhere else" {
  var slab = Slab(), finish = Finish()
  drag(edit slab, edit finish, vec2(200, 90), vec2(1, 0))
  for cell in 0..grid.cell_count {
    is_under = 198 <= cell % grid.columns < 202 and 44 <= cell / grid.columns < 136
    expect (finish.gravel[cell], finish.water[cell])
      == if is_under { (9550, 150) } else { (10_000, 0) }
    expect (finish.streaks[cell] != 0) == is_under
  }
}

// Whether the paste above the forms goes up and down by over half a millimeter, six times running,
// along a cell's row.
pub fn has_comb(slab: Slab, cell: Cell) -> Bool {
  if grid.neighbor(cell, 6, 0) is none { return false }
  rises = [0, 1, 2, 3, 4, 5].map(apart => {
    rise = max(slab.excess(cell + apart + 1), 0) - max(slab.excess(cell + apart), 0)
    if apart % 2 == 0 { rise } else { -rise }
  })

  rises.all(rise => rise > 500) or rises.all(rise => rise < -500)
}

// A stroke that slants steeply across the path can still leave a small one.
test "long strokes up and down the path leave no comb along its rows, in soft or stiff paste" {
  (start, end) = each((vec2(-10, 44), vec2(490, 50)), (vec2(490, 20), vec2(-10, 150)))
  var slab = lumpy_paste(each(8000, 38_000, 58_000))
  drag_along(edit slab, start, end)
  drag_along(edit slab, vec2(end.x, 136), vec2(start.x, 136))
  for cell in 0..grid.cell_count { expect not has_comb(slab, cell) }
}
