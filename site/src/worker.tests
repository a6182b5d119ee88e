import ./cement/pour

// Presses a tool at (100, 90), and lets go at (200, 90) with no moves in between.
fn stroke(tool: Tool) -> Slab {
  var slab = Slab(), finish = Finish(), worker = Worker { tool }
  worker.follow(vec2(100, 90), true, edit slab, edit finish)
  worker.follow(vec2(200, 90), false, edit slab, edit finish)
  worker.follow(vec2(300, 90), false, edit slab, edit finish)
  slab
}

test "the stick cuts one unbroken groove, only while it's pressed" {
  (slab, row) = (stroke(:stick), 90 * grid.columns)
  for column in 105..190 { expect slab.excess(row + column) < -3000 }
  for column in [80, 220] { expect slab.excess(row + column) == 0 }
}

test "a hand leaves one print, however far it's dragged" {
  (slab, row) = (stroke(:hand), 95 * grid.columns)
  expect slab.excess(row + 100) == -6500
  expect slab.excess(row + 150) == 0
}

test "a board that's pulled back leads with its other edge at once" {
  var slab = Slab(), finish = Finish(), worker = Worker { at: vec2(36, 120) }
  worker.follow(vec2(200, 120), true, edit slab, edit finish)
  worker.follow(vec2(194, 120), true, edit slab, edit finish)
  expect worker.heading.x < -0.99
}

// Whether a press of a tool changes a lumpy path that's this stiff all over.
fn can_move(tool: Tool, stiffness: Int) -> Bool {
  var slab = pour.pour(1), finish = Finish(), worker = Worker { tool }
  for cell in 0..grid.cell_count { slab.stiffen(cell, i32(stiffness) - slab.stiffness[cell]) }
  before = copy slab.heights
  worker.follow(vec2(100, 90), true, edit slab, edit finish)
  slab.heights != before
}

test "each tool gives up at its own stiffness" {
  (tool, limit) =
    each((Tool.board, 72_000), (Tool.trowel, 97_000), (Tool.stick, 94_000), (Tool.hand, 86_000))
  expect can_move(tool, limit - 500)
  expect not can_move(tool, limit)
}

test "a hand bares the gravel that the trowel has sunk" {
  var slab = Slab(), finish = Finish(), worker = Worker { tool: :trowel }
  for turn in 0..30 {
    worker.follow(vec2(100, 90), turn % 2 == 0, edit slab, edit finish)
  }

  expect finish.gravel[95 * grid.columns + 100] == 0
  worker.tool = :hand
  worker.follow(vec2(100, 90), true, edit slab, edit finish)
  expect finish.gravel[95 * grid.columns + 100] == 6000
}

test "the heel of a handprint is as deep as its palm" {
  y = each(10, 90)
  var slab = Slab(), finish = Finish(), worker = Worker { tool: :hand }
  worker.follow(vec2(240, F32(y)), true, edit slab, edit finish)
  palm = slab.excess(y * grid.columns + 240)
  heel = slab.excess((y + 14) * grid.columns + 240)
  expect palm < -3000 and (heel - palm).abs() <= 1
}

test "no tool moves paste that's more than 50 cells from it" (
  tool: Tool,
  cell: grid.Cell,
  turn: u8,
) {
  var slab = Slab()
  var finish = Finish()
  var worker = Worker { tool, at: grid.center(cell), heading: direction(F32(turn)) }
  for ridge in 0..grid.cell_count by 2 { slab.shift(ridge, ridge + 1, 5000, 100_000) }
  before = copy slab.heights
  worker.follow(grid.center(cell), true, edit slab, edit finish)
  for other, height in before {
    expect slab.heights[other] == height or (grid.center(other) - worker.at).length() <= 50
  }
}
