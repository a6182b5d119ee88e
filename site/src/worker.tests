import ./cement/joints
import ./cement/pour
import ./cement/samples { level_paste, lumpy_paste }

// Presses a tool at (100, 90), and lets go at (200, 90) with no moves in between.
fn stroke(tool: Tool) -> Slab {
  var slab = Slab(), finish = Finish(), worker = Worker { tool }
  worker.follow(vec2(100, 90), true, edit slab, edit finish)
  worker.follow(vec2(200, 90), false, edit slab, edit finish)
  worker.follow(vec2(300, 90), false, edit slab, edit finish)
  slab
}

test "the stick cuts one unbroken groove, only while it's pressed" {
  (slab, row) = (stroke(:stick), 90 * grid.columns)
  for column in 105..190 { expect slab.excess(row + column) < -3000 }
  for column in [80, 220] { expect slab.excess(row + column) == 0 }
}

test "a hand leaves one print, however far it's dragged" {
  (slab, row) = (stroke(:hand), 95 * grid.columns)
  expect slab.excess(row + 100) == -6500
  expect slab.excess(row + 150) == 0
}

test "a board that's pulled back leads with its other edge at once" {
  var slab = Slab(), finish = Finish(), worker = Worker { at: vec2(36, 120) }
  worker.follow(vec2(200, 120), true, edit slab, edit finish)
  worker.follow(vec2(194, 120), true, edit slab, edit finish)
  expect worker.heading.x < -0.99
}

// Whether a press of a tool changes a lumpy path that's this stiff all over.
fn can_move(tool: Tool, stiffness: Int) -> Bool {
  var slab = lumpy_paste(stiffness), finish = Finish(), worker = Worker { tool }
  before = copy slab.heights
  worker.follow(vec2(100, 90), true, edit slab, edit finish)
  slab.heights != before
}

test "each tool gives up at its own stiffness" {
  (tool, limit) = each(
    (Tool.board, 72_000),
    (Tool.trowel, 97_000),
    (Tool.stick, 94_000),
    (Tool.hand, 86_000),
    (Tool.jointer, 92_000),
  )
  expect can_move(tool, limit - 500)
  expect not can_move(tool, limit)
}

test "a hand bares the gravel that the trowel has sunk" {
  var slab = Slab(), finish = Finish(), worker = Worker { tool: :trowel }
  for turn in 0..30 {
    worker.follow(vec2(100, 90), turn % 2 == 0, edit slab, edit finish)
  }

  expect finish.gravel[95 * grid.columns + 100] == 0
  worker.tool = :hand
  worker.follow(vec2(100, 90), true, edit slab, edit finish)
  expect finish.gravel[95 * grid.columns + 100] == 6000
}

test "the heel of a handprint is as deep as its palm" {
  y = each(10, 90)
  var slab = Slab(), finish = Finish(), worker = Worker { tool: :hand }
  worker.follow(vec2(240, F32(y)), true, edit slab, edit finish)
  palm = slab.excess(y * grid.columns + 240)
  heel = slab.excess((y + 14) * grid.columns + 240)
  expect palm < -3000 and (heel - palm).abs() <= 1
}

test "no tool moves paste that's more than 50 cells from it" (
  tool: Tool,
  cell: grid.Cell,
  turn: u8,
) {
  var slab = Slab()
  var finish = Finish()
  var worker = Worker { tool, at: grid.center(cell), heading: direction(F32(turn)) }
  for ridge in 0..grid.cell_count by 2 { slab.shift(ridge, ridge + 1, 5000, 100_000) }
  before = copy slab.heights
  worker.follow(grid.center(cell), true, edit slab, edit finish)
  for other, height in before {
    expect slab.heights[other] == height or (grid.center(other) - worker.at).length() <= 50
  }
}

// Presses a tool at the first of some points, and lets go at the last.
fn drag(tool: Tool, points: [Vec2], edit slab: Slab, edit finish: Finish) {
  var worker = Worker { tool }
  for index, point in points {
    worker.follow(point, index < points.size - 1, edit slab, edit finish)
  }
}

fn jointed(stiffness: Int, points: [Vec2]) -> Slab {
  var slab = level_paste(stiffness), finish = Finish()
  drag(:jointer, points, edit slab, edit finish)
  slab
}

fn depths_down(slab: Slab, column: Int) -> List<i32> {
  List.filled_by(grid.rows, row => -slab.excess(row * grid.columns + column))
}

const drifting: [Vec2] = [vec2(160, -4), vec2(170, 60), vec2(181, 130), vec2(190, 190)]

test "the jointer cuts a joint where it was pressed, and its rims hold what the groove lost" {
  slab = jointed(each(20_000, 30_000, 45_000), drifting)
  expect joints.joints_in(slab.heights)[160]
  expect depths_down(slab, 160).all(depth => 8000 <= depth <= 12_000)
  var lost = 0, gained = 0
  for cell in 0..grid.cell_count {
    match cell % grid.columns {
      159..=161 => lost -= slab.excess(cell)
      155..=158 | 162..=165 => gained += slab.excess(cell)
      else => { expect slab.excess(cell) == 0 }
    }
  }

  expect lost == gained
}

test "a groove is straight and even, however the pointer wanders" (
  start: grid.Cell,
  wandering: List<grid.Cell>,
  is_upward: Bool,
) {
  (first, last) = if is_upward { (F32(180), F32(-30)) } else { (F32(-0.1), F32(180)) }
  column = start % grid.columns
  points = [vec2(F32(column) + 0.9, first)] + wandering.map(grid.center) + [vec2(0, last)]
  slab = jointed(30_000, points)
  depths = depths_down(slab, column)
  expect depths.all(depth => 8000 <= depth <= 12_000 and depth == depths[0])
  for cell in 0..grid.cell_count {
    expect slab.excess(cell) == 0 or (cell % grid.columns - column).abs() <= 5
  }
}

test "a stroke that stops halfway makes no joint" {
  slab = jointed(30_000, [vec2(160, -4), vec2(175, 90)])
  expect depths_down(slab, 160).count(depth => depth > 0) == 91
  expect not joints.joints_in(slab.heights).has(true)
}

test "the jointer cuts less in stiffer paste, and not at all at 92" {
  depths = [45_000, 50_000, 68_000, 91_000].map(
    stiffness => depths_down(jointed(stiffness, drifting), 160)[90]
  )
  expect depths[0] > depths[1] > depths[2] > depths[3] > 0 and depths[2] / 100 == 52
  expect jointed(92_000, drifting).heights == Slab().heights
}

test "each press of the jointer begins a groove of its own" {
  var slab = level_paste(68_000), finish = Finish(), worker = Worker { tool: :jointer }
  for x in [F32(160), 320, 160] {
    worker.follow(vec2(x, -4), true, edit slab, edit finish)
    worker.follow(vec2(x + 30, 190), false, edit slab, edit finish)
  }

  expect [160, 320].map(column => depths_down(slab, column)[90] / 100) == [104, 52]
}

test "a groove lasts in paste of stiffness 20, and slumps in a fresh pour" {
  (stiffness, lasts) = each((20_000, true), (8000, false))
  var slab = jointed(stiffness, drifting)
  for _ in 0..100 {
    for row in 0..grid.rows { pour.slump_row(edit slab, row) }
  }

  expect depths_down(slab, 160).all(depth => depth >= 8000) == lasts
}

test "a joint can be rubbed out, or trodden shut" {
  (tool, x) = each((Tool.trowel, F32(160)), (Tool.stick, F32(164)))
  var slab = jointed(30_000, drifting), finish = Finish()
  for _ in 0..2 {
    drag(tool, [vec2(x, 60), vec2(x, 120)], edit slab, edit finish)
  }

  expect not joints.joints_in(slab.heights)[160]
}

test "a groove is deep enough even where one of its rims is off the path" {
  column = each(0, 1, 2, 3, 477, 478, 479)
  slab = jointed(30_000, [vec2(F32(column), -4), vec2(240, 190)])
  expect depths_down(slab, column).all(depth => 8000 <= depth <= 12_000)
}

test "the broom sweeps all along its stroke, and moves no paste" {
  stiffness = each(30_000, 70_000, 95_000)
  var slab = lumpy_paste(stiffness), finish = Finish()
  drag(:broom, [vec2(-10, 44), vec2(500, 44)], edit slab, edit finish)
  expect slab.heights == pour.pour(1).heights
  for cell in 0..grid.cell_count {
    if cell % grid.columns >= 30 {
      expect finish.has_grip(cell) == (stiffness == 70_000 and cell / grid.columns < 90)
    }
  }
}

test "a patch that's been worked wet is torn by the next sweep, and the rest keeps its grip" {
  var slab = level_paste(70_000), finish = Finish()
  (cell, stroke) = (90 * grid.columns + 200, [vec2(100, 90), vec2(300, 90)])
  drag(:broom, stroke, edit slab, edit finish)
  expect finish.has_grip(cell)
  finish.work(slab, cell, 9000, 97_000)
  drag(:broom, stroke, edit slab, edit finish)
  expect not finish.has_grip(cell) and finish.gravel[cell] > 3000 and finish.has_grip(cell + 1)
}
