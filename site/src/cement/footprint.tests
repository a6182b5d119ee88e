import ./samples { level_paste, troweled }
import ./slab { freshly_poured, fully_set, greatest_pressure }

fn paw_at(x: F32, y: F32) -> Foot {
  Foot { outline: :paw, at: vec2(x, y), depth: 8000, pressure: 70_000 }
}

fn excess_at(slab: Slab, column: Int, row: Int) -> i32 { slab.excess(row * grid.columns + column) }

test "a paw leaves a heel, toes and a rim, and nothing farther off" {
  var slab = Slab()
  paw_at(100, 50).press(edit slab)
  expect excess_at(slab, 96, 50) == -8000
  expect excess_at(slab, 105, 52) < -7000
  expect excess_at(slab, 110, 52) > 2000
  expect excess_at(slab, 116, 50) == 0
}

test "every shape makes a dent, even when it's half off the path" {
  var slab = Slab()
  Foot { ..paw_at(100, each(0, 90)), outline: each(Outline.all) }.press(edit slab)
  expect slab.heights.any(height => height < 38_000)
  expect slab.heights.sum(height => Int(height)) == 40_000 * 480 * 180
}

test "a paw sinks less as the paste stiffens, and not at all once it matches the pressure" {
  (stiffness, expected) = each((35_000, -8000), (52_500, -4000), (70_000, 0))
  var slab = level_paste(stiffness)
  paw_at(100, 50).press(edit slab)
  expect excess_at(slab, 96, 50) == expected
}

test "wet paste that's walled in by set paste has nowhere to go" {
  var slab = Slab()
  paw = paw_at(100, 50)
  for cell in paw.nearby_cells() {
    if not paw.covers(cell) { slab.stiffen(cell, fully_set) }
  }

  paw.press(edit slab)
  expect slab.heights == Slab().heights
}

test "treading leaves the same print as pressing, however stiff the paste is" {
  stiffness = each(8000, 60_000, 70_000, 99_999)
  var pressed = level_paste(stiffness), finish = Finish()
  var trodden = copy pressed
  paw_at(100, 50).press(edit pressed)
  paw_at(100, 50).tread(edit trodden, edit finish)
  expect trodden.heights == pressed.heights
}

test "a deep tread bares the gravel under it, and a shallow one doesn't" {
  (depth, expected) = each((5000, 6000), (4999, 0))
  var slab = Slab(), finish = troweled()
  Foot { ..paw_at(100, 50), depth: F32(depth) }.tread(edit slab, edit finish)
  expect finish.gravel[50 * grid.columns + 96] == expected
}

test "no part of any shape is out of its reach" {
  foot = Foot {
    ..paw_at(100.3, 50.6),
    outline: each(Outline.all),
    scale: each(0.66, 1.3, 5),
    facing: vec2(0.6, 0.8),
  }

  nearby = Set.of(foot.nearby_cells())
  for cell in 0..cell_count { expect nearby.has(cell) or not foot.covers(cell) }
}

// The deepest that a foot sinks into level paste of this stiffness.
fn deepest_dent(foot: Foot, stiffness: Int) -> i32 {
  var slab = Slab(), finish = Finish()
  for cell in foot.nearby_cells() { slab.stiffen(cell, i32(stiffness - freshly_poured)) }
  foot.tread(edit slab, edit finish)
  foot.nearby_cells().map(cell => -slab.excess(cell)).max() else 0
}

test "any foot on the path leaves a dent, which is shallower in stiffer paste" (
  outline: Outline,
  cell: Cell,
  turn: u8,
  weight: u8,
) {
  pressure = 50_000 + i32(weight) * 190
  foot = Foot {
    outline,
    at: grid.center(cell),
    facing: shading.direction(F32(turn)),
    depth: 3200,
    pressure,
  }

  dents = [8000, pressure - 20_000, pressure - 1000, pressure].map(
    stiffness => deepest_dent(foot, stiffness)
  )

  // A track that cuts a corner has both its sides off the path, so its paste has nowhere to go.
  if foot.nearby_cells().any(near => foot.borders(near)) {
    expect 3200 >= dents[0] > dents[1] > dents[2] > 0 and dents[3] == 0
  } else {
    expect outline is :tire | :groove and dents.all(dent => dent == 0)
  }
}

test "a tire across a corner has no rim on the path, and moves nothing" {
  tire = Foot { ..paw_at(0.5, 0.5), outline: :tire, facing: shading.direction(1) }
  expect tire.covers(0) and deepest_dent(tire, 8000) == 0
}

test "stamping on one spot stops at the gravel, with paste and room to spare" {
  var slab = Slab()
  for _ in 0..200 { paw_at(100, 50).press(edit slab) }
  expect slab.excess(50 * grid.columns + 96) < -25_000
  expect slab.heights.all(height => 14_000 <= height < highest)
}

test "a rim that has only one wet cell doesn't take all the paste in a spike" {
  var slab = Slab()
  (paw, gap) = (paw_at(100, 50), 52 * grid.columns + 111)
  for cell in paw.nearby_cells() {
    if not paw.covers(cell) and cell != gap { slab.stiffen(cell, fully_set) }
  }

  paw.press(edit slab)
  expect 8000 < slab.excess(gap) <= 9000
}

test "a paw beside a heap that can't rise any higher sinks evenly" {
  var slab = Slab()
  paw = paw_at(100, 50)
  for cell in paw.nearby_cells().filter(near => paw.borders(near) and near / grid.columns < 50) {
    for below in [60, 90] {
      slab.shift(cell + below * grid.columns, cell, 30_000, greatest_pressure)
    }
  }

  paw.press(edit slab)
  (near_toe, far_toe) = (excess_at(slab, 105, 52), excess_at(slab, 105, 47))
  expect near_toe < -3000 and (far_toe - near_toe).abs() <= 1
}
