import ./slab { freshly_poured, fully_set }

fn paw_at(x: F32, y: F32) -> Foot {
  Foot { outline: :paw, at: vec2(x, y), depth: 8000, pressure: 70_000 }
}

fn excess_at(slab: Slab, column: Int, row: Int) -> i32 { slab.excess(row * grid.columns + column) }

test "a paw leaves a heel, toes and a rim, and nothing farther off" {
  var slab = Slab()
  paw_at(100, 50).press(edit slab)
  expect excess_at(slab, 96, 50) == -8000
  expect excess_at(slab, 105, 52) < -7000
  expect excess_at(slab, 110, 52) > 2000
  expect excess_at(slab, 116, 50) == 0
}

test "every shape makes a dent, even when it's half off the path" {
  var slab = Slab()
  Foot { ..paw_at(100, each(0, 90)), outline: each(Outline.all) }.press(edit slab)
  expect slab.heights.any(height => height < 38_000)
  expect slab.heights.sum(height => Int(height)) == 40_000 * 480 * 180
}

test "a paw sinks less as the paste stiffens, and not at all once it matches the pressure" {
  (stiffness, expected) = each((35_000, -8000), (52_500, -4000), (70_000, 0))
  var slab = Slab()
  for cell in 0..cell_count { slab.stiffen(cell, i32(stiffness - freshly_poured)) }
  paw_at(100, 50).press(edit slab)
  expect excess_at(slab, 96, 50) == expected
}

test "wet paste that's walled in by set paste has nowhere to go" {
  var slab = Slab()
  paw = paw_at(100, 50)
  for cell in paw.nearby_cells() {
    if not paw.covers(cell) { slab.stiffen(cell, fully_set) }
  }

  paw.press(edit slab)
  expect slab.heights == Slab().heights
}

test "treading leaves the same print as pressing, however stiff the paste is" {
  stiffness = each(8000, 60_000, 70_000, 99_999)
  var pressed = Slab(), finish = Finish()
  for cell in 0..cell_count { pressed.stiffen(cell, i32(stiffness - freshly_poured)) }
  var trodden = copy pressed
  paw_at(100, 50).press(edit pressed)
  paw_at(100, 50).tread(edit trodden, edit finish)
  expect trodden.heights == pressed.heights
}

test "a deep tread bares the gravel under it, and a shallow one doesn't" {
  (depth, expected) = each((5000, 6000), (4999, 0))
  var slab = Slab(), finish = Finish()
  for cell in 0..cell_count { finish.work(slab, cell, 10_000, fully_set) }
  Foot { ..paw_at(100, 50), depth: F32(depth) }.tread(edit slab, edit finish)
  expect finish.gravel[50 * grid.columns + 96] == expected
}

test "no part of any shape is out of its reach" {
  foot = Foot {
    ..paw_at(100.3, 50.6),
    outline: each(Outline.all),
    scale: each(0.66, 1.3, 5),
    facing: vec2(0.6, 0.8),
  }

  nearby = Set.of(foot.nearby_cells())
  for cell in 0..cell_count { expect nearby.has(cell) or not foot.covers(cell) }
}
