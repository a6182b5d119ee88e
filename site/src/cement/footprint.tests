import ./slab { freshly_poured, fully_set }

fn paw_at(x: F32, y: F32) -> Foot {
  Foot { outline: :paw, at: vec2(x, y), depth: 8000, pressure: 70_000 }
}

fn excess_at(slab: Slab, column: Int, row: Int) -> i32 { slab.excess(row * grid.columns + column) }

test "a paw leaves a heel, toes and a rim, and nothing farther off" {
  var slab = Slab()
  paw_at(100, 50).press(edit slab)
  expect excess_at(slab, 96, 50) == -8000
  expect excess_at(slab, 105, 52) < -7000
  expect excess_at(slab, 110, 52) > 2000
  expect excess_at(slab, 116, 50) == 0
}

test "every shape makes a dent, even when it's half off the path" {
  var slab = Slab()
  Foot { ..paw_at(100, each(0, 90)), outline: each(Outline.all) }.press(edit slab)
  expect slab.heights.any(height => height < 38_000)
  expect slab.heights.sum(height => Int(height)) == 40_000 * 480 * 180
}

test "a paw sinks less as the paste stiffens, and not at all once it matches the pressure" {
  (stiffness, expected) = each((35_000, -8000), (52_500, -4000), (70_000, 0))
  var slab = Slab()
  for cell in 0..cell_count { slab.stiffen(cell, i32(stiffness - freshly_poured)) }
  paw_at(100, 50).press(edit slab)
  expect excess_at(slab, 96, 50) == expected
}

test "wet paste that's walled in by set paste has nowhere to go" {
  var slab = Slab()
  paw = paw_at(100, 50)
  for cell in paw.nearby_cells() {
    if not paw.covers(cell) { slab.stiffen(cell, fully_set) }
  }

  paw.press(edit slab)
  expect slab.heights == Slab().heights
}
