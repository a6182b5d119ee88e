import ./footprint { Foot }
import ./grid { Cell, cell_count, columns }
import ./samples { level_paste, stiffen_to, troweled }
import ./trowel

const spot = vec2(100, 50)
const heel = 50 * columns + 96

fn sweep_past_spot(slab: Slab, edit finish: Finish) {
  for x in 60..=140 by 2 { _ = sweep(slab, edit finish, vec2(F32(x), 50), vec2(1, 0)) }
}

// A path that was swept around the spot while it was ready, and has since become this stiff.
fn swept(stiffness: Int) -> (Slab, Finish) {
  var slab = level_paste(60_000), finish = troweled()
  sweep_past_spot(slab, edit finish)
  stiffen_to(edit slab, stiffness)
  (slab, finish)
}

test "the broom gives grip to ready paste, tears soft or wet paste, and leaves hard paste alone" {
  (stiffness, water, has_grip, tear) = each<(Int, Int, Bool, Readiness?)>(
    (59_000, 0, false, some(Readiness.too_soft)),
    (59_999, 3000, false, some(Readiness.too_soft)),
    (60_000, 0, true, none),
    (94_000, 0, true, none),
    (94_999, 0, true, none),
    (95_000, 0, false, none),
    (95_000, 3000, false, none),
    (70_000, 1000, true, none),
    (70_000, 1001, false, some(Readiness.too_wet)),
  )
  var slab = level_paste(stiffness), finish = troweled(water: water)
  before = copy finish
  expect sweep(slab, edit finish, grid.center(heel), vec2(1, 0)) == tear
  expect finish.has_grip(heel) == has_grip and finish.water == before.water
  expect (finish.gravel[heel] > 3000) == (tear is not none)
  expect stiffness < 95_000 or finish == before
}

test "the broom is as wide as the board" {
  var slab = level_paste(70_000), finish = troweled()
  _ = sweep(slab, edit finish, vec2(200, 90), vec2(1, 0))
  for cell in 0..cell_count {
    expect finish.has_grip(cell) == (198 <= cell % columns < 202 and 44 <= cell / columns < 136)
  }
}

test "a broom that's over both soft and wet paste gives the commoner reason" {
  (soft_rows, tear) = each((80, Readiness.too_wet), (100, Readiness.too_soft))
  var slab = level_paste(50_000), finish = troweled(water: 2000)
  for cell in soft_rows * columns..cell_count { slab.stiffen(cell, 20_000) }
  expect sweep(slab, edit finish, vec2(200, 90), vec2(1, 0)) == tear
}

test "a paw takes the grip from under it and not from its rim, and a sweep gives it back" {
  var (slab, finish) = swept(70_000)
  before = copy finish.grip
  paw = Foot { outline: :paw, at: spot, depth: each(F32(6000), 4800), pressure: 82_000 }
  paw.tread(edit slab, edit finish)
  expect not finish.has_grip(heel) and slab.heights.any(height => height > 40_000)
  for cell in 0..cell_count {
    if slab.excess(cell) < 0 { expect before[cell] == 1 and not finish.has_grip(cell) }
    if slab.excess(cell) > 0 { expect finish.has_grip(cell) }
  }

  sweep_past_spot(slab, edit finish)
  expect finish.grip == before
}

test "paste that bears a paw keeps its grip" {
  var (slab, finish) = swept(82_000)
  before = copy finish.grip
  Foot { outline: :paw, at: spot, depth: 6000, pressure: 82_000 }.tread(edit slab, edit finish)
  expect finish.grip == before and finish.has_grip(heel)
}

test "the trowel takes the grip from paste that's too hard to be swept again" {
  (stiffness, keeps_grip) = each((96_000, false), (97_000, true))
  var (slab, finish) = swept(stiffness)
  trowel.rub(edit slab, edit finish, spot, vec2(1, 0))
  expect finish.has_grip(heel) == keeps_grip and finish.has_grip(heel + 30)
  sweep_past_spot(slab, edit finish)
  expect finish.has_grip(heel) == keeps_grip
}

test "the board takes the grip from paste that yields to it" {
  (stiffness, keeps_grip) = each((71_000, false), (72_000, true))
  var (slab, finish) = swept(stiffness)
  board.drag(edit slab, edit finish, grid.center(heel), vec2(1, 0))
  expect finish.has_grip(heel) == keeps_grip and finish.has_grip(heel + 8)
}
