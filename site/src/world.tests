import random
import shading { vec2 }
import ./cement/board
import ./cement/samples { stiffen_to }
import ./cement/survey { Survey }
import ./play { flick, hurried_until, stroke, wait }
import ./visitors/dog { Dog }

test "the sunny end sets first, the rest by the shower, and then the puddles are found" {
  set_time_limit(3m)
  var world = World(1)
  wait(edit world, 147s)
  expect 40 < Survey.of(world.slab, world.finish).set < 70
  expect world.puddles is none
  wait(edit world, 51s)
  expect Survey.of(world.slab, world.finish).set == 100
  expect world.puddles is some(puddles) and puddles.count > 3
}

test "calling it a day brings the shower soon, but doesn't shorten it" {
  var world = World(1)
  world.call_it_a_day()
  wait(edit world, 13s)
  expect world.sky().phase == :shower
  wait(edit world, 13s)
  expect world.sky().phase == :shower
  wait(edit world, 3s)
  expect world.sky().phase == :evening
}

test "wild work on a half-set path loses no paste, and moves none that has set" {
  var world = hurried_until(0.68), rng = random.new(each(1, 2, 3))
  before = copy world.slab
  for _ in 0..60 {
    world.take_up(Tool.all[rng.below(Tool.all.size)])
    world.point(vec2(F32(rng.between(-40, 520)), F32(rng.between(-40, 220))), rng.chance(0.7))
    world.step()
  }

  expect world.slab.heights != before.heights and before.stiffness.has(fully_set)
  expect world.slab.heights.sum(height => Int(height)) == 40_000 * 480 * 180
  for cell, stiffness in before.stiffness {
    expect stiffness < fully_set or world.slab.heights[cell] == before.heights[cell]
  }
}

// A world that begins with this slab, once it has stiffened to the same degree all over.
fn world_on(take slab: Slab, stiffness: Int) -> World {
  stiffen_to(edit slab, stiffness)
  World { slab, finish: Finish(), street: Street(1) }
}

// The same, where nobody comes but these dogs.
pub fn quiet_world(
  take slab: Slab,
  stiffness: Int,
  take finish: Finish = Finish(),
  take dogs: List<Dog> = [],
) -> World {
  World { ..world_on(slab, stiffness), finish, street: street.quiet(dogs) }
}

test "the first leaf dents soft paste, but not paste that only the dog is heavy enough for" {
  (stiffness, leaf_dents, dog_dents) =
    each((8000, true, true), (57_000, true, true), (58_000, false, true), (82_000, false, false))
  var world = world_on(Slab(), stiffness)
  wait(edit world, 3s)
  expect (world.slab.excess(44 * grid.columns + 110) < 0) == leaf_dents
  expect world.slab.heights[100 * grid.columns..].any(height => height < 40_000) == dog_dents
}

test "every row slumps once in twelve steps" {
  // Each row has a wall near its shaded end, which no visitor reaches this soon.
  var slab = Slab()
  walls: List<Cell> = List.filled_by(grid.rows, row => row * grid.columns + 478)
  for cell in walls { slab.shift(cell + 1, cell, 2000, greatest_pressure) }
  var world = world_on(slab, 8000)
  for _ in 0..12 { world.step() }
  for cell in walls { expect world.slab.excess(cell) == 1900 }
}

test "every cell stiffens once in thirty-six steps, by as much as its sun or shade allows" {
  var world = world_on(Slab(), 8000)
  for _ in 0..36 { world.step() }
  expect (world.slab.stiffness.min(), world.slab.stiffness.max()) == (8279, 8444)
}

test "the ball is tossed where it's pressed, and not again as the pointer is dragged" {
  var world = world_on(Slab(), 8000)
  world.take_up(:ball)
  world.point(vec2(100, 90), true)
  world.point(vec2(300, 90), true)
  expect world.street.ball?.at == vec2(100, 90)
}

test "a tool brushes a leaf away only while it's pressed" {
  is_pressed = each(false, true)
  var world = world_on(Slab(), 8000)
  wait(edit world, 1s)
  lying = world.street.leaves.find_where(leaf => (leaf.at - vec2(110, 44)).length() < 5)
    else panic("no leaf")
  world.point(vec2(110, 44), is_pressed)
  world.step()
  expect (world.street.leaves[lying].altitude > 0) == is_pressed
}

test "nobody comes in the rain, and the evening's visitors leave no mark" {
  set_time_limit(3m)
  var world = hurried_until(1)
  before = copy world
  wait(edit world, 10s)
  expect world.street.leaves.size == before.street.leaves.size
  wait(edit world, 40s)
  expect world.street.leaves.size > before.street.leaves.size
  expect world.slab.heights == before.slab.heights
  expect world.finish.gravel == before.finish.gravel
    and world.finish.streaks == before.finish.streaks
}

test "a hurried path doesn't set in stripes" {
  world = hurried_until(0.5)
  sunny = List.filled_by(grid.rows, row => world.slab.stiffness[row * grid.columns + 80]).sorted()
  expect sunny[grid.rows - 1] - sunny[0] < 500
}

test "at any hour a hurried path is as stiff as one that was waited for" {
  set_time_limit(3m)
  var hurried = world_on(Slab(), 8000)
  for _ in 0..each(0, 7, 50) { hurried.step() }
  var waited = copy hurried
  hurried.call_it_a_day()
  for _ in 0..40 {
    hurried.step()
    while waited.day < hurried.day - 0.001 { waited.step() }
    expect hurried.slab.stiffness == waited.slab.stiffness
  }
}

test "calling it a day as the rain clears doesn't keep the evening's visitors away" {
  var world = hurried_until(1)
  while world.day < 215.5 { world.step() }
  leaves = world.street.leaves.size
  world.call_it_a_day()
  wait(edit world, 6s)
  expect world.street.leaves.size > leaves
}

test "a dog comes for the ball even in the rain" {
  var world = hurried_until(1)
  wait(edit world, 8s)
  expect world.street.dogs.is_empty() and world.sky().rain == 1
  world.take_up(:ball)
  world.point(vec2(100, 220), true)
  world.step()
  expect world.street.dogs.size == 1
}

test "on the first afternoon the board's end leaves a plain ridge, and not a comb" {
  var world = World(1)
  stroke(edit world, :board, [(-10, 44), (490, 44)])
  stroke(edit world, :board, [(490, 136), (-10, 136)])
  for cell in 0..grid.cell_count { expect not board.has_comb(world.slab, cell) }
  expect world.slab.excess(88 * grid.columns + 400) > 2000
}

test "a slanting flick of the board leaves these heights, to the micrometer" {
  var world = World(1)
  flick(edit world, :board, (380, -20), (470, 200))
  expect List.filled_by(7, step => world.slab.excess((151 + step) * grid.columns + 400))
    == [121, 11_774, 2714, 2627, 2665, 2737, 2734]
}

test "the path cracks as the shower begins, which changes no height and no puddle" {
  var world = hurried_until(0.97), heights = copy world.slab.heights
  while world.sky().phase == :afternoon {
    expect world.cracks.is_empty()
    world.step()
  }

  expect world.cracks == [160, 320]
  expect world.slab.heights == heights and world.puddles == Puddles.on(heights)
}

test "keeping a mark for Undo changes nothing else in the afternoon" {
  var world = World(1)
  for tool in [Tool.stick, :hand, :jointer] {
    stroke(edit world, tool, [(200, 100), (300, 70)])
    var unkept = World { ..world, last_mark: LastMark() }
    wait(edit world, 1s)
    wait(edit unkept, 1s)
    expect world.last_mark.mark is not none
    expect world.slab == unkept.slab and world.finish == unkept.finish
    expect world.street.dogs == unkept.street.dogs and world.worker == unkept.worker
  }
}
