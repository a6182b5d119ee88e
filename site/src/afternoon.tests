// Whole afternoons: one that's played at a pace that a hand can keep, and some that are left alone.
import shading { vec2 }
import ./cement/grid
import ./cement/joints
import ./play { Point, glide, hurried_until, press, stroke, wait, wait_until }
import ./report { Report }
import ./worker { Tool }
import ./world { World }

type Player { world: World, pointer: Point }

// Carries a tool from the end of the last stroke to the start of this one, which takes time too.
fn Player.work(edit self, tool: Tool, points: [Point]) {
  @world.take_up(tool)
  glide(edit @world, @pointer, points[0], false)
  stroke(edit @world, tool, points)
  @pointer = points[points.size - 1]
}

fn Player.trowel(edit self, left: Int, right: Int) {
  for y in [12, 74, 136] {
    @work(:trowel, [(left, y), (right, y), (right, y + 31), (left, y + 31)])
  }
}

// Stiff paste takes several passes.
fn Player.cut_joints(edit self) {
  for x in [160, 320] {
    for pass in 0..6 {
      if joints.joints_in(@world.slab.heights)[x] { break }
      @work(:jointer, if pass % 2 == 0 { [(x, -5), (x, 185)] } else { [(x, 185), (x, -5)] })
    }
  }
}

// Sweeps across the path, wherever that does much more good than harm.
fn Player.sweep(edit self) {
  for x in [44, 122, 200, 280, 358, 436] {
    var gains = 0, tears = 0
    for cell in grid.cells_in_rectangle(vec2(F32(x), 90), vec2(1, 0), vec2(46, 90)) {
      readiness = @world.finish.readiness(@world.slab, cell)
      if readiness == :ready and not @world.finish.has_grip(cell) { gains += 1 }
      if readiness is :too_soft | :too_wet { tears += 1 }
    }

    if gains > 300 and tears < gains / 10 { @work(:broom, [(x, -40), (x, 190)]) }
  }
}

fn Player.tend_until(edit self, second: F32) {
  while @world.time < second {
    @cut_joints()
    @sweep()
    wait_until(edit @world, @world.time + 1)
  }
}

pub fn well_played() -> World {
  var player = Player { world: World(1), pointer: (24, 52) }
  player.work(:board, [(-10, 44), (470, 44), (470, 136), (-10, 136)])
  player.work(:board, [(490, 90), (10, 90)])
  player.work(:board, [(-10, 44), (470, 44)])
  player.work(:board, [(490, 136), (10, 136)])

  // The first bicycle has gone by.
  wait_until(edit player.world, 34)
  player.work(:board, [(-10, 136), (470, 136)])
  player.work(:board, [(490, 50), (10, 50)])
  for _ in 0..2 { player.trowel(0, 480) }
  player.cut_joints()

  // So has the second. The sunny joint is too stiff to cut again, so the trowel keeps clear of it.
  wait_until(edit player.world, 86)
  player.trowel(0, 132)
  player.trowel(190, 480)
  player.tend_until(146)
  player.trowel(350, 480)
  player.tend_until(200)
  wait_until(edit player.world, 220)
  player.world
}

// Level, Smooth and Grip.
fn gauges(report: Report) -> (Int, Int, Int) {
  (report.survey.level, report.survey.smooth, report.survey.grip)
}

test "board, trowel, two joints and the broom make a good path with no crack" {
  set_time_limit(6m)
  world = well_played()
  report = Report.on(world)
  expect report.phase == :evening and report.cracks == "No cracks."
  expect gauges(report) == (84, 82, 95) and report.score.total == 84
  expect report.puddles == "76 puddles, holding 0.3 liters of rain."
}

test "someone who does nothing hears of the bicycle and the rain, and gets cracks and puddles" {
  set_time_limit(3m)
  var world = World(1)
  wait_until(edit world, 30)
  expect Report.on(world).advice == "Ring, ring! Here comes a bicycle."
  wait_until(edit world, 175)
  expect Report.on(world).advice == "Rain is on the way. Last touches!"
  wait_until(edit world, 205)
  expect Report.on(world).advice == "It's set for good. Now to see where the rain stands."
  wait_until(edit world, 220)
  report = Report.on(world)
  expect gauges(report) == (20, 0, 0) and world.cracks == [160, 320]
  expect report.puddles == "312 puddles, holding 4.8 liters of rain."
}

test "calling it a day at once brings the shower in about 11 seconds, and no new visitor" {
  var world = World(1)
  start = world.time
  world.call_it_a_day()
  while world.sky().phase == :afternoon {
    (dogs, leaves) = (world.street.dogs.size, world.street.leaves.size)
    world.step()
    expect world.street.dogs.size <= dogs and world.street.leaves.size == leaves
    expect world.street.bicycles.is_empty() and world.street.pigeons.is_empty()
  }

  expect (world.time - start).round() == 11
  wait(edit world, 20s)
  report = Report.on(world)
  expect report.survey.level == 25 and report.puddles == "94 puddles, holding 1.6 liters of rain."
}

test "the ball brings a dog even in a hurry" {
  var world = hurried_until(0.1)

  // The retriever would fetch the ball itself, so it's given one first.
  press(edit world, :ball, (200, 100))
  while world.street.ball is not none { world.step() }
  expect world.street.dogs.size == 1
  press(edit world, :ball, (400, 220))
  world.step()
  expect world.street.dogs.size == 2 and world.sky().cloud == 0
}
