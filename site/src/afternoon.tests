// A whole afternoon, played at a pace that a hand can keep.
import shading { vec2 }
import ./cement/grid
import ./cement/joints
import ./play { Point, glide, stroke }
import ./report { Report }
import ./worker { Tool }
import ./world { World }

type Player { world: World, pointer: Point }

fn Player.wait_until(edit self, second: F32) {
  while @world.time < second { @world.step() }
}

// Carries a tool from the end of the last stroke to the start of this one, which takes time too.
fn Player.work(edit self, tool: Tool, points: [Point]) {
  @world.take_up(tool)
  glide(edit @world, @pointer, points[0], false)
  stroke(edit @world, tool, points)
  @pointer = points[points.size - 1]
}

fn Player.trowel(edit self, left: Int, right: Int) {
  for y in [12, 74, 136] {
    @work(:trowel, [(left, y), (right, y), (right, y + 31), (left, y + 31)])
  }
}

// Stiff paste takes several passes.
fn Player.cut_joints(edit self) {
  for x in [160, 320] {
    for pass in 0..6 {
      if joints.joints_in(@world.slab.heights)[x] { break }
      @work(:jointer, if pass % 2 == 0 { [(x, -5), (x, 185)] } else { [(x, 185), (x, -5)] })
    }
  }
}

// Sweeps across the path, wherever that does much more good than harm.
fn Player.sweep(edit self) {
  for x in [44, 122, 200, 280, 358, 436] {
    var gains = 0, tears = 0
    for cell in grid.cells_in_rectangle(vec2(F32(x), 90), vec2(1, 0), vec2(46, 90)) {
      readiness = @world.finish.readiness(@world.slab, cell)
      if readiness == :ready and not @world.finish.has_grip(cell) { gains += 1 }
      if readiness is :too_soft | :too_wet { tears += 1 }
    }

    if gains > 300 and tears < gains / 10 { @work(:broom, [(x, -40), (x, 190)]) }
  }
}

fn Player.tend_until(edit self, second: F32) {
  while @world.time < second {
    @cut_joints()
    @sweep()
    @wait_until(@world.time + 1)
  }
}

pub fn well_played() -> World {
  var player = Player { world: World(1), pointer: (24, 52) }
  player.work(:board, [(-10, 44), (470, 44), (470, 136), (-10, 136)])
  player.work(:board, [(490, 90), (10, 90)])
  player.work(:board, [(-10, 44), (470, 44)])
  player.work(:board, [(490, 136), (10, 136)])

  // The first bicycle has gone by.
  player.wait_until(34)
  player.work(:board, [(-10, 136), (470, 136)])
  player.work(:board, [(490, 50), (10, 50)])
  for _ in 0..2 { player.trowel(0, 480) }
  player.cut_joints()

  // So has the second. The sunny joint is too stiff to cut again, so the trowel keeps clear of it.
  player.wait_until(86)
  player.trowel(0, 132)
  player.trowel(190, 480)
  player.tend_until(146)
  player.trowel(350, 480)
  player.tend_until(200)
  player.wait_until(220)
  player.world
}

test "board, trowel, two joints and the broom make a good path with no crack" {
  set_time_limit(6m)
  world = well_played()
  report = Report.on(world)
  expect report.phase == :evening and report.cracks == "No cracks."
  expect report.score.total >= 65
}
