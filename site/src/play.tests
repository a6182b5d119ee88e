// How tests play in a world, with no page. A point is a column and a row.
import shading { Vec2, vec2 }
import ./worker { Tool }
import ./world { World }

// A hand can keep this pace, which is 198 cells a second.
const cells_a_step: F32 = 3.3

pub type Point = (Int, Int)

pub fn position_of(point: Point) -> Vec2 { vec2(F32(point.0), F32(point.1)) }

pub fn wait(edit world: World, time: Duration) {
  for _ in 0..time.ms() * 60 / 1000 { world.step() }
}

// A new world is already 3 seconds into its day.
pub fn wait_until(edit world: World, second: F32) {
  while world.time < second { world.step() }
}

// The first afternoon, left alone until this share of it has passed.
pub fn waited_until(lateness: F32) -> World {
  var world = World(1)
  while world.sky().lateness < lateness { world.step() }
  world
}

// The same, where the player has called it a day at once.
pub fn hurried_until(lateness: F32) -> World {
  var world = World(1)
  world.call_it_a_day()
  while world.sky().lateness < lateness { world.step() }
  world
}

// Moves the pointer along a line at a hand's pace, while the afternoon goes on.
pub fn glide(edit world: World, from: Point, to: Point, is_pressed: Bool) {
  var pointer = position_of(from)
  target = position_of(to)
  world.point(pointer, is_pressed)
  while pointer != target {
    way = target - pointer
    is_near = way.length() <= cells_a_step
    pointer = if is_near { target } else { pointer + way.normalize_or_zero() * cells_a_step }
    world.point(pointer, is_pressed)
    world.step()
  }
}

// Presses a tool at the first of some points, glides it through the others, and lifts it.
pub fn stroke(edit world: World, tool: Tool, points: [Point]) {
  require points.size >= 2

  world.take_up(tool)
  for index in 1..points.size { glide(edit world, points[index - 1], points[index], true) }
  world.point(position_of(points[points.size - 1]), false)
}

// Presses a tool at one point and lifts it at another, with no move or time in between.
pub fn flick(edit world: World, tool: Tool, from: Point, to: Point) {
  world.take_up(tool)
  world.point(position_of(from), true)
  world.point(position_of(to), false)
}

pub fn press(edit world: World, tool: Tool, at: Point) { flick(edit world, tool, at, at) }
