// Undo, as it's played in a world.
import shading { vec2 }
import ./cement/grid { cell_count, columns }
import ./cement/joints
import ./cement/pour
import ./cement/samples { troweled }
import ./cement/slab { Height, Slab, fully_set, level }
import ./play { flick, press, stroke, wait }
import ./visitors/dog { Dog }
import ./worker { Tool }
import ./world { World, quiet_world }

fn level_world(stiffness: Int = 30_000) -> World { quiet_world(Slab(), stiffness) }

fn is_level(world: World) -> Bool { world.slab.heights.all(height => height == level) }

// Returns whether that changed any height.
fn undo(edit world: World) -> Bool {
  before = copy world.slab.heights
  world.undo()
  world.slab.heights != before
}

test "a handprint or a stroke of the stick goes back to the micrometer" {
  var world = level_world()
  press(edit world, :hand, (240, 90))
  expect undo(edit world) and is_level(world)
  stroke(edit world, :stick, [(100, 90), (140, 90)])
  expect undo(edit world) and is_level(world)
}

test "an undone joint is gone, its crack is back, and the jointer is still in hand" {
  var world = level_world()
  stroke(edit world, :jointer, [(100, -4), (100, 190)])
  expect joints.joints_in(world.slab.heights)[100]
  expect joints.cracks_in(world.slab.heights).size == 1
  expect undo(edit world) and is_level(world)
  expect not joints.joints_in(world.slab.heights).has(true)
  expect joints.cracks_in(world.slab.heights).size == 2 and world.worker.tool == :jointer
}

test "only the last mark goes back, only once, and a press on the lawn isn't one" {
  var world = level_world()
  press(edit world, :hand, (100, 90))
  first = copy world.slab.heights
  press(edit world, :hand, (300, 90))
  press(edit world, :hand, (200, -60))
  expect undo(edit world) and world.slab.heights == first
  expect not undo(edit world)
}

test "a dog's prints stay, beside the mark or on it, and neither the dog nor the clock goes back" {
  (x, is_on_it) = each((F32(400), false), (F32(100), true))
  var world = quiet_world(Slab(), 30_000, dogs: [Dog(:retriever, vec2(x, -40), [vec2(x, 400)])])
  press(edit world, :hand, (100, 90))
  handprint = copy world.slab.heights
  wait(edit world, 3s)
  world.take_up(:broom)
  before = copy world
  expect undo(edit world) and not is_level(world)

  var cells_with_both = 0
  for cell, height in world.slab.heights {
    expect height - level == before.slab.heights[cell] - handprint[cell]
    if height != level and handprint[cell] != level { cells_with_both += 1 }
  }

  expect (cells_with_both > 0) == is_on_it
  expect world.street.dogs == before.street.dogs and world.sky() == before.sky()
}

test "bared gravel and lost grip don't go back, and another sweep gives grip" {
  var world = quiet_world(Slab(), 70_000, finish: troweled())
  palm = 95 * columns + 240
  stroke(edit world, :broom, [(150, 90), (330, 90)])
  expect world.finish.has_grip(palm)
  press(edit world, :hand, (240, 90))
  pressed = copy world.finish
  expect undo(edit world) and is_level(world) and world.finish == pressed
  expect not world.finish.has_grip(palm) and world.finish.gravel[palm] > 0
  stroke(edit world, :broom, [(150, 90), (330, 90)])
  expect world.finish.has_grip(palm)
}

test "there's nothing to undo on a fresh pour" {
  var world = World(1)
  expect not undo(edit world)
}

test "pressing the board or the trowel ends the chance, even on the lawn, and nothing else does" {
  (tool, y) = each(
    (Tool.board, 90),
    (Tool.board, -90),
    (Tool.trowel, 90),
    (Tool.trowel, -90),
    (Tool.broom, 90),
    (Tool.ball, 90),
    (Tool.stick, -90),
    (Tool.jointer, -90),
  )
  var world = level_world()
  press(edit world, :hand, (100, 90))
  world.take_up(:trowel)
  world.point(vec2(120, 90), false)
  press(edit world, tool, (400, y))
  wait(edit world, 1s)
  expect undo(edit world) == (tool is not :board | :trowel)
}

test "the ball's dent stays" {
  var world = level_world()
  press(edit world, :hand, (100, 90))
  press(edit world, :ball, (400, 90))
  wait(edit world, 1s)
  expect undo(edit world) and not is_level(world)
  for cell, height in world.slab.heights { expect height == level or cell % columns > 350 }
}

test "Undo is ignored halfway through a stroke, and takes back all of it after the lift" {
  var world = level_world()
  world.take_up(:stick)
  for x in [F32(100), 150] { world.point(vec2(x, 90), true) }
  expect not undo(edit world)
  world.point(vec2(200, 90), false)
  expect world.slab.excess(90 * columns + 180) < -3000
  expect undo(edit world) and is_level(world)
}

test "a press is one mark even if the tool changes, unless it changes to the trowel" {
  tool = each(Tool.jointer, Tool.broom, Tool.trowel)
  var world = level_world()
  world.take_up(:stick)
  for x in [F32(100), 150] { world.point(vec2(x, 90), true) }
  world.take_up(tool)
  world.point(vec2(150, 170), false)
  expect undo(edit world) == (tool != :trowel) and is_level(world) == (tool != :trowel)
}

test "a stick that's changed for the ball before it lifts tosses none, and its mark goes back" {
  var world = World(1)
  before = copy world.slab.heights
  world.take_up(:stick)
  for x in [F32(300), 340] { world.point(vec2(x, 150), true) }
  grooved = copy world.slab.heights
  world.take_up(:ball)
  for is_pressed in [true, false] { world.point(vec2(400, 150), is_pressed) }
  expect world.street.ball is none and world.slab.heights == grooved
  expect undo(edit world) and world.slab.heights == before
}

test "a mark that has slumped within its own edges leaves no ghost" {
  (tool, top, bottom) = each((Tool.stick, 60, 120), (Tool.hand, 60, 120), (Tool.jointer, -4, 190))
  var world = level_world(8000)
  stroke(edit world, tool, [(100, top), (140, bottom)])
  made = copy world.slab.heights
  wait(edit world, 5s)
  slumps = List.filled_by(cell_count, cell => world.slab.heights[cell] - made[cell])
  expect slumps.any(slump => slump > 1000)
  expect undo(edit world) and is_level(world)
}

test "cells that have slumped into a groove's ends aren't the mark's, so Undo leaves them alone" {
  var world = level_world(8000)
  flick(edit world, :jointer, (100, 60), (100, 120))
  made = copy world.slab.heights
  wait(edit world, 5s)
  slumped = copy world.slab.heights
  expect undo(edit world) and world.slab.excess(59 * columns + 100) < -1000
  for cell, height in world.slab.heights {
    expect if made[cell] == level { height == slumped[cell] } else { (height - level).abs() <= 100 }
  }
}

test "a mark goes back after it's too stiff for its tool, but not once any of it has set" {
  set_time_limit(3m)
  var world = level_world(80_000)
  stroke(edit world, :stick, [(100, 90), (400, 90)])
  (sunny, shaded) = (90 * columns + 110, 90 * columns + 390)
  while world.slab.stiffness[sunny] < 99_000 { world.step() }
  var sooner = copy world
  expect undo(edit sooner) and is_level(sooner)
  while world.slab.stiffness[sunny] < fully_set { world.step() }
  expect world.slab.yields(shaded, Tool.trowel.pressure) and not undo(edit world)
}

type Action = take_up(Tool) | point(x: u8, y: u8, is_pressed: Bool) | undo
type Actions = List<Action> where it.size <= 24

// With no time passing, Undo is just a return to a copy of the heights.
test "Undo agrees with a plain model, whatever the player does" (start: Tool, actions: Actions) {
  set_time_limit(3m)
  var world = quiet_world(pour.pour(1), 30_000)
  var saved: List<Height>? = none, at_press = List<Height>()
  world.take_up(start)
  for action in actions + [Action.point(90, 90, false), Action.undo, Action.undo] {
    (before, was_pressing) = (copy world.slab.heights, world.worker.is_pressing)
    match action {
      :take_up(tool) => world.take_up(tool)
      :point(x, y, is_pressed) => {
        if not was_pressing { at_press = before }
        world.point(vec2(F32(x) - 20, F32(y) - 20), is_pressed)
        if (is_pressed or was_pressing) and world.worker.tool is :board | :trowel {
          (saved, at_press) = (none, world.slab.heights)
        } else if world.slab.heights != before {
          saved = at_press
        }
      }
      :undo => {
        world.undo()
        expect world.slab.heights == if was_pressing { before } else { saved.take() else before }
      }
    }
  }
}

test "a mark that covers the whole path goes back too" {
  set_time_limit(3m)
  var world = quiet_world(pour.pour(1), 30_000)
  world.take_up(:stick)
  for y in 0..=45 {
    for x in [F32(-10), 490] { world.point(vec2(x, F32(y * 4)), true) }
  }

  world.point(vec2(490, 180), false)
  expect world.last_mark.mark?.cells.count(is_marked => is_marked) == cell_count
  expect undo(edit world) and world.slab.heights == pour.pour(1).heights
}
