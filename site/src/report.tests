import shading { vec2 }
import ./play { flick, hurried_until, press, wait, waited_until }

expect describe_puddles(0, 0.01) == "Not a single puddle."
expect describe_puddles(1, 2.34) == "1 puddle, holding 2.3 liters of rain."
expect describe_puddles(3, 0.04) == "3 puddles, holding less than 0.1 liters of rain."
expect [0, 1, 2].map(describe_cracks) == ["No cracks.", "1 crack.", "2 cracks."]

fn judged(level: Int, smooth: Int, grip: Int, cracks: Size, liters: F64) -> Text {
  total = Score.of(Survey { level, smooth, grip }, cracks, tenths_shown(3, liters)).total
  "{total}: {score.remark(total)}"
}

test judged {
  84, 90, 88, 0, 0.099 => "87: Built to last"
  86, 98, 0, 2, 0.06   => "41: Mind your step"
  81, 60, 70, 1, 1.66  => "43: Mind your step"
  20, 0, 0, 2, 4.8     => "0: The dogs have won"
}

test "the puddles cost a point for each tenth of a liter that's shown" (count: u8, drops: u16) {
  liters = F64(drops) / 1000.0
  words = describe_puddles(count, liters)
  shown = words.cut_text("holding ").1?.cut(' ').0.to_float() else 0.0
  expect F64(tenths_shown(count, liters)) == (shown * 10.0).round()
}

test "the player is warned that the sunny end is setting, and told where the board won't work" {
  var world = hurried_until(0.5)
  world.point(vec2(430, 90), true)
  expect Report.on(world).advice == "The sunny end is setting. Finish that first."
  world.point(vec2(80, 90), true)
  expect Report.on(world).advice == "It's too stiff here for the board. Try the trowel."
}

test "the trowel isn't suggested for paste that has set" {
  var world = hurried_until(0.75)
  world.point(vec2(80, 90), true)
  expect Report.on(world).advice == "It's too hard here to move."
}

test "puddles are said to hold some water, and about as much as they do" (drops: u16) {
  liters = F64(drops) / 10_000.0
  figures = describe_puddles(2, liters).split(' ').list().filter_map(word => word.to_float())
  expect figures is [_, said] and said > 0 and (said - liters).abs() <= 0.1
}

test "the advice says why the broom tore the paste, for long enough to be read" {
  set_time_limit(3m)
  var world = waited_until(0.4)
  flick(edit world, :broom, (430, 90), (450, 90))
  wait(edit world, 2s)
  expect Report.on(world).advice == "The broom tore paste that's too soft. Let it stiffen."

  // Only a small patch is wet, and the broom has left it behind by the end of its stroke.
  world.take_up(:trowel)
  for turn in 0..20 { world.point(vec2(60, 90), turn % 2 == 0) }
  flick(edit world, :broom, (40, 90), (120, 90))
  expect Report.on(world).advice == "The broom tore paste that's too wet. Let it dry."
  var later = copy world
  wait(edit later, 3.34s)
  expect not Report.on(later).advice.contains("tore")
  flick(edit world, :broom, (120, 90), (125, 90))
  expect not Report.on(world).advice.contains("tore")
}

test "a tear is told for three seconds, whenever the broom is in hand, unless Undo is refused" {
  var world = World(1)
  tear = "The broom tore paste that's too soft. Let it stiffen."
  flick(edit world, :broom, (60, 40), (100, 40))
  expect Report.on(world).advice == tear
  var undone = copy world
  undone.undo()
  expect Report.on(undone).advice == "There's nothing to undo."

  wait(edit world, 1s)
  world.take_up(:hand)
  expect Report.on(world).advice == "Press to leave a handprint. Everybody does."
  world.take_up(:broom)
  expect Report.on(world).advice == tear
  wait(edit world, 2s)
  expect Report.on(world).advice == tear
  world.step()
  expect Report.on(world).advice == purpose(:broom)
}

test "the player is told where it's too late for the broom" {
  var world = hurried_until(0.75)
  world.take_up(:broom)
  world.point(vec2(60, 90), true)
  expect Report.on(world).advice == "It's too hard here for the broom."
}

test "a newcomer is led to the jointer and then to the broom, in time to use each" {
  set_time_limit(3m)
  var world = World(1)
  while Report.on(world).advice != try_the_jointer and world.puddles is none {
    wait(edit world, 1s)
  }

  expect world.slab.stiffness.all(stiffness => 20_000 <= stiffness <= 45_000)
  world.take_up(:jointer)
  expect Report.on(world).advice == purpose(:jointer)
  while Report.on(world).advice != try_the_broom and world.puddles is none { wait(edit world, 1s) }
  expect world.slab.stiffness.max() is some(stiffest) and 60_000 <= stiffest <= 65_000
  world.take_up(:broom)
  expect Report.on(world).advice == purpose(:broom)
}

test "the jointer is no longer suggested once the joints are cut" {
  set_time_limit(3m)
  var world = waited_until(0.2)
  for x in [160, 320] {
    world.take_up(:trowel)
    expect Report.on(world).advice == try_the_jointer
    for _ in 0..3 { flick(edit world, :jointer, (x, -5), (x, 185)) }
  }

  world.take_up(:trowel)
  expect Report.on(world).advice == purpose(:trowel)
}

test "someone who keeps the paste wet hears of the broom too" {
  set_time_limit(3m)
  var world = waited_until(0.37)
  world.take_up(:trowel)
  for y in [F32(0), 25, 50, 75, 100, 125, 150, 180] {
    for x in [F32(-30), 400, -30, 400, -30] { world.point(vec2(x, y), true) }
  }

  expect Report.on(world).advice == dry_for_the_broom
}

test "the advice says for three seconds that there's nothing to undo" {
  var world = World(1)
  press(edit world, :hand, (60, 40))
  world.undo()
  expect Report.on(world).advice == purpose(:hand)
  world.undo()
  wait(edit world, 3s)
  expect Report.on(world).advice == "There's nothing to undo."
  world.step()
  expect Report.on(world).advice == purpose(:hand)
}

test "a new press ends that advice, and an Undo that's ignored doesn't bring it" {
  var world = World(1)
  world.undo()
  expect Report.on(world).advice == "There's nothing to undo."
  world.point(vec2(60, 40), true)
  world.undo()
  expect Report.on(world).advice == purpose(:board)
}

test "the advice says when a mark has set, even in the rain" {
  var world = World(1)
  press(edit world, :hand, (60, 40))
  world.call_it_a_day()
  while world.puddles is none { world.step() }
  before = copy world
  world.undo()
  expect Report.on(world).advice == "That mark has set, so there's nothing to undo."
  expect world.slab == before.slab and world.puddles == before.puddles
}

test "the gauges follow an Undo, which costs no points" {
  var world = World(1)
  world.take_up(:stick)
  before = Report.on(world)
  for y in 0..9 {
    for x in [F32(0), 480] { world.point(vec2(x, F32(y * 20)), true) }
  }

  world.point(vec2(480, 180), false)
  expect Report.on(world).survey.level < before.survey.level
  world.undo()
  expect Report.on(world) == before
}
