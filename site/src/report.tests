import shading { vec2 }

expect describe_puddles(0, 0.01) == "Not a single puddle."
expect describe_puddles(1, 2.34) == "1 puddle, holding 2.3 liters of rain."
expect describe_puddles(3, 0.04) == "3 puddles, holding less than 0.1 liters of rain."

test "the player is warned that the sunny end is setting, and told where the board won't work" {
  var world = World(1)
  world.call_it_a_day()
  while world.sky().lateness < 0.5 { world.step() }
  world.point(vec2(430, 90), true)
  expect Report.on(world).advice == "The sunny end is setting. Finish that first."
  world.point(vec2(80, 90), true)
  expect Report.on(world).advice == "It's too stiff here for the board. Try the trowel."
}

test "the trowel isn't suggested for paste that has set" {
  var world = World(1)
  world.call_it_a_day()
  while world.sky().lateness < 0.75 { world.step() }
  world.point(vec2(80, 90), true)
  expect Report.on(world).advice == "It's too hard here to move."
}

test "puddles are said to hold some water, and about as much as they do" (drops: u16) {
  liters = F64(drops) / 10_000.0
  figures = describe_puddles(2, liters).split(' ').list().filter_map(word => word.to_float())
  expect figures is [_, said] and said > 0 and (said - liters).abs() <= 0.1
}
