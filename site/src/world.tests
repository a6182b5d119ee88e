import ./cement/survey { Survey }

fn World.wait(edit self, seconds: Int) {
  for _ in 0..seconds * 60 { @step() }
}

test "the sunny end sets first, the rest by the shower, and then the puddles are found" {
  set_time_limit(3m)
  var world = World(1)
  world.wait(147)
  expect 40 < Survey.of(world.slab, world.finish).set < 70
  expect world.puddles is none
  world.wait(51)
  expect Survey.of(world.slab, world.finish).set == 100
  expect world.puddles is some(puddles) and puddles.count > 3
}

test "calling it a day brings the shower soon, but doesn't shorten it" {
  var world = World(1)
  world.call_it_a_day()
  world.wait(13)
  expect world.sky().phase == :shower
  world.wait(13)
  expect world.sky().phase == :shower
  world.wait(3)
  expect world.sky().phase == :evening
}
