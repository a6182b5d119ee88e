test "a leaf presses the path once, near where it was aimed, and ends up on the lawn" (seed: u32) {
  var rng = random.new(seed), footfalls = List<Foot>()
  var leaf = Leaf.falling(edit rng, vec2(200, 90))
  for _ in 0..30 * 60 { leaf.step(1.0 / 60.0, edit footfalls) }
  prints = footfalls.filter(foot => grid.cell_under(foot.at) is not none)
  expect prints.size == 1 and (prints[0].at - vec2(200, 90)).length() < 50
  expect leaf.altitude == 0 and leaf.at.y > 188
}

test "a leaf that's brushed off flies away at once" {
  var rng = random.new(1), footfalls = List<Foot>()
  var leaf = Leaf.lying(edit rng, vec2(200, 90))
  leaf.step(0.1, edit footfalls)
  expect leaf.altitude == 0
  leaf.brush_off()
  leaf.step(0.1, edit footfalls)
  expect leaf.altitude > 0
}
