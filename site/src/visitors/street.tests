import ../cement/slab { Slab }

// Returns the feet that came down in that time.
fn Street.wait(edit self, time: Duration) -> List<Foot> {
  var footfalls = List<Foot>()
  for _ in 0..time.ms() * 60 / 1000 { footfalls += @step(1.0 / 60.0) }
  footfalls
}

// A street where nobody comes all afternoon but these dogs.
pub fn quiet(take dogs: List<Dog>) -> Street {
  Street {
    dogs,
    leaves: [],
    rng: random.new(1),
    until_dog: 999,
    until_bicycle: 999,
    until_pigeon: 999,
    until_leaf: 999,
  }
}

fn paws_on_path(footfalls: [Foot]) -> Int {
  footfalls.count(foot => foot.outline == :paw and grid.cell_under(foot.at) is not none)
}

test "a ball on the lawn lures a dog away from the path" {
  var lured = Street(1), left_alone = Street(1)
  lured.toss_ball(vec2(20, 260), vec2(0, 1))
  expect paws_on_path(left_alone.wait(25s)) > 20
  expect paws_on_path(lured.wait(25s)) < 3
  expect lured.ball is none and lured.dogs.is_empty()
}

test "some dog fetches a ball, wherever it's tossed" (x: u8, y: u8, seconds: u8) {
  var street = Street(1)
  street.dogs_so_far = Int(x)
  _ = street.wait(1s * (Int(seconds) % 20))
  street.toss_ball(vec2(F32(x) * 2, F32(y) - 40), vec2(1, 0))
  _ = street.wait(40s)
  expect street.ball is none and street.dogs.is_empty()
}

test "a ball that no dog is near enough to catch dents the path at each bounce" {
  var street = Street(1)
  street.toss_ball(vec2(400, 90), vec2(1, 0))
  dents = street.wait(3s).filter(foot => foot.outline == :dot)
  expect dents.size >= 3 and dents[0].depth > dents[1].depth > dents[2].depth
}

test "every kind of visitor keeps coming, and they don't pile up in half an hour" {
  var street = Street(each(1, 2)), outlines = Set<Text>()
  for step in 0..30 * 60 * 60 {
    street.admit_visitors(1.0 / 60.0, Worker())
    for foot in street.step(1.0 / 60.0) {
      if step > 60 * 60 and grid.cell_under(foot.at) is not none { outlines.add(foot.outline.name) }
    }

    expect street.dogs.size <= 5 and street.pigeons.size <= 2 and street.bicycles.size <= 1
  }

  expect ["paw", "tire", "bird_foot", "maple_leaf", "beech_leaf"].all(name => outlines.has(name))
  expect street.leaves.size == 120
}

test "a leaf presses most lightly, and a bicycle hardest" {
  var street = Street(1), seen = Set<Text>()
  street.toss_ball(vec2(400, 90), vec2(1, 0))
  for _ in 0..200 * 60 {
    street.admit_visitors(1.0 / 60.0, Worker())
    for foot in street.step(1.0 / 60.0) { seen.add("{foot.pressure} {foot.outline.name}") }
  }

  expected: List<Text> = [
    "58000 beech_leaf", "58000 maple_leaf", "66000 paw", "68000 bird_foot", "70000 dot",
    "76000 paw", "80000 paw", "82000 paw", "88000 paw", "90000 tire",
  ]
  expect seen == Set.of(expected)
}

test "every foot that comes down on the path dents fresh paste" {
  var street = Street(each(1, 2)), dents = 0
  street.toss_ball(vec2(400, 90), vec2(1, 0))
  for _ in 0..120 * 60 {
    street.admit_visitors(1.0 / 60.0, Worker())
    for foot in street.step(1.0 / 60.0) {
      if grid.cell_under(foot.at) is none { continue }
      var slab = Slab()
      foot.press(edit slab)
      expect grid.cells_near(foot.at, 10).any(cell => slab.excess(cell) < -1000)
      dents += 1
    }
  }

  expect dents > 400
}
