// The prints that a pigeon leaves if it lands at (100, 90), while a threat stays in one place.
fn prints_left(threat: Vec2) -> List<Foot> {
  var pigeon = Pigeon(vec2(100, 90), vec2(1, 0)), footfalls = List<Foot>()
  while not pigeon.has_left() {
    pigeon.beware(threat)
    pigeon.step(1.0 / 60.0, edit footfalls)
  }

  footfalls
}

test "a pigeon leaves a trail from where it lands, unless it's shooed away" {
  trail = prints_left(vec2(-200, 90))
  expect trail.size > 20 and (trail[0].at - vec2(100, 90)).length() < pace + 3
  expect prints_left(vec2(120, 90)).is_empty()
}
