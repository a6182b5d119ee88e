import ../cement/footprint { Foot }
import ../paint/framing { Framing }
import ../paint/rods as drawing
import ../visitors/street { Street }
import ../worker { Worker }

// Whether any part of a dog shows in a window of this size.
fn is_in_view(dog: Dog, width: F32, height: F32) -> Bool {
  camera = Framing(width, height).camera
  rods(dog, 0).any(rod => [rod.from, rod.to].any(end => {
    at = drawing.seen(end) - camera.top_left
    0 < at.x < camera.size.x and 0 < at.y < camera.size.y
  }))
}

test "the first dog walks out of a window that's half a screen wide before it vanishes" {
  var dog = copy Street(1).dogs[0], footfalls = List<Foot>()
  expect is_in_view(dog, 960, 1000)
  while not dog.has_left() { dog.step(1.0 / 60.0, edit footfalls) }
  expect not is_in_view(dog, 960, 1000)
}

test "every dog comes and goes out of sight, in a window of any usual shape" {
  (width, height): (F32, F32) = each((999, 1000), (1000, 1000), (1920, 950), (390, 844))
  var street = Street(each(1, 2)), footfalls = List<Foot>()
  for step in 1..10 * 60 * 60 {
    count = street.dogs.size
    if step % 2000 == 0 { street.toss_ball(vec2(240, F32(step % 180)), vec2(1, 0)) }
    street.admit_visitors(1.0 / 60.0, Worker())
    _ = street.step(1.0 / 60.0)
    for index, dog in street.dogs {
      var next = copy dog
      next.step(1.0 / 60.0, edit footfalls)
      if index >= count or next.has_left() { expect not is_in_view(dog, width, height) }
    }
  }
}
