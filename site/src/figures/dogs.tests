import ../cement/footprint { Foot }
import ../paint/framing { Framing }
import ../paint/rods as drawing
import ../visitors/street { Street }

// Whether any part of a dog shows in a window of this size.
fn is_in_view(dog: Dog, width: F32, height: F32) -> Bool {
  camera = Framing(width, height).camera
  rods(dog, 0).any(rod => [rod.from, rod.to].any(end => {
    at = drawing.seen(end) - camera.top_left
    0 < at.x < camera.size.x and 0 < at.y < camera.size.y
  }))
}

test "the first dog walks out of a window that's half a screen wide before it vanishes" {
  var dog = copy Street(1).dogs[0], footfalls = List<Foot>()
  expect is_in_view(dog, 960, 1000)
  while not dog.has_left() { dog.step(1.0 / 60.0, edit footfalls) }
  expect not is_in_view(dog, 960, 1000)
}
