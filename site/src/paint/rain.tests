import ../cement/slab { Height }
import ../sky { Sky, afternoon_ends }

// Whether water shows, at some second of the day, in a hollow that's `depth` millimeters deep.
fn shows_water(depth: F32, second: F32) -> Bool {
  puddled(gray(0.3), depth, vec2(100, 90), Light(Sky.at(second), 0, 1)) != gray(0.3)
}

test "a deep hole is dry before any rain has fallen" { expect not shows_water(40, afternoon_ends) }

test "a puddle of any depth appears during the shower, and stays" (height: Height) {
  depth = F32(max(height, film)) / 1000
  wet = List.filled_by(20, second => shows_water(depth, afternoon_ends + F32(second)))
  expect not wet[0] and wet[15] and wet == wet.sorted()
}
