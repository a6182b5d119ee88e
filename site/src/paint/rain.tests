import ../sky { Sky, afternoon_ends }

// Whether water shows, at some second of the day, in a hollow that's `depth` millimeters deep.
fn shows_water(depth: F32, second: F32) -> Bool {
  puddled(gray(0.3), depth, vec2(100, 90), Light(Sky.at(second), 0, 1)) != gray(0.3)
}

test "a deep hole is dry before any rain has fallen" { expect not shows_water(40, afternoon_ends) }
