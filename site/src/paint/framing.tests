test "the whole path shows in any window, and isn't stretched" (width: u16, height: u16) {
  (wide, high) = (F32(width) + 1, F32(height) + 1)
  framing = Framing(wide, high)
  (first, last) = (framing.point_at(vec2(0, 0)), framing.point_at(vec2(1, 1)))
  (least, most) = (first.min(last), first.max(last))
  expect least.x < 0 and least.y < 0 and most.x > 480 and most.y > 180

  across = (framing.point_at(vec2(1, 0)) - first).length() / wide
  down = (framing.point_at(vec2(0, 1)) - first).length() / high
  expect (across / down).is_near(1, 0.001)
}

// test/bars.js keeps the bars clear of a path of this size, in the middle of the window.
test "the path is as large as its margins allow, and in the middle" (width: u16, height: u16) {
  window = vec2(F32(width) + 1, F32(height) + 1)
  framing = Framing(window.x, window.y)
  pixels_a_cell = if height > width {
    min(window.x / 280, window.y / 670)
  } else {
    min(window.x / 536, window.y / 310)
  }

  expect (framing.camera.size.x * pixels_a_cell / max(window.x, window.y)).is_near(1, 1e-6)
  expect (framing.camera.size.y * pixels_a_cell / min(window.x, window.y)).is_near(1, 1e-6)
  off_middle = framing.point_at(vec2(0.5, 0.5)) - vec2(240, 90)
  expect off_middle.length() < framing.camera.size.x * 1e-6
}

test "no window mirrors the path, and its sunny end is at the left or the top" (
  width: u16,
  height: u16,
) {
  framing = Framing(F32(width) + 1, F32(height) + 1)
  corner = framing.point_at(vec2(0, 0))
  (right, down) = (framing.point_at(vec2(1, 0)) - corner, framing.point_at(vec2(0, 1)) - corner)

  // From right to down is clockwise on the screen, as from x to y is in the world.
  expect right.cross(down) > 0
  along = if height > width { down } else { right }
  expect along.x > 0 and along.y == 0
}

test "a direction on the screen is the same for the arrows as for the pointer" (
  width: u16,
  height: u16,
) {
  framing = Framing(F32(width) + 1, F32(height) + 1)
  for way in [vec2(1, 0), vec2(0, 1), vec2(-1, 0), vec2(0, -1)] {
    pointed = framing.point_at(way * 0.5 + 0.5) - framing.point_at(vec2(0.5, 0.5))
    expect (framing.turn(way) - pointed.normalize_or_zero()).length() < 0.001
  }
}
