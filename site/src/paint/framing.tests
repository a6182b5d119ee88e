test "the whole path shows in any window, and isn't stretched" (width: u16, height: u16) {
  (wide, high) = (F32(width) + 1, F32(height) + 1)
  framing = Framing(wide, high)
  (first, last) = (framing.point_at(vec2(0, 0)), framing.point_at(vec2(1, 1)))
  expect first.x < 0 and first.y < 0 and last.x > 480 and last.y > 180

  across = (framing.point_at(vec2(1, 0)) - first).length() / wide
  down = (framing.point_at(vec2(0, 1)) - first).length() / high
  expect (across / down).is_near(1, 0.001)
}
