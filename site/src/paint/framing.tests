test "the whole path shows in any window, and isn't stretched" (width: u16, height: u16) {
  (wide, high) = (F32(width) + 1, F32(height) + 1)
  framing = Framing(wide, high)
  (first, last) = (framing.point_at(vec2(0, 0)), framing.point_at(vec2(1, 1)))
  (least, most) = (first.min(last), first.max(last))
  expect least.x < 0 and least.y < 0 and most.x > 480 and most.y > 180

  across = (framing.point_at(vec2(1, 0)) - first).length() / wide
  down = (framing.point_at(vec2(0, 1)) - first).length() / high
  expect (across / down).is_near(1, 0.001)
}

test "no window mirrors the path, and its sunny end is at the left or the top" (
  width: u16,
  height: u16,
) {
  framing = Framing(F32(width) + 1, F32(height) + 1)
  corner = framing.point_at(vec2(0, 0))
  (right, down) = (framing.point_at(vec2(1, 0)) - corner, framing.point_at(vec2(0, 1)) - corner)

  // From right to down is clockwise on the screen, as from x to y is in the world.
  expect right.cross(down) > 0
  along = if height > width { down } else { right }
  expect along.x > 0 and along.y == 0
}

test "a direction on the screen is the same for the arrows as for the pointer" (
  width: u16,
  height: u16,
) {
  framing = Framing(F32(width) + 1, F32(height) + 1)
  for way in [vec2(1, 0), vec2(0, 1), vec2(-1, 0), vec2(0, -1)] {
    pointed = framing.point_at(way * 0.5 + 0.5) - framing.point_at(vec2(0.5, 0.5))
    expect (framing.turn(way) - pointed.normalize_or_zero()).length() < 0.001
  }
}
