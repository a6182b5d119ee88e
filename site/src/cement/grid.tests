expect neighbor(479, 1, 0) is none
expect neighbor(479, -1, 1) == 958
expect cell_under(vec2(-0.2, 3)) is none
expect cell_under(center(1234)) == 1234

test "a circle at a corner has just the cells that are on the path" {
  expect cells_near(vec2(0, 0), 2) == [0, 1, 480]
  expect cells_near(vec2(-30, 90), 10).is_empty()
}

test "a rectangle has the cells inside it and no others, whichever way it's turned" {
  heading = shading.direction(F32(each(0..16)) * 0.39269908)
  middle = vec2(each(5.2, 200.2), 170.2)
  cells = Set.of(cells_in_rectangle(middle, heading, vec2(3, 30)))
  for cell in cells_near(middle, 40) {
    offset = center(cell) - middle
    outside = max(offset.dot(heading).abs() - 3, offset.cross(heading).abs() - 30)
    expect outside.abs() < 0.001 or cells.has(cell) == (outside < 0)
  }
}

test "a circle has the cells inside it and no others, wherever it is" {
  (middle, radius) = (vec2(each(-3.4, 200.2, 479.9), each(0.3, 90.7, 184)), F32(each(1, 7, 25)))
  cells = Set.of(cells_near(middle, radius))
  for cell in 0..cell_count {
    outside = (center(cell) - middle).length() - radius
    expect outside.abs() < 0.001 or cells.has(cell) == (outside < 0)
  }
}
