expect neighbor(479, 1, 0) is none
expect neighbor(479, -1, 1) == 958
expect cell_under(vec2(-0.2, 3)) is none
expect cell_under(center(1234)) == 1234

test "a circle at a corner has just the cells that are on the path" {
  expect cells_near(vec2(0, 0), 2) == [0, 1, 480]
  expect cells_near(vec2(-30, 90), 10).is_empty()
}
