test "paste moves when the pressure beats the stiffness, but not when they're equal" {
  var slab = Slab()
  slab.shift(0, 1, 500, freshly_poured)
  expect slab.excess(0) == 0
  slab.shift(0, 1, 500, freshly_poured + 1)
  expect (slab.excess(0), slab.excess(1)) == (-500, 500)
}

test "a set cell neither gives nor takes paste" (pressure: Pressure, amount: Height) {
  var slab = Slab()
  slab.stiffen(1, fully_set)
  slab.shift(0, 1, amount, pressure)
  slab.shift(1, 2, amount, pressure)
  expect slab.heights[..3] == [level, level, level]
}

test "a cell can't be dug below the ground" {
  var slab = Slab()
  slab.shift(0, 1, highest, greatest_pressure)
  expect slab.heights[..2] == [0, 2 * level]
}
