import ../cement/slab { Slab }

test "a bicycle leaves a groove with a rim from one end of the path to the other" {
  var bicycle = Bicycle(each(0, 1), each(40, 140)), footfalls = List<Foot>(), slab = Slab()
  while not bicycle.has_left() { bicycle.step(1.0 / 60.0, edit footfalls) }
  for foot in footfalls { foot.press(edit slab) }
  for column in 0..grid.columns {
    section = List.filled_by(grid.rows, row => slab.excess(row * grid.columns + column))
    expect section.any(excess => excess < -1500) and section.any(excess => excess > 1000)
  }
}
