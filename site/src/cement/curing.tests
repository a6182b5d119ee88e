const sunny = 90 * columns + 80
const shaded = 90 * columns + 430

test "a sunny patch has set while a shaded one can still be worked" {
  var slab = Slab(), finish = Finish()
  for second in 0..130 { cure_row(edit slab, edit finish, 90, Sky.at(F32(second)), 1) }
  expect slab.stiffness[sunny] == fully_set
  expect 65_000 < slab.stiffness[shaded] < 70_000
}

test "water that's been worked up slows the set, and dries sooner in the sun" {
  var slab = Slab(), finish = Finish()
  for cell in [sunny, sunny, shaded, shaded] { finish.work(slab, cell, 10_000, 50_000) }
  for second in 0..20 { cure_row(edit slab, edit finish, 90, Sky.at(F32(second)), 1) }
  expect slab.stiffness[sunny] < slab.stiffness[sunny + 1]
  expect finish.water[sunny] == 0
  expect finish.water[shaded] > 0
}

test "at any hour, every cell stiffens, and none faster than a sunnier one" (second: u8, line: u8) {
  (sky, row) = (Sky.at(F32(second)), Int(line) % rows)
  var slab = Slab(), finish = Finish()
  cure_row(edit slab, edit finish, row, sky, 0.6)
  cells = List.filled_by(columns, column => row * columns + column)
  by_shade = cells
    .sorted_by(cell => (sky.shade(grid.center(cell)) * 1e9).to_int_clamped())
    .map(cell => slab.stiffness[cell])
  for index in 1..columns { expect by_shade[index - 1] >= by_shade[index] }
  expect by_shade[0] > by_shade[columns - 1] > 8000
}

test "nothing is ready at the start, and a sunny patch is ready before a shaded one" {
  var slab = Slab(), finish = Finish(), seen = List<(Bool, Bool)>()
  for second in 0..200 {
    ends = (finish.readiness(slab, sunny) == :ready, finish.readiness(slab, shaded) == :ready)
    if seen.last() != ends { seen.push(ends) }
    cure_row(edit slab, edit finish, 90, Sky.at(F32(second)), 1)
  }

  expect seen == [(false, false), (true, false), (true, true), (false, true), (false, false)]
}
