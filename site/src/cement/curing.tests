const sunny = 90 * columns + 80
const shaded = 90 * columns + 430

test "a sunny patch has set while a shaded one can still be worked" {
  var slab = Slab(), finish = Finish()
  for second in 0..130 { cure_row(edit slab, edit finish, 90, Sky.at(F32(second)), 1) }
  expect slab.stiffness[sunny] == fully_set
  expect 65_000 < slab.stiffness[shaded] < 70_000
}

test "water that's been worked up slows the set, and dries sooner in the sun" {
  var slab = Slab(), finish = Finish()
  for cell in [sunny, sunny, shaded, shaded] { finish.work(slab, cell, 10_000, 50_000) }
  for second in 0..20 { cure_row(edit slab, edit finish, 90, Sky.at(F32(second)), 1) }
  expect slab.stiffness[sunny] < slab.stiffness[sunny + 1]
  expect finish.water[sunny] == 0
  expect finish.water[shaded] > 0
}
