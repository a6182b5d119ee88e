// Presses a tool at (100, 90), and lets go at (200, 90) with no moves in between.
fn stroke(tool: Tool) -> Slab {
  var slab = Slab(), finish = Finish(), worker = Worker { tool }
  worker.follow(vec2(100, 90), true, edit slab, edit finish)
  worker.follow(vec2(200, 90), false, edit slab, edit finish)
  worker.follow(vec2(300, 90), false, edit slab, edit finish)
  slab
}

test "the stick cuts one unbroken groove, only while it's pressed" {
  (slab, row) = (stroke(:stick), 90 * grid.columns)
  for column in 105..190 { expect slab.excess(row + column) < -3000 }
  for column in [80, 220] { expect slab.excess(row + column) == 0 }
}

test "a hand leaves one print, however far it's dragged" {
  (slab, row) = (stroke(:hand), 95 * grid.columns)
  expect slab.excess(row + 100) == -6500
  expect slab.excess(row + 150) == 0
}

test "a board that's pulled back leads with its other edge at once" {
  var slab = Slab(), finish = Finish(), worker = Worker { at: vec2(36, 120) }
  worker.follow(vec2(200, 120), true, edit slab, edit finish)
  worker.follow(vec2(194, 120), true, edit slab, edit finish)
  expect worker.heading.x < -0.99
}
