import ./samples { stiffen_to }

test "a pour has heaps and hollows, and another seed has others" {
  slab = pour(1)
  expect slab.heights.count(height => height > 44_000) > 8000
  expect slab.heights.count(height => height < 36_000) > 8000
  expect slab.heights != pour(2).heights
}

// The height of a 12 mm spike once it has had time to slump.
fn spike_after_slumping(stiffness: Int) -> i32 {
  var slab = Slab()
  slab.shift(0, 1000, 12_000, greatest_pressure)
  stiffen_to(edit slab, stiffness)
  for turn in 0..500 { slump_row(edit slab, turn % 5) }
  slab.excess(1000)
}

expect 2600 < spike_after_slumping(8000) < 5000
expect spike_after_slumping(36_000) == 12_000

test "a spike slumps into each cell beside it and no other, even at the path's edges" {
  (column, row) = (each(0, 1, 478, 479), each(0, 1, 178, 179))
  (spike, pit) = (row * columns + column, 90 * columns + 240)
  var slab = Slab()
  slab.shift(pit, spike, 12_000, greatest_pressure)
  slab.stiffen(pit, fully_set)
  for turn in 0..rows { slump_row(edit slab, turn) }
  for cell in 0..cell_count {
    distance = (cell % columns - column).abs() + (cell / columns - row).abs()
    expect (slab.excess(cell) > 0) == (distance <= 1)
  }
}

test "fresh paste holds a step of 2666 micrometers, and no more" {
  (height, expected) = each((2666, 2666), (2667, 2601))
  var slab = Slab()
  slab.shift(9000, 0, i32(height), greatest_pressure)
  slump_row(edit slab, 0)
  expect slab.excess(0) == expected
}

test "a ridge slumps along the whole length of the path" {
  var slab = Slab()
  for column in 0..columns {
    slab.shift(column, 90 * columns + column, 4000, greatest_pressure)
  }

  slump_row(edit slab, 90)
  for column in 0..columns { expect slab.excess(91 * columns + column) == 100 }
}
