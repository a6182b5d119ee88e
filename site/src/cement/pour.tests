test "a pour has heaps and hollows, and another seed has others" {
  slab = pour(1)
  expect slab.heights.count(height => height > 44_000) > 8000
  expect slab.heights.count(height => height < 36_000) > 8000
  expect slab.heights != pour(2).heights
}

// The height of a 12 mm spike once it has had time to slump.
fn spike_after_slumping(stiffening: i32) -> i32 {
  var slab = Slab()
  slab.shift(0, 1000, 12_000, fully_set)
  for cell in 0..cell_count { slab.stiffen(cell, stiffening) }
  for turn in 0..500 { slump_row(edit slab, turn % 5) }
  slab.excess(1000)
}

expect 2600 < spike_after_slumping(0) < 5000
expect spike_after_slumping(28_000) == 12_000
