import ./samples { level_paste }
import ./slab { greatest_pressure }

test "each figure counts its own part of the path" {
  var slab = Slab(), finish = Finish()
  expect Survey.of(slab, finish) == Survey { level: 100, smooth: 0, set: 0 }

  // The top half is worked, the top tenth is then roughed up, and the top quarter sets.
  for cell in 0..cell_count / 2 { finish.work(slab, cell, 7000, greatest_pressure) }
  for cell in 0..cell_count / 10 by 2 { slab.shift(cell, cell + 1, 1501, greatest_pressure) }
  for cell in 0..cell_count / 4 { slab.stiffen(cell, fully_set) }
  expect Survey.of(slab, finish) == Survey { level: 90, smooth: 40, set: 25 }
}

test "the grip is rounded down, and the broom's ridges don't count against the smoothness" {
  (swept, grip) = each((863, 0), (864, 1), (cell_count - 1, 99), (cell_count, 100))
  slab = level_paste(68_000)
  var finish = Finish()
  for cell in 0..cell_count {
    finish.work(slab, cell, 7000, greatest_pressure)
    finish.dry(cell, 7000)
    if cell < swept { finish.sweep(slab, cell, 0) }
  }

  expect Survey.of(slab, finish) == Survey { level: 100, smooth: 100, grip }
}

test "ridges spoil the smoothness whichever way they run, once they're over the tolerance" {
  (apart, (amount, smooth)) = (each(1, grid.columns), each((125, 100), (126, 0)))
  var slab = Slab(), finish = Finish()
  for cell in 0..cell_count {
    finish.work(slab, cell, 7000, greatest_pressure)
    if cell / apart % 2 == 0 {
      slab.shift(cell, cell + apart, i32(amount), greatest_pressure)
    }
  }

  expect Survey.of(slab, finish).smooth == smooth
}

expect [38_499, 38_500, 41_500, 41_501].map(height => standing_of(i32(height)))
  == [:too_low, :level, :level, :too_high]
