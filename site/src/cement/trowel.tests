import ./footprint { Foot }
import ./samples { stiffen_to }

const middle = 50 * grid.columns + 96

// A paw print that has become this stiff, and then had three strokes of the trowel.
fn troweled_paw(stiffness: Int) -> (Slab, Finish) {
  var slab = Slab(), finish = Finish()
  Foot { outline: :paw, at: vec2(100, 50), depth: 8000, pressure: 70_000 }.press(edit slab)
  stiffen_to(edit slab, stiffness)
  for count in 0..60 {
    rub(edit slab, edit finish, vec2(50 + F32(count % 20) * stride, 50), vec2(1, 0))
  }

  (slab, finish)
}

test "the trowel rubs out a print, even once the paste is too stiff for the board" {
  (slab, finish) = troweled_paw(each(8000, 78_000))
  expect slab.heights.all(height => 39_000 < height < 41_000)
  expect finish.gravel[middle] == 0
  expect finish.water[middle] > 4000
  expect finish.water[middle + 30 * grid.columns] == 0
}

test "a print that has set is there for good" {
  (slab, finish) = troweled_paw(100_000)
  expect slab.excess(middle) == -8000
  expect finish.water[middle] == 0
}

test "one rub does most under the middle of the trowel, less at its edge and nothing beyond" {
  var slab = Slab(), finish = Finish()
  rub(edit slab, edit finish, grid.center(middle), vec2(1, 0))
  expect (finish.gravel[middle], finish.water[middle]) == (9200, 266)
  expect 9400 < finish.gravel[middle + 21] < 9800
  expect finish.gravel[middle + 26] == 10_000
  expect finish.streaks[middle] != 0 and finish.streaks[middle + 26] == 0
}
