import ./grid { Cell }
import ./slab { level }

// A mark that has moved 6 mm out of each of cells 0 and 1, and into cells 2 and 3.
fn marked(edit slab: Slab) -> Mark {
  before = copy slab.heights
  var mark = Mark(before)
  slab.shift(0, 2, 6000, greatest_pressure)
  slab.shift(1, 3, 6000, greatest_pressure)
  mark.extend(before, slab.heights)
  mark
}

fn tread(edit mark: Mark, edit slab: Slab, from: Cell, to: Cell, amount: Height) {
  before = [from, to].map(cell => CellHeight { cell, height: slab.heights[cell] })
  slab.shift(from, to, amount, greatest_pressure)
  mark.keep_print(before, slab)
}

fn first_excesses(slab: Slab) -> List<Int> { slab.heights[..6].map(height => Int(height) - level) }

test "a mark goes back to the heights that it was made on, with what has slumped within it" {
  var slab = Slab()
  slab.shift(0, 5, 700, greatest_pressure)
  mark = marked(edit slab)
  slab.shift(2, 1, each(0, 2500), greatest_pressure)
  expect mark.take_back(edit slab)
  expect first_excesses(slab) == [-700, 0, 0, 0, 0, 700]
}

test "paste that has slumped across a mark's edge stays, and the difference is spread evenly" {
  (from, to, left) = each((3, 4, [-500, -500, 0, 0, 1000, 0]), (4, 0, [0, 0, 500, 500, -1000, 0]))
  var slab = Slab()
  mark = marked(edit slab)
  slab.shift(from, to, 1000, greatest_pressure)
  expect mark.take_back(edit slab)
  expect first_excesses(slab) == left
}

test "a print stays, even on top of the mark" {
  var slab = Slab(), mark = marked(edit slab)
  tread(edit mark, edit slab, 3, 4, 1000)
  tread(edit mark, edit slab, 5, 0, 300)
  expect mark.take_back(edit slab)
  expect first_excesses(slab) == [300, 0, 0, -1000, 1000, -300]
}

test "a print that's deeper than the paste under the rim stops at the ground" {
  var slab = Slab(), mark = marked(edit slab)
  tread(edit mark, edit slab, 3, 4, 44_000)
  expect mark.take_back(edit slab)
  expect first_excesses(slab) == [-2000, -2000, 0, -40_000, 44_000, 0]
}

test "a mark can be taken back until one of its own cells has fully set, and then all of it stays" {
  (cell, stiffness, goes_back) =
    each((0, 99_999, true), (4, 100_000, true), (0, 100_000, false), (3, 100_000, false))
  var slab = Slab()
  mark = marked(edit slab)
  slab.stiffen(cell, i32(stiffness) - slab.stiffness[cell])
  before = copy slab.heights
  expect mark.take_back(edit slab) == goes_back
  expect slab.heights == if goes_back { Slab().heights } else { before }
}
