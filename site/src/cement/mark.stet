// What one press of a tool did to the paste, kept so that it can be taken back.
import ./footprint { Portion }
import ./grid { cell_count }
import ./slab { Height, Slab, fully_set, highest }

// `cells` says which cells the tool changed, and `heights` where each would stand without it. A
// soft mark slumps, so making its moves again in reverse would leave a ghost of it.
pub type Mark { pub readonly cells: List<Bool>, pub readonly heights: List<Height> }
  where cells.size == cell_count and heights.size == cell_count

// A mark that's about to be made, on paste of these heights.
pub fn Mark.new(heights: [Height]) -> Mark {
  require heights.size == cell_count

  Mark { cells: List.filled(cell_count, false), heights }
}

// The tool has changed the paste from `before` to `after`.
pub fn Mark.extend(edit self, before: [Height], after: [Height]) {
  require before.size == cell_count and after.size == cell_count

  for cell in 0..cell_count {
    if after[cell] != before[cell] { @cells[cell] = true }
  }
}

// A visitor has trodden on the paste that was there `before`, and its print is to stay. One in a
// tall rim may be deeper than the paste beneath that, and then it stops at the ground.
pub fn Mark.keep_print(edit self, before: [Portion], slab: Slab) {
  for was in before {
    rise = slab.heights[was.cell] - was.amount
    @heights[was.cell] = (@heights[was.cell] + rise).clamp(0, highest)
  }
}

// Moves the paste of the rims back into the dent. Returns false, and moves none, if any has set.
pub fn Mark.take_back(self, edit slab: Slab) -> Bool {
  var rims = List<Portion>(), dent = List<Portion>()
  for cell in 0..cell_count {
    rise = slab.heights[cell] - @heights[cell]
    if not @cells[cell] or rise == 0 { continue }
    if not slab.yields(cell, fully_set) { return false }
    if rise > 0 {
      rims.push(Portion { cell, amount: rise })
    } else {
      dent.push(Portion { cell, amount: -rise })
    }
  }

  footprint.displace(edit slab, rims, dent, fully_set)
  true
}
