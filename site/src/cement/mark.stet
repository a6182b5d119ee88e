// What one press of a tool did to the paste, kept so that it can be taken back.
import ./displacement { Portion, are_in_order, displace, total }
import ./grid { cell_count }
import ./slab {
  CellHeight, Height, Slab, fully_set, greatest_pressure, highest, moved_only_where_beaten,
}

// `cells` says which cells the tool changed, and `heights` where each would stand without it. A
// soft mark slumps, so making its moves again in reverse would leave a ghost of it.
pub type Mark { pub readonly cells: List<Bool>, pub readonly heights: List<Height> }
  where cells.size == cell_count and heights.size == cell_count

// A mark that's about to be made, on paste of these heights.
pub fn Mark.new(heights: [Height]) -> Mark {
  require heights.size == cell_count
  claim result.heights == heights and every cell in 0..cell_count { not result.cells[cell] }

  Mark { cells: List.filled(cell_count, false), heights }
}

// The tool has changed the paste from `before` to `after`.
pub fn Mark.extend(edit self, before: [Height], after: [Height]) {
  require before.size == cell_count and after.size == cell_count
  claim @heights == old @heights
  claim every cell in 0..cell_count {
    @cells[cell] == ((old @cells)[cell] or after[cell] != before[cell])
  }

  for cell in 0..cell_count {
    if after[cell] != before[cell] { @cells[cell] = true }
  }
}

// This is an earlier mark, or a new one, with the cells that have just changed.
pub spec fn Mark.grew_from(self, earlier: Mark?, before: Slab, after: Slab) -> Bool {
  @heights == (if earlier is some(mark) { mark.heights } else { before.heights })
    and every cell in 0..cell_count {
      was_marked = earlier is some(mark) and mark.cells[cell]
      @cells[cell] == (was_marked or after.heights[cell] != before.heights[cell])
    }
}

// A visitor has trodden on the paste that was there `before`, and its print is to stay. One in a
// tall rim may be deeper than the paste beneath that, and then it stops at the ground.
pub fn Mark.keep_print(edit self, before: [CellHeight], slab: Slab) {
  claim @cells == old @cells

  for was in before {
    rise = slab.heights[was.cell] - was.height
    @heights[was.cell] = (@heights[was.cell] + rise).clamp(0, highest)
  }
}

// How far a cell of the mark stands above where it would without it. It's 0 for any other cell.
spec fn Mark.rise(self, slab: Slab, cell: Int) -> Int {
  if 0 <= cell < cell_count and @cells[cell] { slab.heights[cell] - @heights[cell] } else { 0 }
}

spec fn Mark.rise_up_to(self, slab: Slab, end: Int) -> Int {
  if end <= 0 { 0 } else { @rise_up_to(slab, end - 1) + @rise(slab, end - 1) }
}

pub spec fn Mark.has_set(self, slab: Slab) -> Bool {
  any cell in 0..cell_count { @rise(slab, cell) != 0 and slab.stiffness[cell] == fully_set }
}

// If the rims hold just what the dent lacks, every cell of the mark goes all the way back. In any
// case, none moves the wrong way or too far.
pub spec fn Mark.went_back(self, before: Slab, after: Slab) -> Bool {
  every cell in 0..cell_count {
    (was, now) = (@rise(before, cell), @rise(after, cell))
    min(was, 0) <= now <= max(was, 0) and (now == 0 or @rise_up_to(before, cell_count) != 0)
  }
}

// Moves the paste of the rims back into the dent. Returns false, and moves none, if any has set.
// It presses harder than any tool, so a mark still goes back once it's too stiff for the one that
// made it.
pub fn Mark.take_back(self, edit slab: Slab) -> Bool {
  claim result == not @has_set(old slab)
  claim if result { @went_back(old slab, slab) } else { identical(slab, old slab) }
  claim every cell in 0..cell_count {
    @cells[cell] or slab.heights[cell] == (old slab.heights)[cell]
  }

  claim moved_only_where_beaten(old slab, slab, greatest_pressure)

  var rims = List<Portion>(), dent = List<Portion>()
  for cell in 0..cell_count {
    invariant total(rims) - total(dent) == @rise_up_to(slab, cell)
    invariant @lists(slab, rims, 1, cell) and @lists(slab, dent, -1, cell)

    rise = slab.heights[cell] - @heights[cell]
    if not @cells[cell] or rise == 0 { continue }
    if not slab.yields(cell, greatest_pressure) { return false }
    if rise > 0 {
      rims.push(Portion { cell, amount: rise })
    } else {
      dent.push(Portion { cell, amount: -rise })
    }
  }

  displace(edit slab, rims, dent, greatest_pressure)
  true
}

// The portions are just the cells before `end` that have risen, or if `way` is -1, that have sunk.
spec fn Mark.lists(self, slab: Slab, portions: [Portion], way: Int, end: Int) -> Bool {
  are_in_order(portions)
    and every portion in portions {
      portion.cell < end
        and 0 < portion.amount == way * @rise(slab, portion.cell)
        and slab.stiffness[portion.cell] < fully_set
    }
    and every cell in 0..end {
      way * @rise(slab, cell) <= 0 or any portion in portions { portion.cell == cell }
    }
}
