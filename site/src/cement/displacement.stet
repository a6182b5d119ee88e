// Moving paste from one set of cells to another. A footprint moves it from a sole to a rim, the
// pour from its hollows to its heaps, and Undo from a mark's rims back into its dent.
import ./grid { Cell, cell_count }
import ./slab { Height, Pressure, Slab, highest, moved_only_where_beaten }

// The paste that one cell has to lose or to gain.
pub data Portion { cell: Cell, amount: Height }

pub fn paste_in(portions: [Portion]) -> Int { portions.sum(portion => Int(portion.amount)) }

// Moves paste out of the sources and into the targets. Where one side has more to move than the
// other, all of its cells are held back alike, so its shape is shallower and still whole.
pub fn displace(edit slab: Slab, sources: [Portion], targets: [Portion], pressure: Pressure) {
  claim only_from_sources_to_targets(old slab, slab, sources, targets)
  claim moved_only_where_beaten(old slab, slab, pressure)
  claim if is_free_to_move(old slab, sources, targets, pressure) {
    moved_evenly(old slab, slab, sources, targets)
  }

  moved = min(paste_in(sources), paste_in(targets))
  transfer(edit slab, scaled_down(sources, moved), scaled_down(targets, moved), pressure)
}

// Shrinks portions so that they add up to `moved`. What's rounded off one is carried to the next.
fn scaled_down(portions: [Portion], moved: Int) -> List<Portion> {
  proved require 0 <= moved <= total(portions)
  claim result.size == portions.size and total(result) == moved
  claim every index, portion in portions {
    result[index].cell == portion.cell
      and is_fair(result[index].amount, portion.amount, moved, total(portions))
  }

  whole = paste_in(portions)
  if moved == whole { return portions }
  var parts = List<Portion>(), carried = 0
  for index, portion in portions {
    invariant 0 <= carried < whole
      and total(parts) * whole + carried == total(portions[..index]) * moved

    due = Int(portion.amount) * moved + carried
    parts.push(Portion { cell: portion.cell, amount: i32(due / whole) })
    carried = due % whole
  }

  parts
}

// Empties the sources in order, and fills each target before going on to the next.
fn transfer(edit slab: Slab, sources: [Portion], targets: [Portion], pressure: Pressure) {
  proved require total(sources) == total(targets)
  claim only_from_sources_to_targets(old slab, slab, sources, targets)
  claim moved_only_where_beaten(old slab, slab, pressure)
  claim if is_free_to_move(old slab, sources, targets, pressure) {
    is_emptied(old slab, slab, sources) and is_filled(old slab, slab, targets)
  }

  var source: Size = 0, target: Size = 0, taken: i32 = 0, given: i32 = 0
  while source < sources.size and target < targets.size {
    invariant source <= sources.size and target <= targets.size
    invariant total(sources[source..]) - taken == total(targets[target..]) - given
    invariant if is_free_to_move(old slab, sources, targets, pressure) {
      every index, portion in sources {
        slab.heights[portion.cell]
          == (old slab.heights)[portion.cell] - moved_so_far(sources, index, source, taken)
      }
    }

    invariant if is_free_to_move(old slab, sources, targets, pressure) {
      every index, portion in targets {
        slab.heights[portion.cell]
          == (old slab.heights)[portion.cell] + moved_so_far(targets, index, target, given)
      }
    }

    amount = min(sources[source].amount - taken, targets[target].amount - given)
    slab.shift(sources[source].cell, targets[target].cell, amount, pressure)
    taken += amount
    given += amount
    if taken == sources[source].amount { (source, taken) = (source + 1, 0) }
    if given == targets[target].amount { (target, given) = (target + 1, 0) }
  }

  proof nothing_is_left(sources, source, taken)
  proof nothing_is_left(targets, target, given)
}

spec fn moved_so_far(portions: [Portion], index: Int, current: Int, part: Int) -> Int {
  if index < current { portions[index].amount } else if index == current { part } else { 0 }
}

// Once the total has moved, so has each portion.
proof fn nothing_is_left(portions: [Portion], current: Int, part: Int) {
  require 0 <= current <= portions.size and total(portions[current..]) == part
  require current == portions.size or part <= portions[current].amount
  claim every index, portion in portions {
    moved_so_far(portions, index, current, part) == portion.amount
  }

  decreases portions.size - current

  if current < portions.size { nothing_is_left(portions, current + 1, 0) }
}

// No cell is named twice, and each one can move its portion.
spec fn is_free_to_move(
  slab: Slab,
  sources: [Portion],
  targets: [Portion],
  pressure: Pressure,
) -> Bool {
  are_in_order(sources)
    and are_in_order(targets)
    and all_yield(slab, sources, pressure)
    and all_yield(slab, targets, pressure)
    and has_paste_and_room(slab, sources, targets)
    and every source in sources {
      every target in targets { source.cell != target.cell }
    }
}

pub spec fn all_yield(slab: Slab, portions: [Portion], pressure: Pressure) -> Bool {
  every portion in portions {
    portion.amount == 0 or pressure > slab.stiffness[portion.cell]
  }
}

spec fn has_paste_and_room(slab: Slab, sources: [Portion], targets: [Portion]) -> Bool {
  every source in sources { source.amount <= slab.heights[source.cell] }
    and every target in targets { target.amount <= highest - slab.heights[target.cell] }
}

pub spec fn are_in_order(portions: [Portion]) -> Bool {
  every later in 0..portions.size {
    every earlier in 0..later { portions[earlier].cell < portions[later].cell }
  }
}

// As much moves as the sources can lose and the targets can gain, and every cell has its part.
pub spec fn moved_evenly(
  before: Slab,
  after: Slab,
  sources: [Portion],
  targets: [Portion],
) -> Bool {
  moved = min(total(sources), total(targets))
  every source in sources {
    is_fair(
      before.heights[source.cell] - after.heights[source.cell],
      source.amount,
      moved,
      total(sources),
    )
  }
    and every target in targets {
      is_fair(
        after.heights[target.cell] - before.heights[target.cell],
        target.amount,
        moved,
        total(targets),
      )
    }
}

// `part` is to `amount` as `moved` is to `whole`, to within a micrometer.
spec fn is_fair(part: Int, amount: Int, moved: Int, whole: Int) -> Bool {
  0 <= part <= amount and (whole == 0 or -whole < part * whole - amount * moved < whole)
}

// Claims use this in place of `paste_in`, since a spec's sum can't overflow.
pub spec fn total(portions: [Portion]) -> Int { portions.sum(portion => Int(portion.amount)) }

spec fn is_emptied(before: Slab, after: Slab, sources: [Portion]) -> Bool {
  every source in sources {
    after.heights[source.cell] == before.heights[source.cell] - source.amount
  }
}

spec fn is_filled(before: Slab, after: Slab, targets: [Portion]) -> Bool {
  every target in targets {
    after.heights[target.cell] == before.heights[target.cell] + target.amount
  }
}

spec fn only_from_sources_to_targets(
  before: Slab,
  after: Slab,
  sources: [Portion],
  targets: [Portion],
) -> Bool {
  every cell in 0..cell_count {
    (after.heights[cell] >= before.heights[cell] or any source in sources { source.cell == cell })
      and (after.heights[cell] <= before.heights[cell]
        or any target in targets { target.cell == cell })
  }
}
