// The paste as it comes off the truck, and how it slumps under its own weight.
import shading { Vec2, noise, random, vec2 }
import ./displacement { Portion, displace }
import ./grid { Cell, cell_count, columns, rows }
import ./slab { Slab, freshly_poured, fully_set, greatest_pressure, keeps_what_has_set, paste }

// The pressure that each micrometer of a step between two cells puts on them.
const weight = 3

// A lumpy slab, whose heaps would just fill its hollows.
pub fn pour(seed: Int) -> Slab {
  claim every stiffness in result.stiffness { stiffness == freshly_poured }

  origin = vec2(random(seed), random(seed +% 1)) * 5000
  lumps = List.filled_by(cell_count, cell => lump_at(grid.center(cell) + origin))
  var mean: F32 = 0
  for lump in lumps { mean += lump / F32(cell_count) }

  var hollows = List<Portion>(), heaps = List<Portion>()
  for cell, lump in lumps {
    portion = Portion { cell, amount: paste((lump - mean).abs()) }
    if lump < mean { hollows.push(portion) } else { heaps.push(portion) }
  }

  // A slab begins level, so the lumps are pressed into it, with a pressure that none of it resists.
  var slab = Slab()
  displace(edit slab, hollows, heaps, greatest_pressure)
  slab
}

// Each size of lump is turned a different way, which hides the noise's grid.
fn lump_at(point: Vec2) -> F32 {
  noise(point.rotate(vec2(0.8, 0.6)) / 42) * 19_000
    + dollops(point.rotate(vec2(0.6, -0.8)) / 21) * 11_000
    + noise(point.rotate(vec2(0.96, 0.28)) / 5) * 2000
}

// Rounded mounds, with creases where they've slumped against each other.
fn dollops(point: Vec2) -> F32 {
  swell = noise(point) * 0.65 + noise(point.rotate(vec2(1.5, 0.9))) * 0.35 - 0.5
  (swell.abs() * 2 + 0.03).sqrt()
}

// Paste is running down to the next cell, under no more than the weight of the step between them.
// The higher cell doesn't end up the lower.
pub spec fn is_slumping(slab: Slab, from: Cell, to: Cell, amount: Int, pressure: Int) -> Bool {
  step = slab.heights[from] - slab.heights[to]
  are_side_by_side(from, to) and pressure <= step * weight and 2 * amount <= step
}

spec fn are_side_by_side(one: Cell, other: Cell) -> Bool {
  (one % columns - other % columns).abs() + (one / columns - other / columns).abs() == 1
}

// The step between two cells is too steep for both of them to hold.
spec fn is_too_steep(slab: Slab, one: Int, other: Int) -> Bool {
  stiffest = max(slab.stiffness[one], slab.stiffness[other])
  stiffest < fully_set and stiffest < (slab.heights[one] - slab.heights[other]).abs() * weight
}

// Lets each cell of a row slump against the ones to its right and below it.
pub fn slump_row(edit slab: Slab, row: Int) {
  require 0 <= row < rows
  claim before Slab.shift(now, from, to, amount, pressure) {
    is_slumping(now, from, to, amount, pressure)
  }

  claim slab.stiffness == old slab.stiffness and keeps_what_has_set(old slab, slab)
  claim every cell in 0..cell_count {
    row * columns <= cell < (row + 2) * columns or slab.heights[cell] == (old slab.heights)[cell]
  }

  for column in 0..columns {
    cell = row * columns + column
    if column + 1 < columns { slump(edit slab, cell, cell + 1) }
    if row + 1 < rows { slump(edit slab, cell, cell + columns) }
  }
}

// Weight is a pressure like any other, so a stiffer paste holds a steeper wall.
fn slump(edit slab: Slab, one: Cell, other: Cell) {
  spec flow = if is_too_steep(old slab, one, other) {
    (old slab.heights[one] - old slab.heights[other]) / 40
  } else {
    0
  }

  claim slab.heights[one] == old slab.heights[one] - flow
  claim slab.heights[other] == old slab.heights[other] + flow

  // It never overshoots, which would make the paste quiver.
  claim if old slab.heights[one] > old slab.heights[other] {
    slab.heights[one] > slab.heights[other]
  }

  claim if old slab.heights[one] < old slab.heights[other] {
    slab.heights[one] < slab.heights[other]
  }

  step = slab.heights[one] - slab.heights[other]
  pressure = min(max(step, -step) * weight, greatest_pressure)
  slab.trade(one, other, step / 40, pressure)
}
