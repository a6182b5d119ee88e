// The paste: how high it stands in each cell, and how stiff it is. Other modules can only change a
// Slab through these methods, so the rules here hold whatever walks over it.
import ./grid { Cell, cell_count }

// Heights are in micrometers. `level` is the top of the wooden forms.
pub const level = 40_000
pub const highest = 100_000
pub type Height = i32 where 0 <= it <= highest

// How high one cell stood at some moment.
pub data CellHeight { cell: Cell, height: Height }

// Stiffness and pressure share a scale, so no pressure can beat a cell that is fully set.
pub const freshly_poured = 8_000
pub const fully_set = 100_000
pub type Stiffness = i32 where 0 <= it <= fully_set
pub type Pressure = i32 where 0 <= it <= fully_set

// This moves any paste that hasn't fully set, and still none that has.
pub const greatest_pressure: Pressure = fully_set

pub type Slab { pub readonly heights: List<Height>, pub readonly stiffness: List<Stiffness> }
  where heights.size == cell_count and stiffness.size == cell_count
  // There is always exactly enough paste to fill the forms.
  claim @heights.sum(height => Int(height)) == level * cell_count
  claim every method {
    never_softens(old self, self) and keeps_what_has_set(old self, self)
  }
  // Only `shift` changes a height, and `trade` by calling it, so a rule on its calls covers every
  // move.
  claim every method except [shift, trade] { @heights == old @heights }

pub spec fn never_softens(before: Slab, after: Slab) -> Bool {
  every cell in 0..cell_count { after.stiffness[cell] >= before.stiffness[cell] }
}

pub spec fn keeps_what_has_set(before: Slab, after: Slab) -> Bool {
  every cell in 0..cell_count {
    if before.stiffness[cell] == fully_set { after.heights[cell] == before.heights[cell] }
  }
}

// No cell has risen or fallen unless the pressure beat its stiffness.
pub spec fn moved_only_where_beaten(before: Slab, after: Slab, pressure: Pressure) -> Bool {
  after.stiffness == before.stiffness and every cell in 0..cell_count {
    after.heights[cell] == before.heights[cell] or pressure > before.stiffness[cell]
  }
}

pub fn Slab.new() -> Slab {
  claim every height in result.heights { height == level }
  claim every stiffness in result.stiffness { stiffness == freshly_poured }

  Slab {
    heights: List.filled(cell_count, level),
    stiffness: List.filled(cell_count, freshly_poured),
  }
}

// How far a cell stands above the forms. It's negative in a hollow.
pub fn Slab.excess(self, cell: Cell) -> i32 { @heights[cell] - level }

pub fn Slab.yields(self, cell: Cell, pressure: Pressure) -> Bool { pressure > @stiffness[cell] }

// How freely a cell gives way, from 0 when it doesn't yield to 1 when the pressure is at least
// twice its stiffness.
pub fn Slab.give(self, cell: Cell, pressure: Pressure) -> F32 {
  claim if pressure <= @stiffness[cell] { result == 0 } else { 0 < result <= 1 }

  if not @yields(cell, pressure) { return 0 }
  min(2 * F32(pressure - @stiffness[cell]) / F32(pressure), 1)
}

// The only way that paste moves. If both cells yield, as much of `amount` moves as the first has
// and the second has room for.
pub fn Slab.shift(edit self, from: Cell, to: Cell, amount: Height, pressure: Pressure) {
  spec flows = from != to and pressure > old @stiffness[from] and pressure > old @stiffness[to]
  spec possible = min(amount, min(old @heights[from], highest - old @heights[to]))
  claim @heights[from] == old @heights[from] - (if flows { possible } else { 0 })
  claim @heights[to] == old @heights[to] + (if flows { possible } else { 0 })
  claim every cell in 0..cell_count {
    cell == from or cell == to or @heights[cell] == (old @heights)[cell]
  }

  claim moved_only_where_beaten(old self, self, pressure)

  if from == to or not @yields(from, pressure) or not @yields(to, pressure) { return }
  moved = min(amount, min(@heights[from], highest - @heights[to]))
  @heights[from] -= moved
  @heights[to] += moved
}

// A shift that goes the other way if `amount` is negative.
pub fn Slab.trade(edit self, from: Cell, to: Cell, amount: i32, pressure: Pressure) {
  require -highest <= amount <= highest
  claim moved_only_where_beaten(old self, self, pressure)

  if amount > 0 { @shift(from, to, amount, pressure) }
  if amount < 0 { @shift(to, from, -amount, pressure) }
}

pub fn Slab.stiffen(edit self, cell: Cell, amount: Stiffness) {
  claim @stiffness[cell] == min(old @stiffness[cell] + amount, fully_set)
  claim every other in 0..cell_count {
    other == cell or @stiffness[other] == (old @stiffness)[other]
  }

  claim @heights == old @heights

  @stiffness[cell] = min(@stiffness[cell] + amount, fully_set)
}

pub fn Slab.set_for_good(edit self) {
  claim every stiffness in @stiffness { stiffness == fully_set }
  claim @heights == old @heights

  @stiffness = List.filled(cell_count, fully_set)
}

// Rounds an amount of paste down to whole micrometers. A negative amount is no paste at all.
pub fn paste(micrometers: F32) -> Height { i32(micrometers.to_int_clamped(0, highest)) }
