// Pressing a shape into the slab, which pushes the paste beneath it out into a rim.
import shading { Vec2, smoothstep, vec2 }
import ./finish { Finish }
import ./grid { Cell, cell_count }
import ./outlines { Outline }
import ./slab { Height, Pressure, Slab, highest, moved_only_where_beaten, paste }

// Where little of a rim can yield, this stops all the paste from going into one spike.
const tallest_rim: F32 = 9000

// Anything that sinks less than this, such as a leaf, doesn't bare the gravel.
const skin_depth: F32 = 5000

// `facing` has a length of 1, and `depth` is how many micrometers the foot sinks into fresh paste.
pub data Foot {
  outline: Outline,
  at: Vec2,
  facing: Vec2 = vec2(1, 0),
  scale: F32 = 1,
  rim_width: F32 = 4.5,
  depth: F32,
  pressure: Pressure,
}

// The feet that were in a list are still there, and any new ones have this outline and pressure.
pub spec fn gained_only(
  before: [Foot],
  after: [Foot],
  outline: Outline,
  pressure: Pressure,
) -> Bool {
  after.size >= before.size and every index, foot in after {
    if index < before.size {
      identical(foot, before[index])
    } else {
      foot.outline == outline and foot.pressure == pressure
    }
  }
}

// The paste that one cell has to lose or to gain.
pub data Portion { cell: Cell, amount: Height }

fn paste_in(portions: [Portion]) -> Int { portions.sum(portion => Int(portion.amount)) }

// A footprint displaces exactly as much paste as appears around it.
spec fn Foot.displaced_into_rim(self, before: Slab, after: Slab) -> Bool {
  lost(before.heights, after.heights) == lost(after.heights, before.heights)
    and every cell in 0..cell_count {
      (after.heights[cell] >= before.heights[cell] or @covers(cell))
        and (after.heights[cell] <= before.heights[cell] or @borders(cell))
    }
}

// A foot leaves its whole shape, as deep as its rim has room for.
spec fn Foot.pressed_home(self, before: Slab, after: Slab) -> Bool {
  sole = @sole(before, @nearby_cells())
  rim = @rim(before, @nearby_cells(), sole)
  moved_evenly(before, after, sole, rim)
}

// The cell is under the sole, and yields to it.
spec fn Foot.presses_on(self, slab: Slab, cell: Cell) -> Bool {
  @nearby_cells().has(cell) and @covers(cell) and @pressure > slab.stiffness[cell]
}

// A move that this foot may make: from under it to its rim, by its own pressure.
pub spec fn Foot.pushes(self, from: Cell, to: Cell, pressure: Pressure) -> Bool {
  pressure == @pressure and @covers(from) and @borders(to)
}

pub fn Foot.press(self, edit slab: Slab) {
  claim @displaced_into_rim(old slab, slab)
  claim @pressed_home(old slab, slab)
  claim moved_only_where_beaten(old slab, slab, @pressure)

  cells = @nearby_cells()
  sole = @sole(slab, cells)
  rim = @rim(slab, cells, sole)
  displace(edit slab, sole, rim, @pressure)
  proof losses_balance(old slab.heights, slab.heights)
}

// Presses the paste, and spoils its finish too.
pub fn Foot.tread(self, edit slab: Slab, edit finish: Finish) {
  claim @displaced_into_rim(old slab, slab)
  claim @pressed_home(old slab, slab)
  claim moved_only_where_beaten(old slab, slab, @pressure)
  claim before Slab.shift(_, from, to, _, pressure) { @pushes(from, to, pressure) }
  claim finish.water == old finish.water
  claim every cell in 0..cell_count {
    if @covers(cell) and @pressure > slab.stiffness[cell] {
      finish.gravel[cell] >= (old finish.gravel)[cell]
    } else {
      finish.gravel[cell] == (old finish.gravel)[cell]
    }
  }

  claim every cell in 0..cell_count {
    finish.has_grip(cell) == ((old finish).has_grip(cell) and not @presses_on(slab, cell))
  }

  @press(edit slab)
  for cell in @nearby_cells() {
    if not @covers(cell) { continue }
    finish.flatten(slab, cell, @pressure)
    if @depth >= skin_depth { finish.scuff(slab, cell, @pressure) }
  }
}

// All the paste that's in each cell that this foot can change.
pub fn Foot.paste_nearby(self, slab: Slab) -> List<Portion> {
  @nearby_cells().map(cell => Portion { cell, amount: slab.heights[cell] })
}

fn Foot.nearby_cells(self) -> List<Cell> {
  grid.cells_near(@at, @outline.reach * @scale + @rim_width)
}

fn Foot.covers(self, cell: Cell) -> Bool { @distance(cell) < 0 }

fn Foot.borders(self, cell: Cell) -> Bool { 0 <= @distance(cell) < @rim_width }

// The outline is widened a little, so that a cell that it only partly covers still sinks.
fn Foot.distance(self, cell: Cell) -> F32 { @outline.distance(@place_of(cell)) * @scale - 0.4 }

// Where a cell is in the outline's own coordinates.
fn Foot.place_of(self, cell: Cell) -> Vec2 {
  offset = (grid.center(cell) - @at) / @scale
  vec2(offset.dot(@facing), @facing.cross(offset))
}

fn Foot.sole(self, slab: Slab, cells: [Cell]) -> List<Portion> {
  claim every dent in result {
    @covers(dent.cell) and dent.amount <= slab.heights[dent.cell]
  }

  claim all_yield(slab, result, @pressure)
  claim if grid.are_in_order(cells) { are_in_order(result) }
  claim every cell in cells {
    if @covers(cell) { result.has(Portion { cell, amount: @sinking(slab, cell) }) }
  }

  cells.filter(cell => @covers(cell)).map(cell => Portion { cell, amount: @sinking(slab, cell) })
}

// A foot sinks less near its edge, in stiff paste, and where it's already down among the gravel.
fn Foot.sinking(self, slab: Slab, cell: Cell) -> Height {
  claim result == 0 or @pressure > slab.stiffness[cell]

  shape = smoothstep(0.2, -1.9, @distance(cell)) * @outline.relief(@place_of(cell))
  room = smoothstep(-26_000, -6000, F32(slab.excess(cell)))
  min(paste(@depth * shape * room * slab.give(cell, @pressure)), slab.heights[cell])
}

// Shares the displaced paste among the cells around the foot.
fn Foot.rim(self, slab: Slab, cells: [Cell], sole: [Portion]) -> List<Portion> {
  claim every mound in result {
    @borders(mound.cell) and mound.amount <= highest - slab.heights[mound.cell]
  }

  claim all_yield(slab, result, @pressure)
  claim if grid.are_in_order(cells) { are_in_order(result) }

  around = cells.filter(cell => @borders(cell))
  var room: F32 = 0.001
  for cell in around { room += @swelling(slab, cell) }
  crest = min(F32(paste_in(sole)) / room, tallest_rim)
  around.map(cell => {
    headroom = highest - slab.heights[cell]
    Portion { cell, amount: min(part_of(crest, @swelling(slab, cell)), headroom) }
  })
}

// This rounds up, so that the rim has room for all that's displaced.
fn part_of(crest: F32, swelling: F32) -> Height {
  claim if swelling == 0 or swelling.is_nan() { result == 0 }

  prove if swelling == 0 or swelling.is_nan() { not (crest * swelling > 0) }
  paste((crest * swelling).ceil())
}

// A rim rises steeply beside the foot, and falls away gently.
fn Foot.swelling(self, slab: Slab, cell: Cell) -> F32 {
  claim @pressure > slab.stiffness[cell] or result == 0 or result.is_nan()

  outward = @distance(cell) / @rim_width
  smoothstep(-0.06, 0.32, outward) * smoothstep(1, 0.25, outward) * slab.give(cell, @pressure)
}

// Moves paste from a sole to a rim. Where one has more to move than the other, all of its cells are
// held back alike, so a print whose rim is short of room is shallower and still whole.
pub fn displace(edit slab: Slab, sole: [Portion], rim: [Portion], pressure: Pressure) {
  claim only_from_sole_to_rim(old slab, slab, sole, rim)
  claim moved_only_where_beaten(old slab, slab, pressure)
  claim if is_free_to_move(old slab, sole, rim, pressure) {
    moved_evenly(old slab, slab, sole, rim)
  }

  moved = min(paste_in(sole), paste_in(rim))
  transfer(edit slab, scaled_down(sole, moved), scaled_down(rim, moved), pressure)
}

// Shrinks portions so that they add up to `moved`. What's rounded off one is carried to the next.
fn scaled_down(portions: [Portion], moved: Int) -> List<Portion> {
  proved require 0 <= moved <= total(portions)
  claim result.size == portions.size and total(result) == moved
  claim every index, portion in portions {
    result[index].cell == portion.cell
      and is_fair(result[index].amount, portion.amount, moved, total(portions))
  }

  whole = paste_in(portions)
  if moved == whole { return portions }
  var parts = List<Portion>(), carried = 0
  for index, portion in portions {
    invariant 0 <= carried < whole
      and total(parts) * whole + carried == total(portions[..index]) * moved

    due = Int(portion.amount) * moved + carried
    parts.push(Portion { cell: portion.cell, amount: i32(due / whole) })
    carried = due % whole
  }

  parts
}

// Empties the sole's cells in order, and fills each of the rim's before going on to the next.
fn transfer(edit slab: Slab, sole: [Portion], rim: [Portion], pressure: Pressure) {
  proved require total(sole) == total(rim)
  claim only_from_sole_to_rim(old slab, slab, sole, rim)
  claim moved_only_where_beaten(old slab, slab, pressure)
  claim if is_free_to_move(old slab, sole, rim, pressure) {
    is_emptied(old slab, slab, sole) and is_filled(old slab, slab, rim)
  }

  var dent: Size = 0, mound: Size = 0, dug: i32 = 0, heaped: i32 = 0
  while dent < sole.size and mound < rim.size {
    invariant dent <= sole.size and mound <= rim.size
    invariant total(sole[dent..]) - dug == total(rim[mound..]) - heaped
    invariant if is_free_to_move(old slab, sole, rim, pressure) {
      every index, portion in sole {
        slab.heights[portion.cell]
          == (old slab.heights)[portion.cell] - moved_so_far(sole, index, dent, dug)
      }
    }

    invariant if is_free_to_move(old slab, sole, rim, pressure) {
      every index, portion in rim {
        slab.heights[portion.cell]
          == (old slab.heights)[portion.cell] + moved_so_far(rim, index, mound, heaped)
      }
    }

    amount = min(sole[dent].amount - dug, rim[mound].amount - heaped)
    slab.shift(sole[dent].cell, rim[mound].cell, amount, pressure)
    dug += amount
    heaped += amount
    if dug == sole[dent].amount { (dent, dug) = (dent + 1, 0) }
    if heaped == rim[mound].amount { (mound, heaped) = (mound + 1, 0) }
  }

  proof nothing_is_left(sole, dent, dug)
  proof nothing_is_left(rim, mound, heaped)
}

spec fn moved_so_far(portions: [Portion], index: Int, current: Int, part: Int) -> Int {
  if index < current { portions[index].amount } else if index == current { part } else { 0 }
}

// Once the total has moved, so has each portion.
proof fn nothing_is_left(portions: [Portion], current: Int, part: Int) {
  require 0 <= current <= portions.size and total(portions[current..]) == part
  require current == portions.size or part <= portions[current].amount
  claim every index, portion in portions {
    moved_so_far(portions, index, current, part) == portion.amount
  }

  decreases portions.size - current

  if current < portions.size { nothing_is_left(portions, current + 1, 0) }
}

// No cell is named twice, and each one can move its portion.
spec fn is_free_to_move(slab: Slab, sole: [Portion], rim: [Portion], pressure: Pressure) -> Bool {
  are_in_order(sole)
    and are_in_order(rim)
    and all_yield(slab, sole, pressure)
    and all_yield(slab, rim, pressure)
    and has_paste_and_room(slab, sole, rim)
    and every dent in sole {
      every mound in rim { dent.cell != mound.cell }
    }
}

spec fn all_yield(slab: Slab, portions: [Portion], pressure: Pressure) -> Bool {
  every portion in portions {
    portion.amount == 0 or pressure > slab.stiffness[portion.cell]
  }
}

spec fn has_paste_and_room(slab: Slab, sole: [Portion], rim: [Portion]) -> Bool {
  every dent in sole { dent.amount <= slab.heights[dent.cell] }
    and every mound in rim { mound.amount <= highest - slab.heights[mound.cell] }
}

pub spec fn are_in_order(portions: [Portion]) -> Bool {
  every later in 0..portions.size {
    every earlier in 0..later { portions[earlier].cell < portions[later].cell }
  }
}

// As much moves as the sole can lose and the rim can gain, and every cell has its part in that.
spec fn moved_evenly(before: Slab, after: Slab, sole: [Portion], rim: [Portion]) -> Bool {
  moved = min(total(sole), total(rim))
  every dent in sole {
    is_fair(before.heights[dent.cell] - after.heights[dent.cell], dent.amount, moved, total(sole))
  }
    and every mound in rim {
      is_fair(
        after.heights[mound.cell] - before.heights[mound.cell],
        mound.amount,
        moved,
        total(rim),
      )
    }
}

// `part` is to `amount` as `moved` is to `whole`, to within a micrometer.
spec fn is_fair(part: Int, amount: Int, moved: Int, whole: Int) -> Bool {
  0 <= part <= amount and (whole == 0 or -whole < part * whole - amount * moved < whole)
}

// Claims use this in place of `paste_in`, since a spec's sum can't overflow.
pub spec fn total(portions: [Portion]) -> Int { portions.sum(portion => Int(portion.amount)) }

spec fn is_emptied(before: Slab, after: Slab, sole: [Portion]) -> Bool {
  every dent in sole {
    after.heights[dent.cell] == before.heights[dent.cell] - dent.amount
  }
}

spec fn is_filled(before: Slab, after: Slab, rim: [Portion]) -> Bool {
  every mound in rim {
    after.heights[mound.cell] == before.heights[mound.cell] + mound.amount
  }
}

spec fn only_from_sole_to_rim(before: Slab, after: Slab, sole: [Portion], rim: [Portion]) -> Bool {
  every cell in 0..cell_count {
    (after.heights[cell] >= before.heights[cell] or any dent in sole { dent.cell == cell })
      and (after.heights[cell] <= before.heights[cell] or any mound in rim { mound.cell == cell })
  }
}

// All the paste that's missing from the cells that are lower afterward. With its arguments swapped,
// it's all that has appeared in the cells that are higher.
spec fn lost(before: [Height], after: [Height]) -> Int {
  if before.is_empty() or after.is_empty() { return 0 }
  max(before[0] - after[0], 0) + lost(before[1..], after[1..])
}

proof fn losses_balance(before: [Height], after: [Height]) {
  require before.size == after.size
  claim lost(before, after) - lost(after, before)
    == before.sum(height => Int(height)) - after.sum(height => Int(height))

  if not before.is_empty() { losses_balance(before[1..], after[1..]) }
}
