// Pressing a shape into the slab, which pushes the paste beneath it out into a rim.
import shading { Vec2, smoothstep, vec2 }
import ./displacement { Portion, all_yield, are_in_order, displace, moved_evenly, paste_in }
import ./finish { Finish }
import ./grid { Cell, cell_count }
import ./outlines { Outline }
import ./slab { CellHeight, Height, Pressure, Slab, highest, moved_only_where_beaten, paste }

// Where little of a rim can yield, this stops all the paste from going into one spike.
const tallest_rim: F32 = 9000

// Anything that sinks less than this, such as a leaf, doesn't bare the gravel.
const skin_depth: F32 = 5000

// `facing` has a length of 1, and `depth` is how many micrometers the foot sinks into fresh paste.
pub data Foot {
  outline: Outline,
  at: Vec2,
  facing: Vec2 = vec2(1, 0),
  scale: F32 = 1,
  rim_width: F32 = 4.5,
  depth: F32,
  pressure: Pressure,
}

// The feet that were in a list are still there, and any new ones have this outline and pressure.
pub spec fn gained_only(
  before: [Foot],
  after: [Foot],
  outline: Outline,
  pressure: Pressure,
) -> Bool {
  after.size >= before.size and every index, foot in after {
    if index < before.size {
      identical(foot, before[index])
    } else {
      foot.outline == outline and foot.pressure == pressure
    }
  }
}

// A footprint displaces exactly as much paste as appears around it.
spec fn Foot.displaced_into_rim(self, before: Slab, after: Slab) -> Bool {
  lost(before.heights, after.heights) == lost(after.heights, before.heights)
    and every cell in 0..cell_count {
      (after.heights[cell] >= before.heights[cell] or @covers(cell))
        and (after.heights[cell] <= before.heights[cell] or @borders(cell))
    }
}

// A foot leaves its whole shape, as deep as its rim has room for.
spec fn Foot.pressed_home(self, before: Slab, after: Slab) -> Bool {
  sole = @sole(before, @nearby_cells())
  rim = @rim(before, @nearby_cells(), sole)
  moved_evenly(before, after, sole, rim)
}

// The cell is under the sole, and yields to it.
spec fn Foot.presses_on(self, slab: Slab, cell: Cell) -> Bool {
  @nearby_cells().has(cell) and @covers(cell) and @pressure > slab.stiffness[cell]
}

// A move that this foot may make: from under it to its rim, by its own pressure.
pub spec fn Foot.pushes(self, from: Cell, to: Cell, pressure: Pressure) -> Bool {
  pressure == @pressure and @covers(from) and @borders(to)
}

pub fn Foot.press(self, edit slab: Slab) {
  claim @displaced_into_rim(old slab, slab)
  claim @pressed_home(old slab, slab)
  claim moved_only_where_beaten(old slab, slab, @pressure)

  cells = @nearby_cells()
  sole = @sole(slab, cells)
  rim = @rim(slab, cells, sole)
  displace(edit slab, sole, rim, @pressure)
  proof losses_balance(old slab.heights, slab.heights)
}

// Presses the paste, and spoils its finish too.
pub fn Foot.tread(self, edit slab: Slab, edit finish: Finish) {
  claim @displaced_into_rim(old slab, slab)
  claim @pressed_home(old slab, slab)
  claim moved_only_where_beaten(old slab, slab, @pressure)
  claim before Slab.shift(_, from, to, _, pressure) { @pushes(from, to, pressure) }
  claim finish.water == old finish.water
  claim every cell in 0..cell_count {
    if @covers(cell) and @pressure > slab.stiffness[cell] {
      finish.gravel[cell] >= (old finish.gravel)[cell]
    } else {
      finish.gravel[cell] == (old finish.gravel)[cell]
    }
  }

  claim every cell in 0..cell_count {
    finish.has_grip(cell) == ((old finish).has_grip(cell) and not @presses_on(slab, cell))
  }

  @press(edit slab)
  for cell in @nearby_cells() {
    if not @covers(cell) { continue }
    finish.flatten(slab, cell, @pressure)
    if @depth >= skin_depth { finish.scuff(slab, cell, @pressure) }
  }
}

// The height of each cell that this foot can change.
pub fn Foot.heights_nearby(self, slab: Slab) -> List<CellHeight> {
  @nearby_cells().map(cell => CellHeight { cell, height: slab.heights[cell] })
}

fn Foot.nearby_cells(self) -> List<Cell> {
  grid.cells_near(@at, @outline.reach * @scale + @rim_width)
}

fn Foot.covers(self, cell: Cell) -> Bool { @distance(cell) < 0 }

fn Foot.borders(self, cell: Cell) -> Bool { 0 <= @distance(cell) < @rim_width }

// The outline is widened a little, so that a cell that it only partly covers still sinks.
fn Foot.distance(self, cell: Cell) -> F32 { @outline.distance(@place_of(cell)) * @scale - 0.4 }

// Where a cell is in the outline's own coordinates.
fn Foot.place_of(self, cell: Cell) -> Vec2 {
  offset = (grid.center(cell) - @at) / @scale
  vec2(offset.dot(@facing), @facing.cross(offset))
}

fn Foot.sole(self, slab: Slab, cells: [Cell]) -> List<Portion> {
  claim every dent in result {
    @covers(dent.cell) and dent.amount <= slab.heights[dent.cell]
  }

  claim all_yield(slab, result, @pressure)
  claim if grid.are_in_order(cells) { are_in_order(result) }
  claim every cell in cells {
    if @covers(cell) { result.has(Portion { cell, amount: @sinking(slab, cell) }) }
  }

  cells.filter(cell => @covers(cell)).map(cell => Portion { cell, amount: @sinking(slab, cell) })
}

// A foot sinks less near its edge, in stiff paste, and where it's already down among the gravel.
fn Foot.sinking(self, slab: Slab, cell: Cell) -> Height {
  claim result == 0 or @pressure > slab.stiffness[cell]

  shape = smoothstep(0.2, -1.9, @distance(cell)) * @outline.relief(@place_of(cell))
  room = smoothstep(-26_000, -6000, F32(slab.excess(cell)))
  min(paste(@depth * shape * room * slab.give(cell, @pressure)), slab.heights[cell])
}

// Shares the displaced paste among the cells around the foot.
fn Foot.rim(self, slab: Slab, cells: [Cell], sole: [Portion]) -> List<Portion> {
  claim every mound in result {
    @borders(mound.cell) and mound.amount <= highest - slab.heights[mound.cell]
  }

  claim all_yield(slab, result, @pressure)
  claim if grid.are_in_order(cells) { are_in_order(result) }

  around = cells.filter(cell => @borders(cell))
  var room: F32 = 0.001
  for cell in around { room += @swelling(slab, cell) }
  crest = min(F32(paste_in(sole)) / room, tallest_rim)
  around.map(cell => {
    headroom = highest - slab.heights[cell]
    Portion { cell, amount: min(part_of(crest, @swelling(slab, cell)), headroom) }
  })
}

// This rounds up, so that the rim has room for all that's displaced.
fn part_of(crest: F32, swelling: F32) -> Height {
  claim if swelling == 0 or swelling.is_nan() { result == 0 }

  prove if swelling == 0 or swelling.is_nan() { not (crest * swelling > 0) }
  paste((crest * swelling).ceil())
}

// A rim rises steeply beside the foot, and falls away gently.
fn Foot.swelling(self, slab: Slab, cell: Cell) -> F32 {
  claim @pressure > slab.stiffness[cell] or result == 0 or result.is_nan()

  outward = @distance(cell) / @rim_width
  smoothstep(-0.06, 0.32, outward) * smoothstep(1, 0.25, outward) * slab.give(cell, @pressure)
}

// All the paste that's missing from the cells that are lower afterward. With its arguments swapped,
// it's all that has appeared in the cells that are higher.
spec fn lost(before: [Height], after: [Height]) -> Int {
  if before.is_empty() or after.is_empty() { return 0 }
  max(before[0] - after[0], 0) + lost(before[1..], after[1..])
}

proof fn losses_balance(before: [Height], after: [Height]) {
  require before.size == after.size
  claim lost(before, after) - lost(after, before)
    == before.sum(height => Int(height)) - after.sum(height => Int(height))

  if not before.is_empty() { losses_balance(before[1..], after[1..]) }
}
