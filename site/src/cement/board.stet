// A straight board, held level with the forms. It shaves off whatever stands higher, rolls that
// along in front of it, and lets it drop into the hollows.
import shading { Vec2, noise, vec2 }
import ./finish { Finish, Share, same_skin, was_worked }
import ./grid { Cell }
import ./slab { Pressure, Slab, moved_only_where_beaten, paste }

pub const half_length: F32 = 46
pub const pressure: Pressure = 72_000
const effort: Share = 450

// How far the board moves for each call of `drag`.
pub const stride: F32 = 2

// Each part is a rectangle, given by how far it reaches from its middle: along the heading, and
// then across it. The roll begins at the blade's front edge.
const blade_reach: Vec2 = vec2(stride, half_length)
const roll_reach: Vec2 = vec2(7, half_length)
const blade_to_roll: F32 = blade_reach.x + roll_reach.x

// How far ahead of a cell its shavings land. The least just clears the blade, and the rest were
// chosen by eye, for a round roll. A hollow is filled in this order, nearest first.
const shaving_distances: [F32] = [4, 5, 6, 7, 9, 10]

// A pass of the back edge only moves a third of each step, so it makes several. With one fewer than
// this, board.tests finds a comb.
const wiping_passes = 4

data Offset { right: i32, down: i32 }

// An offset that follows the heading only ever pairs cells in the same line, which would leave
// stripes. So the paste is also evened out with the next column and the next row.
const next_column = Offset { right: 1, down: 0 }
const next_row = Offset { right: 0, down: 1 }

pub fn drag(edit slab: Slab, edit finish: Finish, at: Vec2, heading: Vec2) {
  // The claims write out their own rectangles, so that they check those above.
  spec under = grid.cells_in_rectangle(at, heading, vec2(stride, half_length))
  spec rolling = grid.cells_in_rectangle(at + heading * 9, heading, vec2(7, half_length))
  claim moved_only_where_beaten(old slab, slab, pressure)
  claim before Slab.shift(_, from, to, _, _) {
    under.has(from) or under.has(to) or rolling.has(from) or rolling.has(to)
  }

  claim every cell in 0..grid.cell_count {
    if under.has(cell) and pressure > slab.stiffness[cell] {
      was_worked(old finish, finish, cell, effort)
    } else {
      same_skin(old finish, finish, cell)
    }
  }

  blade = grid.cells_in_rectangle(at, heading, blade_reach)
  shave_and_fill(edit slab, edit finish, blade, at, heading)
  wipe_with_back_edge(edit slab, blade, at, heading)
  tumble_roll(edit slab, at, heading)
}

// The blade levels each cell under it, works its skin, and leaves the wood's grain there.
fn shave_and_fill(edit slab: Slab, edit finish: Finish, blade: [Cell], at: Vec2, heading: Vec2) {
  ahead = shaving_distances.map(distance => Offset(heading * distance))
  for cell in blade {
    if slab.excess(cell) > 0 { shave(edit slab, cell, ahead) } else { fill(edit slab, cell, ahead) }
    finish.work(slab, cell, effort, pressure)
    grain = noise(vec2(heading.cross(grid.center(cell) - at) * 0.55, 0.5))
    finish.scratch(slab, cell, grain * 2 - 1, pressure)
  }
}

// What the roll has no room for slips under the board, a stride at a time. The back edge wipes that
// into a plain ridge, where it would otherwise lie like the teeth of a comb.
fn wipe_with_back_edge(edit slab: Slab, blade: [Cell], at: Vec2, heading: Vec2) {
  back_edge = blade.filter(cell => heading.dot(grid.center(cell) - at) < 0)
  for offset in [next_column, next_row] {
    for cell in back_edge { even_out(edit slab, cell, offset, at, heading) }
  }

  // These passes come last, since they join this stride's paste to the ridge that's behind it.
  behind = Offset(heading * -1)
  for _ in 0..wiping_passes {
    for cell in back_edge { even_out(edit slab, cell, behind, at, heading) }
  }
}

// The roll evens out as it turns over, so a heap at one end can feed a hollow at the other.
fn tumble_roll(edit slab: Slab, at: Vec2, heading: Vec2) {
  // Paste first goes three cells along the board, so that it travels quickly. The two neighbors
  // then smooth what that skipped, and last it rolls a stride forward, which rounds the roll.
  along_the_board = Offset(heading.perpendicular() * 3)
  offsets = [along_the_board, next_column, next_row, Offset(heading * stride)]
  for cell in grid.cells_in_rectangle(at + heading * blade_to_roll, heading, roll_reach) {
    for offset in offsets { even_out(edit slab, cell, offset, at, heading) }
  }
}

fn Offset.new(span: Vec2) -> Offset {
  Offset {
    right: i32(span.x.round().to_int_clamped(-99, 99)),
    down: i32(span.y.round().to_int_clamped(-99, 99)),
  }
}

fn shave(edit slab: Slab, cell: Cell, ahead: [Offset]) {
  portion = paste(F32(slab.excess(cell)) * slab.give(cell, pressure) / F32(ahead.size))
  for offset in ahead {
    front = grid.neighbor(cell, offset.right, offset.down) else continue
    slab.shift(cell, front, portion, pressure)
  }
}

// Only paste that stands above the forms is taken, so filling one hollow never digs another.
fn fill(edit slab: Slab, cell: Cell, ahead: [Offset]) {
  for offset in ahead {
    front = grid.neighbor(cell, offset.right, offset.down) else continue
    wanted = min(-slab.excess(cell), slab.excess(front))
    slab.shift(front, cell, paste(F32(wanted) * slab.give(cell, pressure)), pressure)
  }
}

// Moves a third of the difference between what two cells have above the forms, from the higher to
// the lower. None goes past the board's ends.
fn even_out(edit slab: Slab, cell: Cell, offset: Offset, at: Vec2, heading: Vec2) {
  other = grid.neighbor(cell, offset.right, offset.down) else return
  if heading.cross(grid.center(other) - at).abs() > half_length { return }
  step = max(slab.excess(cell), 0) - max(slab.excess(other), 0)
  slab.trade(cell, other, step / 3, pressure)
}
