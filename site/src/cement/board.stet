// A straight board, held level with the forms. It shaves off whatever stands higher, rolls that
// along in front of it, and lets it drop into the hollows.
import shading { Vec2, noise, vec2 }
import ./finish { Finish, Share, same_skin, was_worked }
import ./grid { Cell }
import ./slab { Pressure, Slab, moved_only_where_beaten, paste }

pub const half_length: F32 = 46
pub const pressure: Pressure = 72_000
const effort: Share = 450

// How far the board moves for each call of `drag`.
pub const stride: F32 = 2

// How far in front of the board the roll of paste lies.
const roll: [F32] = [4, 5, 6, 7, 9, 10]

data Offset { right: i32, down: i32 }

pub fn drag(edit slab: Slab, edit finish: Finish, at: Vec2, heading: Vec2) {
  spec under = grid.cells_in_rectangle(at, heading, vec2(stride, half_length))
  spec rolling = grid.cells_in_rectangle(at + heading * 9, heading, vec2(7, half_length))
  claim moved_only_where_beaten(old slab, slab, pressure)
  claim before Slab.shift(_, from, to, _, _) {
    under.has(from) or under.has(to) or rolling.has(from) or rolling.has(to)
  }

  claim every cell in 0..grid.cell_count {
    if under.has(cell) and pressure > slab.stiffness[cell] {
      was_worked(old finish, finish, cell, effort)
    } else {
      same_skin(old finish, finish, cell)
    }
  }

  ahead = roll.map(distance => Offset(heading * distance))
  cells = grid.cells_in_rectangle(at, heading, vec2(stride, half_length))
  for cell in cells {
    if slab.excess(cell) > 0 { shave(edit slab, cell, ahead) } else { fill(edit slab, cell, ahead) }
    finish.work(slab, cell, effort, pressure)
    grain = noise(vec2(heading.cross(grid.center(cell) - at) * 0.55, 0.5))
    finish.scratch(slab, cell, grain * 2 - 1, pressure)
  }

  // What the roll has no room for slips under the board, a stride at a time. The back edge wipes
  // that into a plain ridge, where it would otherwise lie like the teeth of a comb.
  back_edge = cells.filter(cell => heading.dot(grid.center(cell) - at) < 0)
  behind = Offset(heading * -1)
  for offset in [Offset(vec2(1, 0)), Offset(vec2(0, 1)), behind, behind, behind, behind] {
    for cell in back_edge { tumble(edit slab, cell, offset, at, heading) }
  }

  sideways = [
    Offset(heading.perpendicular() * 3),
    Offset(vec2(1, 0)),
    Offset(vec2(0, 1)),
    Offset(heading * 2),
  ]
  for cell in grid.cells_in_rectangle(at + heading * 9, heading, vec2(7, half_length)) {
    for offset in sideways { tumble(edit slab, cell, offset, at, heading) }
  }
}

fn Offset.new(span: Vec2) -> Offset {
  Offset {
    right: i32(span.x.round().to_int_clamped(-99, 99)),
    down: i32(span.y.round().to_int_clamped(-99, 99)),
  }
}

fn shave(edit slab: Slab, cell: Cell, ahead: [Offset]) {
  portion = paste(F32(slab.excess(cell)) * slab.give(cell, pressure) / F32(ahead.size))
  for offset in ahead {
    front = grid.neighbor(cell, offset.right, offset.down) else continue
    slab.shift(cell, front, portion, pressure)
  }
}

// Only paste that stands above the forms is taken, so filling one hollow never digs another.
fn fill(edit slab: Slab, cell: Cell, ahead: [Offset]) {
  for offset in ahead {
    front = grid.neighbor(cell, offset.right, offset.down) else continue
    wanted = min(-slab.excess(cell), slab.excess(front))
    slab.shift(front, cell, paste(F32(wanted) * slab.give(cell, pressure)), pressure)
  }
}

// The roll evens out as it turns over, so a heap at one end can feed a hollow at the other.
fn tumble(edit slab: Slab, cell: Cell, offset: Offset, at: Vec2, heading: Vec2) {
  other = grid.neighbor(cell, offset.right, offset.down) else return
  if heading.cross(grid.center(other) - at).abs() > half_length { return }
  step = max(slab.excess(cell), 0) - max(slab.excess(other), 0)
  slab.trade(cell, other, step / 3, pressure)
}
