// A steel trowel. It bears down on a small patch, so it works paste that's too stiff for the board.
// It rubs out prints and closes the surface, but hardly changes a broad lump.
import shading { Vec2, noise, smoothstep, vec2 }
import ./finish { Finish, same_skin, share, was_worked }
import ./grid { Cell }
import ./slab { Pressure, Slab, moved_only_where_beaten }

pub const radius: F32 = 25
pub const pressure: Pressure = 97_000

// How far the trowel moves for each call of `rub`.
pub const stride: F32 = 5

// The share of the gravel that one rub sinks, at full effort.
const sinking_rate: F32 = 0.08

pub fn rub(edit slab: Slab, edit finish: Finish, at: Vec2, heading: Vec2) {
  spec under = grid.cells_near(at, radius)
  claim moved_only_where_beaten(old slab, slab, pressure)
  claim before Slab.shift(_, from, to, _, _) { under.has(from) or under.has(to) }
  claim every cell in 0..grid.cell_count {
    if under.has(cell) and pressure > slab.stiffness[cell] {
      was_worked(old finish, finish, cell, share(effort_on(old slab, cell, at) * sinking_rate))
    } else {
      same_skin(old finish, finish, cell)
    }
  }

  for cell in grid.cells_near(at, radius) {
    offset = grid.center(cell) - at
    effort = effort_on(slab, cell, at)
    blend(edit slab, cell, grid.neighbor(cell, 1, 0), effort * 0.2)
    blend(edit slab, cell, grid.neighbor(cell, 0, 1), effort * 0.2)
    blend(edit slab, cell, grid.neighbor(cell, -5, 0), effort * 0.1)
    blend(edit slab, cell, grid.neighbor(cell, 0, -5), effort * 0.1)
    finish.work(slab, cell, share(effort * sinking_rate), pressure)

    // The same part of the blade always leaves the same line, so a curved stroke leaves arcs.
    finish.scratch(
      slab,
      cell,
      (noise(vec2(heading.cross(offset) * 0.4, 7.5)) - 0.5) * 0.7,
      pressure,
    )
  }
}

// The trowel does less toward its edge, and in stiff paste.
fn effort_on(slab: Slab, cell: Cell, at: Vec2) -> F32 {
  smoothstep(radius, radius * 0.65, (grid.center(cell) - at).length())
    * slab.give(cell, pressure).sqrt()
}

// Moves a share of the difference between two cells from the higher to the lower.
fn blend(edit slab: Slab, cell: Cell, neighbor: Cell?, rate: F32) {
  other = neighbor else return
  amount = F32(slab.heights[cell] - slab.heights[other]) * rate
  slab.trade(cell, other, i32(amount.to_int_clamped(-20_000, 20_000)), pressure)
}
