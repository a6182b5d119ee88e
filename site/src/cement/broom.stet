// A broom, as wide as the board. It moves no paste, and ridges the skin if that's ready for it.
import shading { Vec2, vec2 }
import ./board
import ./finish { Finish, Readiness, same_skin, was_swept }
import ./grid
import ./slab { Slab }

pub const half_length: F32 = board.half_length

// How far the broom moves for each call of `sweep`.
pub const stride: F32 = 2

// Returns why the broom tore the skin, if it did. Given both reasons, that's the commoner one.
pub fn sweep(slab: Slab, edit finish: Finish, at: Vec2, heading: Vec2) -> Readiness? {
  spec under = grid.cells_in_rectangle(at, heading, vec2(stride, half_length))
  claim every cell in 0..grid.cell_count {
    if under.has(cell) {
      was_swept(slab, old finish, finish, cell)
    } else {
      same_skin(old finish, finish, cell)
    }
  }

  // The reason is true of some cell, and there is one whenever a cell is torn.
  claim if result is some(reason) {
    reason is :too_soft | :too_wet
      and any cell in under { old finish.readiness(slab, cell) == reason }
  } else {
    every cell in under { old finish.readiness(slab, cell) is :ready | :too_hard }
  }

  cells = grid.cells_in_rectangle(at, heading, vec2(stride, half_length))
  soft = cells.count(cell => finish.readiness(slab, cell) == :too_soft)
  wet = cells.count(cell => finish.readiness(slab, cell) == :too_wet)
  for cell in cells {
    finish.sweep(slab, cell, heading.cross(grid.center(cell) - at))
  }

  if wet > soft { Readiness.too_wet } else if soft > 0 { Readiness.too_soft } else { none }
}
