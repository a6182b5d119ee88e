// The paste stiffens as the day goes by: quickly in the sun, and slowly in shade or under water.
import shading { mix }
import ../sky { Sky }
import ./finish { Finish, share }
import ./grid { columns, rows }
import ./slab { Slab, fully_set, never_softens }

// How many seconds dry paste takes to set, and a full film of water to dry.
const sets_in_sun: F32 = 135
const sets_in_shade: F32 = 215
const dries_in_sun: F32 = 22
const dries_in_shade: F32 = 45

pub fn cure_row(edit slab: Slab, edit finish: Finish, row: Int, sky: Sky, seconds: F32) {
  require 0 <= row < rows
  claim never_softens(old slab, slab)
  claim slab.heights == old slab.heights and finish.gravel == old finish.gravel
  claim finish.grip == old finish.grip
  claim every cell in 0..grid.cell_count {
    if row * columns <= cell < (row + 1) * columns {
      finish.water[cell] <= (old finish.water)[cell]
    } else {
      slab.stiffness[cell] == (old slab.stiffness)[cell]
        and finish.water[cell] == (old finish.water)[cell]
    }
  }

  for cell in row * columns..(row + 1) * columns {
    shade = sky.shade(grid.center(cell))
    setting = seconds / mix(sets_in_sun, sets_in_shade, shade) * (1 - 0.5 * finish.wetness(cell))
    slab.stiffen(cell, i32((setting * F32(fully_set)).to_int_clamped(0, fully_set)))
    finish.dry(cell, share(seconds / mix(dries_in_sun, dries_in_shade, shade)))
  }
}
