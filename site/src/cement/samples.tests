// Paste for tests to work on. Each stiffness is the one that the paste ends up with.
import ./finish { Finish, whole }
import ./grid { cell_count }
import ./pour
import ./slab { Slab, greatest_pressure }

pub fn stiffen_to(edit slab: Slab, stiffness: Int) {
  for cell in 0..cell_count { slab.stiffen(cell, i32(stiffness) - slab.stiffness[cell]) }
}

pub fn level_paste(stiffness: Int) -> Slab {
  var slab = Slab()
  stiffen_to(edit slab, stiffness)
  slab
}

// This has the heaps and hollows of the first afternoon's pour.
pub fn lumpy_paste(stiffness: Int) -> Slab {
  var slab = pour.pour(1)
  stiffen_to(edit slab, stiffness)
  slab
}

// A skin whose gravel has all been sunk, and which has dried until this much water is left.
pub fn troweled(water: Int = 0) -> Finish {
  var finish = Finish()
  slab = Slab()
  for cell in 0..cell_count {
    finish.work(slab, cell, whole, greatest_pressure)
    finish.dry(cell, finish.water[cell] - i32(water))
  }

  finish
}
