// How the job is going.
import ./finish { Finish }
import ./grid { Cell, cell_count }
import ./slab { Height, Slab, fully_set, level }

// The most that a good cell may be off the forms' level or its neighbor's, in micrometers.
const level_tolerance = 1500
const step_tolerance = 250
const most_gravel = 3000

// Each is a percentage of the path, rounded down.
pub data Survey { level: Int = 0, smooth: Int = 0, grip: Int = 0, set: Int = 0 }

pub fn Survey.of(slab: Slab, finish: Finish) -> Survey {
  Survey {
    level: percent(cell => standing_of(slab.heights[cell]) == :level),
    smooth: percent(cell => finish.gravel[cell] <= most_gravel and is_even(slab, cell)),
    grip: percent(cell => finish.has_grip(cell)),
    set: percent(cell => slab.stiffness[cell] == fully_set),
  }
}

pub type Standing = too_low | level | too_high

// The Level gauge and Inspect's shader share this.
pub fn standing_of(height: Height) -> Standing {
  if height > level + level_tolerance { return :too_high }
  if height < level - level_tolerance { :too_low } else { :level }
}

pub fn percent(counts: fn(Cell) -> Bool) -> Int {
  var count = 0
  for cell in 0..cell_count {
    if counts(cell) { count += 1 }
  }

  count * 100 / cell_count
}

fn is_even(slab: Slab, cell: Cell) -> Bool {
  (right, below) = (grid.neighbor(cell, 1, 0) else cell, grid.neighbor(cell, 0, 1) else cell)
  (slab.heights[cell] - slab.heights[right]).abs() <= step_tolerance
    and (slab.heights[cell] - slab.heights[below]).abs() <= step_tolerance
}
