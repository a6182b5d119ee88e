// A jointer is a plate with a keel, which cuts a straight groove across the path.
import shading { Vec2, vec2 }
import ./finish { Finish }
import ./footprint { Foot }
import ./grid { rows }
import ./slab { Pressure, Slab, moved_only_where_beaten }

pub const pressure: Pressure = 92_000

// One stroke, down the middle of a column. It has cut the rows from `top` up to `end`, and won't
// cut them again, so a hand that wavers leaves an even groove.
pub type Groove { pub readonly x: F32, top: Int, end: Int }

pub fn Groove.new(at: Vec2) -> Groove {
  Groove { x: at.x.floor() + 0.5, top: row_at(at.y), end: row_at(at.y) }
}

pub fn Groove.cut_to(edit self, y: F32, edit slab: Slab, edit finish: Finish) {
  claim moved_only_where_beaten(old slab, slab, pressure)

  // Each move is a footprint's, from under the keel to its rim.
  claim before Slab.shift(_, from, to, _, force) {
    any row: Int { keel(old @x, row).pushes(from, to, force) }
  }

  (top, end) = (min(@top, row_at(y)), max(@end, row_at(y) + 1))
  for row in top..end {
    if not @top <= row < @end { keel(@x, row).tread(edit slab, edit finish) }
  }

  (@top, @end) = (top, end)
}

fn row_at(y: F32) -> Int { y.floor().to_int_clamped(-1, rows) }

// Paste of stiffness 20 holds its walls, and at the path's ends one rim takes most of its paste.
fn keel(x: F32, row: Int) -> Foot {
  Foot {
    outline: :groove,
    at: vec2(x, F32(row) + 0.5),
    facing: vec2(0, 1),
    rim_width: 3.75,
    depth: 10_000,
    pressure,
  }
}
