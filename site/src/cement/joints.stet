// The path shrinks as it sets. It parts neatly at its joints, and cracks if they're too far apart.
import ./grid { cell_count, columns, rows }
import ./slab { Height, level }

// A joint is a column that has this many cells, this many micrometers or more below the forms.
const least_cells = 162
const least_depth = 5000

// Whether each column is a joint.
pub fn joints_in(heights: [Height]) -> List<Bool> {
  require heights.size == cell_count
  claim result.size == columns
  claim every column in 0..columns { result[column] == (deep_cells(heights, column, rows) >= 162) }

  List.filled_by(columns, column => is_joint(heights, column))
}

fn is_joint(heights: [Height], column: Int) -> Bool {
  require heights.size == cell_count and 0 <= column < columns
  claim result == (deep_cells(heights, column, rows) >= 162)

  var deep = 0
  for row in 0..rows {
    if heights[row * columns + column] <= level - least_depth { deep += 1 }
  }

  deep >= least_cells
}

// How many of a column's cells, above row `end`, lie 5 mm or more below the forms.
spec fn deep_cells(heights: [Height], column: Int, end: Int) -> Int {
  if end <= 0 or end > rows or not 0 <= column < columns or heights.size != cell_count { return 0 }
  is_deep = level - heights[(end - 1) * columns + column] >= 5000
  deep_cells(heights, column, end - 1) + (if is_deep { 1 } else { 0 })
}

// The columns where a path of these heights cracks, from left to right.
pub fn cracks_in(heights: [Height]) -> List<Int> {
  require heights.size == cell_count
  claim result.size == cracks_up_to(joints_in(heights), columns)
  claim every crack in result {
    0 <= crack < columns and deep_cells(heights, crack, rows) < 162
  }

  cracks_between(joints_in(heights))
}

pub fn cracks_between(joints: [Bool]) -> List<Int> {
  require joints.size == columns
  claim result.size == cracks_up_to(joints, columns)
  claim every crack in result { 0 <= crack < columns and not joints[crack] }

  var cracks = List<Int>(), start = 0
  for end in 0..=columns {
    invariant every crack in cracks { 0 <= crack < columns and not joints[crack] }
    invariant every column in start..min(end, columns) { not joints[column] }
    invariant if end <= columns {
      panel_up_to(joints, end) == end - start
        and cracks_up_to(joints, end) == cracks.size + cracks_in_panel(end - start)
    } else {
      cracks_up_to(joints, columns) == cracks.size
    }

    if end < columns and not joints[end] { continue }
    length = end - start
    count = cracks_in_panel(length)
    for part in 1..=count { cracks.push(start + length * part / (count + 1)) }
    start = end + 1
  }

  cracks
}

table cracks_in_panel(length: Int) -> Int {
  0..=200   => 0
  201..=400 => 1
  else      => 2
}

// How many columns there are between the last joint and `end`.
spec fn panel_up_to(joints: [Bool], end: Int) -> Int {
  if end <= 0 or end > joints.size or joints[end - 1] {
    0
  } else {
    panel_up_to(joints, end - 1) + 1
  }
}

// A panel gains one crack with its 201st column, and another with its 401st.
spec fn cracks_up_to(joints: [Bool], end: Int) -> Int {
  if end <= 0 { return 0 }
  length = panel_up_to(joints, end)
  cracks_up_to(joints, end - 1) + (if length == 201 or length == 401 { 1 } else { 0 })
}

// However the joints lie, more of them never make more cracks.
pub proof fn another_joint_never_adds_a_crack(fewer: [Bool], more: [Bool]) {
  require fewer.size == columns and more.size == columns
  require every column in 0..columns { more[column] or not fewer[column] }
  claim cracks_between(more).size <= cracks_between(fewer).size

  stays_behind(fewer, more, columns)
}

// Up to any column, the path with more joints has no more cracks, and is no nearer its next one.
proof fn stays_behind(fewer: [Bool], more: [Bool], end: Int) {
  require fewer.size == columns and more.size == columns and 0 <= end <= columns
  require every column in 0..columns { more[column] or not fewer[column] }

  spec (long, short) = (panel_up_to(fewer, end), panel_up_to(more, end))
  spec spared = cracks_up_to(fewer, end) - cracks_up_to(more, end)
  claim 0 <= short <= long <= end and spared >= 0
  claim spared > 0 or short - 200 * cracks_in_panel(short) <= long - 200 * cracks_in_panel(long)

  decreases end

  if end > 0 { stays_behind(fewer, more, end - 1) }
}
