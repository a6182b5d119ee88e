import ../sky { Sky }
import ./curing
import ./grid { rows }
import ./pour
import ./slab { fully_set }
import ./survey { Survey }

test "the cells that are marked high or low are the ones that Level doesn't count" {
  var slab = Slab()
  slab.shift(0, 1, 1500, fully_set)
  slab.shift(2, 3, 1501, fully_set)
  standings = Inspection.of(slab, Finish()).marks[..4].map(mark => mark.standing)
  expect standings == [:level, :level, :too_low, :too_high]

  level = Inspection.of(pour.pour(1), Finish()).marks.count(mark => mark.standing == :level)
  expect level * 100 / cell_count == Survey.of(pour.pour(1), Finish()).level
}

test "a joint is marked, and the cracks that would come move with it" {
  var slab = Slab()
  expect Inspection.of(slab, Finish()).cracks == [160, 320]
  for row in 0..162 {
    slab.shift(row * columns + 200, row * columns + 205, 5000, fully_set)
  }

  inspection = Inspection.of(slab, Finish())
  expect inspection.joints == [200] and inspection.cracks == [340]
}

test "nothing is ready at the start, and the sunny end is ready before the end under the tree" {
  var slab = pour.pour(1), finish = Finish(), seen = List<(Bool, Bool)>()
  expect Inspection.of(slab, finish).marks.all(mark => not mark.is_ready)
  for second in 0..200 by 10 {
    for row in 0..rows {
      curing.cure_row(edit slab, edit finish, row, Sky.at(F32(second)), 10)
    }

    marks = Inspection.of(slab, finish).marks
    ends = (marks[90 * columns + 40].is_ready, marks[90 * columns + 400].is_ready)
    if seen.last() != ends { seen.push(ends) }
  }

  expect seen == [(false, false), (true, false), (false, true), (false, false)]
}
