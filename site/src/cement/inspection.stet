// What an inspector would chalk on the path as it stands.
import ./finish { Finish, is_ready }
import ./grid { cell_count, columns }
import ./joints
import ./slab { Slab }
import ./survey { Standing }

pub data Mark { standing: Standing, is_ready: Bool }

// There's a mark for each cell, and the others are columns. The cracks would come in a shower now.
pub data Inspection { marks: List<Mark>, joints: List<Int>, cracks: List<Int> }

pub fn Inspection.of(slab: Slab, finish: Finish) -> Inspection {
  claim result.marks.size == cell_count
  claim every cell in 0..cell_count { result.marks[cell].is_ready == is_ready(slab, finish, cell) }
  claim result.cracks == joints.cracks_in(slab.heights)

  is_joint = joints.joints_in(slab.heights)
  marks = List.filled_by(cell_count, cell => Mark {
    standing: survey.standing(slab, cell),
    is_ready: finish.readiness(slab, cell) == :ready,
  })

  jointed = List.filled_by(columns, column => column).filter(column => is_joint[column])
  Inspection { marks, joints: jointed, cracks: joints.cracks_between(is_joint) }
}
