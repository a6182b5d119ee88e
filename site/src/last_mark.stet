// Keeps the last mark, for as long as there's a chance to undo it.
import ./cement/grid { cell_count }
import ./cement/mark { Mark }
import ./cement/slab { CellHeight, Height, Slab }

// Why an Undo changed nothing. It's kept for this many steps, so that the advice can be read.
pub type Refusal = no_mark | has_set
const refusal_steps = 180

// `is_growing` says that the mark is from the latest press, which adds to it until it lifts.
pub type LastMark {
  pub readonly mark: Mark? = none,
  pub readonly is_growing: Bool = false,
  pub readonly refusal: Refusal? = none,
  refusal_steps_left: Int = 0,
}
  claim @mark is not none or not @is_growing

pub fn LastMark.new() -> LastMark { LastMark {} }

pub fn LastMark.begin_press(edit self) { (@is_growing, @refusal) = (false, none) }

pub fn LastMark.forget(edit self) { (@mark, @is_growing) = (none, false) }

// A press only takes the last mark's place once it has changed a height.
pub fn LastMark.record(edit self, before: [Height], after: [Height]) {
  require before.size == cell_count and after.size == cell_count

  if after == before { return }
  if not @is_growing { (@mark, @is_growing) = (Mark(before), true) }
  if edit @mark is some(mark) { mark.extend(before, after) }
}

pub fn LastMark.keep_print(edit self, before: [CellHeight], slab: Slab) {
  if edit @mark is some(mark) { mark.keep_print(before, slab) }
}

pub fn LastMark.take_back(edit self, edit slab: Slab) {
  mark = @mark else return @refuse(:no_mark)
  if mark.take_back(edit slab) { @forget() } else { @refuse(:has_set) }
}

fn LastMark.refuse(edit self, reason: Refusal) {
  (@refusal, @refusal_steps_left) = (reason, refusal_steps)
}

pub fn LastMark.step(edit self) {
  if @refusal_steps_left > 0 { @refusal_steps_left -= 1 } else { @refusal = none }
}
