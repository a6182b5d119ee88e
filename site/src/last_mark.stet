// Keeps the last mark, for as long as there's a chance to undo it.
import ./cement/grid { cell_count }
import ./cement/mark { Mark }
import ./cement/slab { CellHeight, Height, Slab }
import ./notice { Notice }

// What pressing a tool means for Undo. It may make a mark, or end the chance to undo the last one.
pub type UndoRule = marks | ends_chance | neither

// Why an Undo changed nothing.
pub type Refusal = no_mark | has_set

// `is_growing` says that the mark is from the latest press, which adds to it until it lifts.
pub type LastMark {
  pub readonly mark: Mark? = none,
  pub readonly is_growing: Bool = false,
  pub readonly refusal: Notice<Refusal> = Notice(),
}
  claim @mark is not none or not @is_growing

pub fn LastMark.new() -> LastMark { LastMark {} }

// A tool is about to work the paste. If it can make a mark, this returns the heights for `record`
// to compare with afterward. They aren't copied for any other tool.
pub fn LastMark.prepare(
  edit self,
  rule: UndoRule,
  is_new_press: Bool,
  slab: Slab,
) -> List<Height>? {
  if is_new_press {
    @is_growing = false
    @refusal.clear()
  }

  if rule == :ends_chance { @forget() }
  if rule == :marks { slab.heights } else { none }
}

fn LastMark.forget(edit self) { (@mark, @is_growing) = (none, false) }

// A press only takes the last mark's place once it has changed a height.
pub fn LastMark.record(edit self, before: [Height], after: [Height]) {
  require before.size == cell_count and after.size == cell_count

  if after == before { return }
  if not @is_growing { (@mark, @is_growing) = (Mark(before), true) }
  if edit @mark is some(mark) { mark.extend(before, after) }
}

pub fn LastMark.keep_print(edit self, before: [CellHeight], slab: Slab) {
  if edit @mark is some(mark) { mark.keep_print(before, slab) }
}

pub fn LastMark.take_back(edit self, edit slab: Slab) {
  mark = @mark else return @refusal.post(:no_mark)
  if mark.take_back(edit slab) { @forget() } else { @refusal.post(:has_set) }
}

pub fn LastMark.step(edit self) { @refusal.step() }
