// The skin of the slab: its gravel, its water, its grip and the marks of tools.
import ./grid { Cell, cell_count }
import ./slab { Pressure, Slab, Stiffness, fully_set }

pub const whole = 10_000
pub type Share = i32 where 0 <= it <= whole

// A Bool, as 0 or 1. A list of real Bools takes ten times as long to send to the GPU.
pub type Flag = i32 where 0 <= it <= 1

pub const broom_pressure: Pressure = 95_000

// What a broom would find. Paste is ready once it's this stiff, if it has no more than this water.
pub type Readiness = too_soft | too_wet | ready | too_hard
const stiff_enough = 60_000
const dry_enough = whole / 10

// A streak is a scratch that's too fine to count as height, from -1 to 1. `bristles` says how far
// along the broom's head each cell was when it was swept, from which its ridges are drawn.
pub type Finish {
  pub readonly gravel: List<Share>,
  pub readonly water: List<Share>,
  pub readonly streaks: List<F32>,
  pub readonly grip: List<Flag>,
  pub readonly bristles: List<F32>,
}
  where gravel.size == cell_count
    and water.size == cell_count
    and streaks.size == cell_count
    and grip.size == cell_count
    and bristles.size == cell_count
  // Nothing but the broom gives a cell grip.
  claim every method except [sweep] { gained_no_grip(old self, self) }

pub spec fn gained_no_grip(before: Finish, after: Finish) -> Bool {
  every cell in 0..cell_count { before.has_grip(cell) or not after.has_grip(cell) }
}

pub spec fn same_skin(before: Finish, after: Finish, cell: Cell) -> Bool {
  after.gravel[cell] == before.gravel[cell]
    and after.water[cell] == before.water[cell]
    and after.grip[cell] == before.grip[cell]
}

spec fn changed_only(before: Finish, after: Finish, cell: Cell) -> Bool {
  every other in 0..cell_count { other == cell or same_skin(before, after, other) }
}

pub fn Finish.new() -> Finish {
  claim every cell in 0..cell_count { not result.has_grip(cell) }

  Finish {
    gravel: List.filled(cell_count, whole),
    water: List.filled(cell_count, 0),
    streaks: List.filled(cell_count, 0),
    grip: List.filled(cell_count, 0),
    bristles: List.filled(cell_count, 0),
  }
}

// Working a cell sinks its gravel and wipes out its grip, and water comes up for as long as the
// work goes on.
pub spec fn was_worked(before: Finish, after: Finish, cell: Cell, effort: Share) -> Bool {
  after.gravel[cell] == max(before.gravel[cell] - effort, 0)
    and after.water[cell] == min(before.water[cell] + effort / 3, whole)
    and not after.has_grip(cell)
}

pub fn Finish.work(edit self, slab: Slab, cell: Cell, effort: Share, pressure: Pressure) {
  claim if pressure > slab.stiffness[cell] {
    was_worked(old self, self, cell, effort)
  } else {
    same_skin(old self, self, cell)
  }

  claim changed_only(old self, self, cell) and identical(@streaks, old @streaks)

  if not slab.yields(cell, pressure) { return }
  @gravel[cell] = max(@gravel[cell] - effort, 0)
  @water[cell] = min(@water[cell] + effort / 3, whole)
  @grip[cell] = 0
}

pub spec fn is_ready(slab: Slab, finish: Finish, cell: Cell) -> Bool {
  60 * fully_set <= 100 * slab.stiffness[cell] < 95 * fully_set and 10 * finish.water[cell] <= whole
}

pub fn Finish.readiness(self, slab: Slab, cell: Cell) -> Readiness {
  claim (result == :ready) == is_ready(slab, self, cell)
  claim (result == :too_soft) == (100 * slab.stiffness[cell] < 60 * fully_set)
  claim (result == :too_hard) == (100 * slab.stiffness[cell] >= 95 * fully_set)

  readiness_of(slab.stiffness[cell], @water[cell])
}

// Inspect's shader calls this too, so it marks just the cells that the broom would find ready.
pub fn readiness_of(stiffness: Stiffness, water: Share) -> Readiness {
  if stiffness >= broom_pressure { return :too_hard }
  if stiffness < stiff_enough { return :too_soft }
  if water > dry_enough { :too_wet } else { :ready }
}

// A ready cell gains grip, a hard one is unchanged, and any other is torn.
pub spec fn was_swept(slab: Slab, before: Finish, after: Finish, cell: Cell) -> Bool {
  after.water[cell] == before.water[cell]
    and if is_ready(slab, before, cell) {
      after.has_grip(cell) and after.gravel[cell] == before.gravel[cell]
    } else if 100 * slab.stiffness[cell] >= 95 * fully_set {
      same_skin(before, after, cell)
    } else {
      not after.has_grip(cell) and after.gravel[cell] >= before.gravel[cell]
    }
}

pub fn Finish.sweep(edit self, slab: Slab, cell: Cell, bristle: F32) {
  claim was_swept(slab, old self, self, cell) and changed_only(old self, self, cell)

  match @readiness(slab, cell) {
    :ready => (@grip[cell], @bristles[cell]) = (1, bristle)
    :too_soft | :too_wet => {
      @flatten(slab, cell, broom_pressure)
      @scuff(slab, cell, broom_pressure)
    }
    :too_hard => {}
  }
}

// Even a foot that hardly sinks presses the broom's ridges flat.
pub fn Finish.flatten(edit self, slab: Slab, cell: Cell, pressure: Pressure) {
  claim @has_grip(cell) == (old @has_grip(cell) and pressure <= slab.stiffness[cell])
  claim changed_only(old self, self, cell) and @gravel == old @gravel and @water == old @water

  if slab.yields(cell, pressure) { @grip[cell] = 0 }
}

// A foot breaks through the smooth skin, and bares some of the gravel.
pub fn Finish.scuff(edit self, slab: Slab, cell: Cell, pressure: Pressure) {
  claim @gravel[cell] >= old @gravel[cell] and @water == old @water and @grip == old @grip
  claim pressure > slab.stiffness[cell] or @gravel == old @gravel
  claim changed_only(old self, self, cell)

  @gravel[cell] = max(@gravel[cell], share(0.6 * slab.give(cell, pressure)))
  @scratch(slab, cell, 0, pressure)
}

pub fn Finish.scratch(edit self, slab: Slab, cell: Cell, streak: F32, pressure: Pressure) {
  claim @gravel == old @gravel and @water == old @water and @grip == old @grip
  claim every other in 0..cell_count {
    other == cell or identical(@streaks[other], (old @streaks)[other])
  }

  @streaks[cell] += (streak - @streaks[cell]) * 0.5 * slab.give(cell, pressure)
}

pub fn Finish.dry(edit self, cell: Cell, amount: Share) {
  claim @water[cell] == max(old @water[cell] - amount, 0)
  claim @gravel == old @gravel and @grip == old @grip
  claim changed_only(old self, self, cell) and identical(@streaks, old @streaks)

  @water[cell] = max(@water[cell] - amount, 0)
}

pub fn Finish.has_grip(self, cell: Cell) -> Bool { @grip[cell] == 1 }

pub fn Finish.wetness(self, cell: Cell) -> F32 { F32(@water[cell]) / F32(whole) }

pub fn share(fraction: F32) -> Share { i32((fraction * F32(whole)).to_int_clamped(0, whole)) }
