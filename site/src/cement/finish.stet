// The skin of the slab: how much gravel shows, how much water lies on it, and the marks of tools.
import ./grid { Cell, cell_count }
import ./slab { Pressure, Slab }

pub const whole = 10_000
pub type Share = i32 where 0 <= it <= whole

// A streak is a scratch that's too fine to count as height, from -1 to 1.
pub type Finish {
  pub readonly gravel: List<Share>,
  pub readonly water: List<Share>,
  pub readonly streaks: List<F32>,
} where gravel.size == cell_count and water.size == cell_count and streaks.size == cell_count

pub spec fn same_gravel_and_water(before: Finish, after: Finish, cell: Cell) -> Bool {
  after.gravel[cell] == before.gravel[cell] and after.water[cell] == before.water[cell]
}

spec fn changed_only(before: Finish, after: Finish, cell: Cell) -> Bool {
  every other in 0..cell_count { other == cell or same_gravel_and_water(before, after, other) }
}

pub fn Finish.new() -> Finish {
  Finish {
    gravel: List.filled(cell_count, whole),
    water: List.filled(cell_count, 0),
    streaks: List.filled(cell_count, 0),
  }
}

// Working a cell sinks its gravel, and water comes up for as long as the work goes on.
pub spec fn was_worked(before: Finish, after: Finish, cell: Cell, effort: Share) -> Bool {
  after.gravel[cell] == max(before.gravel[cell] - effort, 0)
    and after.water[cell] == min(before.water[cell] + effort / 3, whole)
}

pub fn Finish.work(edit self, slab: Slab, cell: Cell, effort: Share, pressure: Pressure) {
  claim was_worked(old self, self, cell, if pressure > slab.stiffness[cell] { effort } else { 0 })
  claim changed_only(old self, self, cell) and identical(@streaks, old @streaks)

  if not slab.yields(cell, pressure) { return }
  @gravel[cell] = max(@gravel[cell] - effort, 0)
  @water[cell] = min(@water[cell] + effort / 3, whole)
}

// A foot breaks through the smooth skin, and bares some of the gravel.
pub fn Finish.scuff(edit self, slab: Slab, cell: Cell, pressure: Pressure) {
  claim @gravel[cell] >= old @gravel[cell] and @water == old @water
  claim pressure > slab.stiffness[cell] or @gravel == old @gravel
  claim changed_only(old self, self, cell)

  @gravel[cell] = max(@gravel[cell], share(0.6 * slab.give(cell, pressure)))
  @scratch(slab, cell, 0, pressure)
}

pub fn Finish.scratch(edit self, slab: Slab, cell: Cell, streak: F32, pressure: Pressure) {
  claim @gravel == old @gravel and @water == old @water
  claim every other in 0..cell_count {
    other == cell or identical(@streaks[other], (old @streaks)[other])
  }

  @streaks[cell] += (streak - @streaks[cell]) * 0.5 * slab.give(cell, pressure)
}

pub fn Finish.dry(edit self, cell: Cell, amount: Share) {
  claim @water[cell] == max(old @water[cell] - amount, 0) and @gravel == old @gravel
  claim changed_only(old self, self, cell) and identical(@streaks, old @streaks)

  @water[cell] = max(@water[cell] - amount, 0)
}

pub fn Finish.wetness(self, cell: Cell) -> F32 { F32(@water[cell]) / F32(whole) }

pub fn share(fraction: F32) -> Share { i32((fraction * F32(whole)).to_int_clamped(0, whole)) }
