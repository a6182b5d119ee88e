// One afternoon's work. Nothing here needs a GPU, so the path outlasts losing one.
import shading { Vec2 }
import ./cement/curing
import ./cement/finish { Finish, gained_no_grip }
import ./cement/footprint { Foot }
import ./cement/grid { Cell }
import ./cement/joints
import ./cement/pour
import ./cement/puddles { Puddles }
import ./cement/slab {
  Height, Pressure, Slab, fully_set, greatest_pressure, keeps_what_has_set, moved_only_where_beaten,
  never_softens,
}
import ./last_mark { LastMark }
import ./sky { Sky }
import ./visitors/street { Street }
import ./worker { Tool, Worker, only_sweeping_gave_grip }

pub const step_seconds = 1.0 / 60.0

// The paste changes slowly, so each step or tick only tends one row in this many.
const slumping_turns = 12
const curing_turns = 36

// How many times faster the rest of the afternoon goes once the player has called it a day.
const hurried_pace = 30

// `time` is the seconds that have been played, and `day` runs ahead of it when it's hurried. The
// day passes in `ticks` of one length, and a hurried step has more of them.
pub type World {
  pub readonly slab: Slab,
  pub readonly finish: Finish,
  pub readonly street: Street,
  pub readonly worker: Worker = Worker(),
  pub readonly last_mark: LastMark = LastMark(),
  pub readonly puddles: Puddles? = none,
  pub readonly cracks: List<Int> = [],
  pub readonly time: F32 = 0,
  has_called_it_a_day: Bool = false,
  day: F32 = 0,
  steps: Size = 0,
  ticks: Size = 0,
}
  // Whatever the player or a visitor does, a fully set cell stays set and never changes height.
  claim every method {
    never_softens(old @slab, @slab) and keeps_what_has_set(old @slab, @slab)
  }
  // Only the pointer and the passing of time change the paste, and Undo its heights.
  claim every pub method except [point, step, undo] { identical(@slab, old @slab) }
  claim every pub method except [point, step] { identical(@finish, old @finish) }
  // Time never gives a cell grip.
  claim every pub method except [point] { gained_no_grip(old @finish, @finish) }
  // Only the pointer makes a mark or adds to it, and only it and Undo can end the chance.
  claim every method except [point, undo] { @last_mark.mark?.cells == old @last_mark.mark?.cells }
  // By the time that there are puddles, every cell has set.
  claim @puddles is none or every stiffness in @slab.stiffness { stiffness == fully_set }
  // The puddles are those of the path as it stands.
  claim if @puddles is some(found) and Puddles.on(@slab.heights) returns actual {
    identical(found, actual)
  }
  // The cracks come with the puddles, and follow from the finished heights alone.
  claim @cracks == if @puddles is none { [] } else { joints.cracks_in(@slab.heights) }

// A few seconds have already passed, so that the first picture has a dog and its prints.
pub fn World.new(seed: Int) -> World {
  claim every cell in 0..grid.cell_count { not result.finish.has_grip(cell) }

  var world = World { slab: pour.pour(seed), finish: Finish(), street: Street(seed) }
  for _ in 0..180 { world.step() }
  world
}

pub fn World.sky(self) -> Sky { Sky.at(@day) }

pub fn World.take_up(edit self, tool: Tool) { @worker.tool = tool }

pub fn World.point(edit self, at: Vec2, is_pressed: Bool) {
  claim moved_only_where_beaten(old @slab, @slab, old @worker.tool.pressure)
  claim if not is_pressed and not old @worker.is_pressing {
    identical(@slab, old @slab) and identical(@finish, old @finish)
  }

  claim only_sweeping_gave_grip(old @worker.tool, old @slab, @slab, old @finish, @finish)

  // The board and the trowel end the chance to undo. Otherwise the last mark stays until a height
  // changes, and then the mark has just the cells that this press has changed.
  spec continues = old @worker.is_pressing and old @last_mark.is_growing
  claim if (is_pressed or old @worker.is_pressing) and old @worker.tool is :board | :trowel {
    @last_mark.mark is none
  } else if @slab.heights == old @slab.heights {
    identical(@last_mark.mark, old @last_mark.mark)
  } else {
    @last_mark.mark is some(mark)
      and mark.grew_from(if continues { old @last_mark.mark } else { none }, old @slab, @slab)
  }

  is_new_press = is_pressed and not @worker.is_pressing
  is_down = is_pressed or @worker.is_pressing
  before = if is_down { @last_mark.prepare(@worker.tool.undo, is_new_press, @slab) } else { none }
  @worker.follow(at, is_pressed, edit @slab, edit @finish)
  if before is some(heights) { @last_mark.record(heights, @slab.heights) }
  if is_new_press and @worker.tool == :ball { @street.toss_ball(at, @worker.heading) }
}

pub fn World.undo(edit self) {
  // Nothing is rewound but heights, and those only in the mark's own cells.
  claim identical(self, World { ..old self, slab: @slab, last_mark: @last_mark })
  claim moved_only_where_beaten(old @slab, @slab, greatest_pressure)
  claim every cell in 0..grid.cell_count {
    @slab.heights[cell] == (old @slab.heights)[cell]
      or (old @last_mark.mark is some(mark) and mark.cells[cell])
  }

  // A mark is taken back once at most.
  claim @last_mark.mark is none or identical(@slab, old @slab)

  claim if old @worker.is_pressing {
    identical(self, old self)
  } else if old @last_mark.mark is some(mark) and not mark.has_set(old @slab) {
    mark.went_back(old @slab, @slab) and @last_mark.mark is none
  } else {
    identical(@slab, old @slab) and @last_mark.refusal.reason is not none
  }

  if not @worker.is_pressing { @last_mark.take_back(edit @slab) }
}

pub fn World.call_it_a_day(edit self) { @has_called_it_a_day = true }

// A hurry is over once the clouds have come, so that the shower is seen at its own pace.
fn World.is_before_the_clouds(self) -> Bool { @sky().phase == :afternoon and @sky().cloud < 0.5 }

fn World.is_hurried(self) -> Bool { @has_called_it_a_day and @is_before_the_clouds() }

spec fn is_under_a_visitor(from: Cell, to: Cell, pressure: Pressure) -> Bool {
  any Street.step(_, _) returned feet {
    any foot in feet { foot.pushes(from, to, pressure) }
  }
}

pub fn World.step(edit self) {
  // Each move has the pressure of a foot that has just come down there, or of the paste's weight.
  claim before Slab.shift(slab, from, to, amount, pressure) {
    is_under_a_visitor(from, to, pressure) or pour.is_slumping(slab, from, to, amount, pressure)
  }

  claim @steps == old @steps + 1 and World.settle.calls.size == 1 and World.receive_visitors called
  claim World.tick called

  // Only the afternoon can be hurried.
  claim if old @sky().phase != :afternoon { @ticks == old @ticks + 1 }

  // However fast the day goes, no row leaps ahead of its neighbors.
  claim before curing.cure_row(_, _, _, _, seconds) { 0 < seconds < 1 }

  // The shower brings the puddles, and nothing else does.
  claim (@puddles is none) == (old @puddles is none and @sky().phase == :afternoon)

  is_hurried = @is_hurried()
  @steps += 1
  @time += step_seconds

  @worker.step()
  @last_mark.step()
  @receive_visitors()
  @settle()
  @tick()
  if is_hurried {
    for _ in 1..hurried_pace { @tick() }
  }

  if @sky().phase != :afternoon and @puddles is none {
    @slab.set_for_good()
    @puddles = Puddles.on(@slab.heights)
    @cracks = joints.cracks_in(@slab.heights)
  }
}

// Nobody comes out in the rain, but they're back in the evening, when they leave no mark.
fn World.receive_visitors(edit self) {
  claim gained_no_grip(old @finish, @finish)
  claim after Street.step(_, _) returned feet {
    every foot in feet { Foot.tread(foot) called }
  }

  if not @is_hurried() and @sky().cloud < 0.5 { @street.admit_visitors(step_seconds, @worker) }
  @street.make_way(@worker)
  feet = @street.step(step_seconds)
  for index, foot in feet {
    invariant every earlier in 0..index { Foot.tread(feet[earlier]) called }
    invariant @last_mark.mark?.cells == old @last_mark.mark?.cells

    before = foot.heights_nearby(@slab)
    foot.tread(edit @slab, edit @finish)
    @last_mark.keep_print(before, @slab)
  }
}

fn World.settle(edit self) {
  // No row misses its turn to slump.
  claim every row in 0..grid.rows {
    if row % slumping_turns == @steps % slumping_turns { pour.slump_row(row: row) called }
  }

  for row in @steps % slumping_turns..grid.rows by slumping_turns {
    // The prover can find these invariants, but only by a long search.
    invariant @slab.stiffness == old @slab.stiffness and keeps_what_has_set(old @slab, @slab)

    // Each row so far has had its turn.
    invariant every earlier in 0..min(row, grid.rows) {
      if earlier % slumping_turns == @steps % slumping_turns { pour.slump_row(row: earlier) called }
    }

    pour.slump_row(edit @slab, row)
  }
}

fn World.tick(edit self) {
  claim @finish.grip == old @finish.grip

  // No row misses its turn to cure.
  claim @ticks == old @ticks + 1
  claim every row in 0..grid.rows {
    if row % curing_turns == @ticks % curing_turns { curing.cure_row(row: row) called }
  }

  @ticks += 1
  @day += step_seconds
  sky = @sky()
  for row in @ticks % curing_turns..grid.rows by curing_turns {
    // These invariants spare the prover a long search.
    invariant never_softens(old @slab, @slab) and @slab.heights == old @slab.heights
    invariant @finish.grip == old @finish.grip
    invariant every earlier in 0..min(row, grid.rows) {
      if earlier % curing_turns == @ticks % curing_turns { curing.cure_row(row: earlier) called }
    }

    curing.cure_row(edit @slab, edit @finish, row, sky, step_seconds * F32(curing_turns))
  }
}
