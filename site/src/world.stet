// One afternoon's work. Nothing here needs a GPU, so the path outlasts losing one.
import shading { Vec2 }
import ./cement/curing
import ./cement/finish { Finish }
import ./cement/grid
import ./cement/pour
import ./cement/puddles { Puddles }
import ./cement/slab { Slab }
import ./sky { Sky }
import ./visitors/street { Street }
import ./worker { Tool, Worker }

pub const step_seconds = 1.0 / 60.0

// The paste changes slowly, so each step only tends one row in this many.
const slumping_turns = 12
const curing_turns = 36

// How many times faster the rest of the afternoon goes once the player has called it a day.
const hurried_pace: F32 = 30

// `time` is the seconds that have been played, and `day` runs ahead of it when it's hurried.
pub type World {
  pub readonly slab: Slab,
  pub readonly finish: Finish,
  pub readonly street: Street,
  pub readonly worker: Worker = Worker(),
  pub readonly puddles: Puddles? = none,
  pub readonly time: F32 = 0,
  is_hurried: Bool = false,
  day: F32 = 0,
  steps: Size = 0,
}

// A few seconds have already passed, so that the first picture has a dog and its prints.
pub fn World.new(seed: Int) -> World {
  var world = World { slab: pour.pour(seed), finish: Finish(), street: Street(seed) }
  for _ in 0..180 { world.step() }
  world
}

pub fn World.sky(self) -> Sky { Sky.at(@day) }

pub fn World.take_up(edit self, tool: Tool) { @worker.tool = tool }

pub fn World.point(edit self, at: Vec2, is_pressed: Bool) {
  is_tossing = @worker.tool == :ball and is_pressed and not @worker.is_pressing
  @worker.follow(at, is_pressed, edit @slab, edit @finish)
  if is_tossing { @street.toss_ball(at, @worker.heading) }
}

pub fn World.call_it_a_day(edit self) { @is_hurried = true }

pub fn World.step(edit self) {
  pace: F32 = if @is_hurried and @sky().cloud < 0.5 and @puddles is none { hurried_pace } else { 1 }
  @steps += 1
  @time += step_seconds
  @day += step_seconds * pace
  @worker.step()
  @street.make_way(@worker)
  for foot in @street.step(step_seconds) { foot.tread(edit @slab, edit @finish) }
  if @sky().phase == :afternoon {
    if not @is_hurried { @street.admit_visitors(step_seconds, @worker) }
    @settle(step_seconds * pace)
  } else if @puddles is none {
    @slab.set_for_good()
    @puddles = Puddles.on(@slab.heights)
  }
}

fn World.settle(edit self, seconds: F32) {
  sky = @sky()
  for row in @steps % slumping_turns..grid.rows by slumping_turns {
    pour.slump_row(edit @slab, row)
  }

  for row in @steps % curing_turns..grid.rows by curing_turns {
    curing.cure_row(edit @slab, edit @finish, row, sky, seconds * F32(curing_turns))
  }
}
