// The player's tools, and how the pointer moves them.
import shading { Vec2, direction, vec2 }
import ./cement/board
import ./cement/broom
import ./cement/finish { Finish, Readiness, broom_pressure, gained_no_grip, is_ready }
import ./cement/footprint { Foot }
import ./cement/grid
import ./cement/jointer { Groove }
import ./cement/slab { Pressure, Slab, moved_only_where_beaten }
import ./cement/trowel
import ./last_mark { UndoRule }
import ./notice { Notice }
import ./visitors/ball

// Every tool acts once as it's pressed. As it's dragged, it then acts again at each stride, or does
// no more, or cuts on down the column where it was pressed.
pub type Dragging = repeats | idles | cuts_down

// A tool follows the pointer a `stride` at a time.
pub table Tool | label: Str | pressure: Pressure | stride: F32   | drag: Dragging | undo: UndoRule {
  board        | "Board"    | board.pressure     | board.stride  | :repeats       | :ends_chance
  trowel       | "Trowel"   | trowel.pressure    | trowel.stride | :repeats       | :ends_chance
  stick        | "Stick"    | 94_000             | 1             | :repeats       | :marks
  hand         | "Hand"     | 86_000             | 1             | :idles         | :marks
  ball         | "Ball"     | ball.pressure      | 1             | :idles         | :neither
  jointer      | "Jointer"  | jointer.pressure   | 1             | :cuts_down     | :marks
  broom        | "Broom"    | broom_pressure     | broom.stride  | :repeats       | :neither
}

// A tool trails the pointer by this much, so that a shaky hand doesn't swing it about.
const slack: F32 = 3

pub const hand_scale: F32 = 1.3

const start: Vec2 = vec2(24, 52)

// `aim` is where the tool was last sent, and `at` trails it. `raised` eases from 0, on the paste,
// to 1, in the air. `tear` is why the broom has just torn it.
pub type Worker {
  pub tool: Tool = :board,
  pub readonly aim: Vec2 = start,
  pub readonly at: Vec2 = start,
  pub readonly heading: Vec2 = direction(-0.2),
  pub readonly is_pressing: Bool = false,
  pub readonly raised: F32 = 1,
  pub readonly tear: Notice<Readiness> = Notice(),
  groove: Groove? = none,
}

pub fn Worker.new() -> Worker { Worker {} }

// A tool in the air is drawn just where a press would bring it down.
pub fn Worker.drawn_at(self) -> Vec2 {
  if @is_pressing { @at } else { @aim }
}

// Only the broom gives grip, and only to cells that are ready. It moves no paste and no water.
pub spec fn only_sweeping_gave_grip(
  tool: Tool,
  slab: Slab,
  slab_after: Slab,
  finish: Finish,
  finish_after: Finish,
) -> Bool {
  if tool != :broom { return gained_no_grip(finish, finish_after) }
  identical(slab_after, slab) and every cell in 0..grid.cell_count {
    finish_after.water[cell] == finish.water[cell]
      and (finish.has_grip(cell) or not finish_after.has_grip(cell) or is_ready(slab, finish, cell))
  }
}

// However far the pointer has jumped, the tool goes over all the paste in between.
pub fn Worker.follow(
  edit self,
  pointer: Vec2,
  is_pressed: Bool,
  edit slab: Slab,
  edit finish: Finish,
) {
  claim moved_only_where_beaten(old slab, slab, old @tool.pressure)
  claim @tool == old @tool and @is_pressing == is_pressed

  claim only_sweeping_gave_grip(old @tool, old slab, slab, old finish, finish)

  // The ball only dents the paste later, as a visitor would.
  claim if old @tool == :ball { identical(slab, old slab) }

  // A tool that stays in the air touches nothing.
  claim if not is_pressed and not old @is_pressing {
    identical(slab, old slab) and identical(finish, old finish)
  }

  if @is_pressing and @tool.drag == :cuts_down {
    @cut_to(pointer.y, edit slab, edit finish)
  } else {
    (@aim, @groove) = (pointer, none)
    while (pointer - @at).length() >= @tool.stride + slack {
      invariant only_sweeping_gave_grip(old @tool, old slab, slab, old finish, finish)

      way = (pointer - @at).normalize_or_zero()
      @at += way * @tool.stride
      @turn_toward(way)
      if @is_pressing and @tool.drag == :repeats { @apply(edit slab, edit finish) }
    }
  }

  if is_pressed and not @is_pressing {
    @at = pointer
    @tear.clear()
    @apply(edit slab, edit finish)
  }

  @is_pressing = is_pressed
}

// Both edges of a tool work alike, so one that's pulled back doesn't have to swing around.
fn Worker.turn_toward(edit self, way: Vec2) {
  leading_edge = if @heading.dot(way) < 0 { @heading * -1 } else { @heading }
  @heading = leading_edge.mix(way, 0.16).normalize_or_zero()
}

fn Worker.apply(edit self, edit slab: Slab, edit finish: Finish) {
  claim only_sweeping_gave_grip(old @tool, old slab, slab, old finish, finish)
  claim if old @tool == :ball { identical(slab, old slab) }

  match @tool {
    :board => board.drag(edit slab, edit finish, @at, @heading)
    :trowel => trowel.rub(edit slab, edit finish, @at, @heading)
    :stick => @stick_tip().tread(edit slab, edit finish)
    :hand => @palm().tread(edit slab, edit finish)
    :ball => {}  // It leaves the hand, and the street takes it from there.
    :jointer => @cut_to(@at.y, edit slab, edit finish)
    :broom => if broom.sweep(slab, edit finish, @at, @heading) is some(reason) {
      @tear.post(reason)
    }
  }
}

// The jointer keeps to the column where it was pressed, however the pointer wanders.
fn Worker.cut_to(edit self, y: F32, edit slab: Slab, edit finish: Finish) {
  var groove = @groove else Groove(@at)
  groove.cut_to(y, edit slab, edit finish)
  @at = vec2(groove.x, y)
  (@aim, @groove) = (@at, groove)
}

fn Worker.stick_tip(self) -> Foot {
  Foot { outline: :dot, at: @at, scale: 2.4, rim_width: 3.5, depth: 3600, pressure: @tool.pressure }
}

fn Worker.palm(self) -> Foot {
  Foot {
    outline: :hand,
    at: @at,
    facing: @reach(),
    scale: hand_scale,
    rim_width: 6,
    depth: 6500,
    pressure: @tool.pressure,
  }
}

// The way that the arm points, from someone who kneels at the near side of the path.
pub fn Worker.reach(self) -> Vec2 { direction(-1.57 + (@at.x / grid.size.x - 0.5) * 0.9) }

pub fn Worker.step(edit self) {
  @raised += ((if @is_pressing { 0 } else { 1 }) - @raised) * 0.3
  @tear.step()
}
