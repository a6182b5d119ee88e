// A bicycle wobbles down the whole path. Its back wheel cuts the corners of the front one's track,
// so it leaves two grooves that weave in and out of each other.
import shading { Vec2, sin, vec2 }
import ../cement/footprint { Foot, gained_only }
import ../cement/grid
import ../cement/outlines { tread_length }
import ../cement/slab { Pressure }
import ./places

pub const wheelbase: F32 = 100
pub const pressure: Pressure = 90_000
const speed: F32 = 150
const farthest: F32 = places.offstage.x + 2 * wheelbase

// `tracked_to` is where the last piece of its track ended.
pub data Wheel { at: Vec2, tracked_to: Vec2, heading: Vec2 }

// `way` is 1 for a ride to the right, and -1 for one to the left. `rider` says who is riding.
pub type Bicycle {
  pub readonly front: Wheel,
  pub readonly back: Wheel,
  pub readonly rider: Size,
  way: F32,
  lane: F32,
}

pub fn Bicycle.new(rider: Size, lane: F32) -> Bicycle {
  way: F32 = if rider % 2 == 0 { 1 } else { -1 }
  (start, heading) = (vec2(grid.size.x / 2 - farthest * way, lane), vec2(way, 0))
  behind = start - heading * wheelbase
  Bicycle {
    front: Wheel { at: start, tracked_to: start, heading },
    back: Wheel { at: behind, tracked_to: behind, heading },
    rider,
    way,
    lane,
  }
}

pub fn Bicycle.has_left(self) -> Bool { (@front.at.x - grid.size.x / 2) * @way > farthest }

pub fn Bicycle.step(edit self, seconds: F32, edit footfalls: List<Foot>) {
  claim gained_only(old footfalls, footfalls, :tire, pressure)

  x = @front.at.x + @way * speed * seconds
  @front.roll_to(vec2(x, @lane + sin(x / 83 + @lane) * 17 + sin(x / 37) * 6), edit footfalls)
  frame = (@front.at - @back.at).normalize_or_zero() * wheelbase
  @back.roll_to(@front.at - frame, edit footfalls)
}

fn Wheel.roll_to(edit self, at: Vec2, edit footfalls: List<Foot>) {
  @heading = (at - @at).normalize_or_zero()
  @at = at
  while (at - @tracked_to).length() >= tread_length {
    facing = (at - @tracked_to).normalize_or_zero()
    middle = @tracked_to + facing * (tread_length / 2)
    footfalls.push(Foot { outline: :tire, at: middle, facing, depth: 6000, pressure })
    @tracked_to += facing * tread_length
  }
}
