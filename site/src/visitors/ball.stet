// A tennis ball, which bounces a few times and dents the paste at each.
import shading { Vec2 }
import ../cement/footprint { Foot, gained_only }
import ../cement/slab { Pressure }

pub const radius: F32 = 5
pub const pressure: Pressure = 70_000
const gravity: F32 = 420

pub data Ball { at: Vec2, velocity: Vec2, altitude: F32 = 7, climb: F32 = 150 }

pub fn Ball.step(edit self, seconds: F32, edit footfalls: List<Foot>) {
  claim gained_only(old footfalls, footfalls, :dot, pressure)

  @climb -= gravity * seconds
  @altitude += @climb * seconds
  @at += @velocity * seconds
  if @altitude > 0 { return }

  if @climb < -30 {
    footfalls.push(Foot { outline: :dot, at: @at, scale: radius, depth: @climb * -40, pressure })
  }

  (@altitude, @climb, @velocity) = (0, @climb * -0.6, @velocity * 0.7)
}
