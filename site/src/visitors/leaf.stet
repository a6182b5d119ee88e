// A leaf flutters down and presses its shape into paste that's still soft. After a while the breeze
// takes it to the lawn, and the print shows.
import random { Rng }
import shading { Vec2, direction, sin, vec2 }
import ../cement/footprint { Foot, gained_only }
import ../cement/grid
import ../cement/outlines { Outline }
import ../cement/slab { Pressure }
import ./places { between }

pub const pressure: Pressure = 58_000
const falling_speed: F32 = 27
const breeze: Vec2 = vec2(-42, 38)
const resting_seconds: F32 = 7

// `tint` runs from 0 for yellow to 1 for dark red.
pub data Leaf {
  is_maple: Bool,
  tint: F32,
  scale: F32,
  at: Vec2,
  angle: F32,
  altitude: F32 = 0,
  flutter: F32 = 0,
  rested: F32 = 0,
}

pub fn Leaf.lying(edit rng: Rng, at: Vec2) -> Leaf {
  Leaf {
    is_maple: rng.chance(0.7),
    tint: between(edit rng, 0, 1),
    scale: between(edit rng, 0.75, 1.1),
    at,
    angle: between(edit rng, 0, 6.28),
  }
}

// It starts high up and out of sight, as far upwind as will bring it down near `target`.
pub fn Leaf.falling(edit rng: Rng, target: Vec2, seconds: F32 = 8) -> Leaf {
  Leaf { ..Leaf.lying(edit rng, target - breeze * seconds), altitude: falling_speed * seconds }
}

// A leaf that's lying on the path lets go at once.
pub fn Leaf.brush_off(edit self) {
  if @altitude == 0 { @rested = max(@rested, resting_seconds) }
}

pub fn Leaf.step(edit self, seconds: F32, edit footfalls: List<Foot>) {
  claim gained_only(old footfalls, footfalls, @outline(), pressure)

  if @rested >= resting_seconds and -8 < @at.y < grid.size.y + 8 {
    @altitude += (12 + @tint * 30 - @altitude) * seconds * 2
    @drift(seconds * 1.8)
  } else if @altitude > 0 {
    @altitude = max(@altitude - falling_speed * seconds, 0)
    @drift(seconds)
    if @altitude == 0 { footfalls.push(@footfall()) }
  } else {
    @rested += seconds
  }
}

fn Leaf.drift(edit self, seconds: F32) {
  @flutter += seconds * (2 + @tint)
  @angle += seconds * (sin(@flutter * 0.6) * 1.6 + 0.5)
  @at += (breeze + vec2(42, 14) * sin(@flutter)) * seconds
}

fn Leaf.outline(self) -> Outline {
  if @is_maple { :maple_leaf } else { :beech_leaf }
}

fn Leaf.footfall(self) -> Foot {
  Foot {
    outline: @outline(),
    at: @at,
    facing: direction(@angle),
    scale: @scale,
    depth: 3200,
    pressure,
  }
}
