// Where visitors come from and go to.
import random { Rng }
import shading { Vec2, vec2 }
import ../cement/grid

// How far from the middle of the path a visitor is out of sight, in a window of any usual shape.
pub const offstage: Vec2 = vec2(470, 490)

pub fn between(edit rng: Rng, low: F32, high: F32) -> F32 { low + (high - low) * F32(rng.float()) }

pub fn on_path(edit rng: Rng) -> Vec2 {
  vec2(between(edit rng, 30, grid.size.x - 30), between(edit rng, 25, grid.size.y - 25))
}

pub fn out_of_sight(edit rng: Rng) -> Vec2 {
  side: F32 = if rng.chance(0.5) { 1 } else { -1 }
  along = between(edit rng, -0.5, 0.5)
  grid.size / 2 + offstage * (if rng.chance(0.5) { vec2(side, along) } else { vec2(along, side) })
}

// The place out of sight that's straight out over the nearer lawn.
pub fn away_from_path(from: Vec2) -> Vec2 {
  middle = grid.size.y / 2
  vec2(from.x, if from.y < middle { middle - offstage.y } else { middle + offstage.y })
}

// Turns a heading toward a way, by no more than an angle.
pub fn turned(heading: Vec2, way: Vec2, most: F32) -> Vec2 {
  angle = heading.cross(way).atan2(heading.dot(way)).clamp(-most, most)
  heading.rotate(shading.direction(angle)).normalize_or_zero()
}
