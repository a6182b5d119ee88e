// Textures that several shaders share.
import shading { Vec2, floor, fract, noise, vec2, vec3 }

// Two numbers from 0 to 1 that look random, for a point with whole coordinates.
pub fn scatter(point: Vec2) -> Vec2 {
  seed = vec3(point.x * 0.1031, point.y * 0.103, point.x * 0.0973).map(fract)
  mixed = seed + seed.dot(vec3(seed.y, seed.z, seed.x) + 33.33)
  vec2((mixed.x + mixed.y) * mixed.z, (mixed.x + mixed.z) * mixed.y).map(fract)
}

// Noise of two sizes, each turned so that its grid doesn't show.
pub fn mottle(point: Vec2) -> F32 {
  noise(point.rotate(vec2(0.8, 0.6))) * 0.62 + noise(point.rotate(vec2(2.2, -0.7))) * 0.38
}

// `offset` is from the stone's center, in its radii. `lot` is two random numbers of its own.
pub data Stone { offset: Vec2, lot: Vec2 }

// Each unit square has one stone, which lies wholly inside it.
pub fn stone_at(point: Vec2) -> Stone {
  square = point.map(floor)
  lot = scatter(square + 71)
  radius = 0.14 + 0.26 * lot.x
  center = (scatter(square) - 0.5) * (1 - 2 * radius) + 0.5
  Stone { offset: (point - square - center) / radius, lot }
}
