// What the slab looks like: dark and glistening while it's wet, and pale once it has set.
import shading { Rgb, Rgba, Vec2, direction, gray, mix, noise, rgb, saturate, smoothstep, vec2 }
import ../cement/grid
import ./light { Light, tilted }
import ./patterns { mottle, stone_at }
import ./relief { Relief }

const fresh: Rgb = rgb(0.1, 0.102, 0.096)
const stiff: Rgb = rgb(0.21, 0.212, 0.2)
const cured: Rgb = rgb(0.35, 0.35, 0.325)

// A color, and the slope of the surface that has it.
data Skin { color: Rgb, slope: Vec2 }

pub fn color_at(relief: Relief, point: Vec2, light: Light, sunlit: F32) -> Rgb {
  (state, shape) = (relief.state.sample(point / grid.size), relief.shape.sample(point / grid.size))
  (stiffness, gravel, water) = (state.g, state.b, smoothstep(0.04, 0.55, state.a))

  // Hollows stay damp, which helps the player to see where the slab is low.
  damp = smoothstep(0, -8, state.r)
  marks = tool_marks(relief, point)
  paste = Skin {
    color: paste_color(point, max(stiffness, light.sky.cloud)) * (1 - 0.55 * water)
      * (1 - 0.3 * damp) * marks.color,
    slope: shape.rg() + sand(point) * mix(0.03 - 0.025 * water, 0.11, gravel) + marks.slope,
  }

  skin = paste
    .with_stones(point.rotate(vec2(0.8, 0.6)) / 4.3, gravel)
    .with_stones(point.rotate(vec2(0.96, -0.28)) / 2.3, gravel)
  normal = tilted(skin.slope)
  sun = sunlit * smoothstep(0.06, -0.06, shape.b - light.sky.rise)
  openness = 1 - 0.45 * saturate(shape.a / 4.5)
  gloss = (1 - stiffness) * 0.1 + water * 0.1
  skin.color * light.on(normal, sun) * openness
    + light.glint(normal, 40) * (gloss * (sun + 0.08))
    + sheen(point, skin.slope, light, sun) * water
}

// The paste pales slowly as it stiffens, and then all at once, in blotches, as it sets. The
// last of it pales as the clouds close in, so that its color doesn't jump when the day ends.
fn paste_color(point: Vec2, stiffness: F32) -> Rgb {
  blotches = mottle(point / 13)
  dried = smoothstep(0.93 + 0.06 * blotches, 1, stiffness)
  fresh.mix(stiff, stiffness).mix(cured, dried) * (0.93 + 0.14 * blotches)
}

fn sand(point: Vec2) -> Vec2 {
  vec2(noise(point.rotate(vec2(1.2, 0.9))), noise(point.rotate(vec2(0.5, -1.1)))) * 2 - 1
}

// The streaks of the board and trowel, or where there's grip, the ridges of the broom. Each bristle
// leaves a line, whose furrow is darker so that it shows in shade too.
fn tool_marks(relief: Relief, point: Vec2) -> Skin {
  here = relief.marks.sample(point / grid.size)
  right = relief.marks.sample((point + vec2(1, 0)) / grid.size)
  below = relief.marks.sample((point + vec2(0, 1)) / grid.size)
  streaks = vec2(right.r - here.r, below.r - here.r) * 0.22

  (grip, bristle) = (here.b, bristle_in(here, 0))
  across =
    (vec2(bristle_in(right, bristle), bristle_in(below, bristle)) - bristle).normalize_or_zero()
  wave = direction(bristle * 2.3 + noise(vec2(bristle * 0.4, 0.5)) * 3)
  ridge = wave * (0.5 + noise(point / 9 + bristle * 0.7))
  Skin {
    color: gray(1 + 0.16 * ridge.y * grip),
    slope: streaks.mix(across * (0.06 * ridge.x), grip),
  }
}

// A sample blends four cells, of which only those with grip have a bristle.
fn bristle_in(marks: Rgba, otherwise: F32) -> F32 {
  if marks.b > 0.05 { marks.a / marks.b } else { otherwise }
}

// As the gravel sinks, less and less of each stone stands out of the paste.
fn Skin.with_stones(self, place: Vec2, gravel: F32) -> Skin {
  stone = stone_at(place)
  showing = saturate(gravel * 2.2 - stone.lot.y * 4.5 - 0.3)
  inside = smoothstep(0, 0.25, showing - stone.offset.length_squared())
  tint = rgb(0.72, 0.74, 0.8).mix(rgb(1.35, 1.2, 1.0), stone.lot.x)
  Skin { color: @color.mix(@color * tint, inside), slope: @slope - stone.offset * (inside * 0.5) }
}

// A film of water mirrors the sky, most of all where it leans toward the sun.
fn sheen(point: Vec2, slope: Vec2, light: Light, sun: F32) -> Rgb {
  leaning = smoothstep(0.16, -0.16, slope.dot(light.sky.toward_sun))
  clouds = smoothstep(0.3, 0.75, mottle(point / 45 + slope * 5))
  (light.ambient * rgb(0.3, 0.34, 0.38) + light.sun * (0.012 * sun)) * (leaning * (0.4 + clouds))
}
