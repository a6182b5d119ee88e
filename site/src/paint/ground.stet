// What lies around the slab: its wooden forms, the old path at each end, and the earth.
import shading { Rgb, Vec2, abs, modulo, noise, rgb, smoothstep, vec2 }
import ../cement/grid
import ./light { Light, tilted }
import ./patterns { mottle, stone_at }

pub const form_width: F32 = 5

// How far a point is from the strip that the path runs along. It's negative on the path.
pub fn distance_from_path(point: Vec2) -> F32 { abs(point.y - grid.size.y / 2) - grid.size.y / 2 }

pub fn color_at(point: Vec2, light: Light, sunlit: F32) -> Rgb {
  distance = distance_from_path(point)
  bare = if distance < 0 { old_path(point, light, sunlit) } else { earth(point, light, sunlit) }
  timber = wood(point, light, sunlit)
  bare.mix(timber, light.coverage(forms(point)))
}

// The outline of the two long planks, and of the stakes that hold them.
fn forms(point: Vec2) -> F32 {
  distance = distance_from_path(point)
  plank = abs(distance - form_width / 2) - form_width / 2
  stake = max(abs(modulo(point.x, 120) - 60) - 4, abs(distance - form_width - 3) - 2.7)
  max(min(plank, stake), abs(point.x - grid.size.x / 2) - grid.size.x / 2 - 9)
}

fn wood(point: Vec2, light: Light, sunlit: F32) -> Rgb {
  grain = noise(vec2(point.x / 34, point.y * 1.5 + noise(point / 17) * 2))
  splashes = smoothstep(0.56, 0.62, mottle(point / 7) - distance_from_path(point) * 0.045 + 0.06)
  color =
    rgb(0.17, 0.085, 0.035).mix(rgb(0.38, 0.23, 0.1), grain).mix(rgb(0.17, 0.165, 0.15), splashes)
  outward = vec2(forms(point + vec2(0.3, 0)), forms(point + vec2(0, 0.3))) - forms(point)
  color * light.on(tilted(outward * (-1.6 * smoothstep(-1.1, 0, forms(point)))), sunlit)
}

fn old_path(point: Vec2, light: Light, sunlit: F32) -> Rgb {
  from_joint = modulo(abs(point.x - grid.size.x / 2) - grid.size.x / 2 + 79, 160) - 80
  crack = abs(point.y - 20 - noise(vec2(point.x / 70, 0.5)) * 120 - mottle(point / 7) * 12)
  stone = stone_at(point / 2.6)
  speckle = smoothstep(1, 0.6, stone.offset.length()) * (stone.lot.y - 0.55) * 0.6
  concrete = rgb(0.26, 0.24, 0.2) * (0.8 + 0.35 * mottle(point / 18) + speckle)
  gap = max(smoothstep(1.4, 0.7, abs(from_joint)), smoothstep(0.7, 0.15, crack) * 0.55)
  slope = vec2(noise(point * 0.9), noise(point * 1.1 + 9)) * 0.16 - 0.08
  concrete.mix(rgb(0.03, 0.03, 0.02), gap) * light.on(tilted(slope), sunlit)
}

// The earth is bare where it was dug for the forms, which shade it on the side away from the sun.
fn earth(point: Vec2, light: Light, sunlit: F32) -> Rgb {
  clods = mottle(point / 2.5)
  turf = smoothstep(9, 20, distance_from_path(point) + clods * 6)
  color = rgb(0.085, 0.052, 0.03).mix(rgb(0.035, 0.07, 0.014), turf) * (0.6 + 0.8 * clods)
  slope = vec2(mottle((point + vec2(0.5, 0)) / 2.5), mottle((point + vec2(0, 0.5)) / 2.5)) - clods
  past_forms = smoothstep(-0.5, 1, forms(point + light.sky.toward_sun * 4))
  color * light.on(tilted(slope * 2.5), sunlit * past_forms)
}
