// The closing shower: its first spots, its streaks, and the puddles that it leaves.
import shading { Rgb, Vec2, floor, fract, gray, mix, rgb, saturate, sin, smoothstep, vec2 }
import ../cement/puddles { film }
import ./light { Light }
import ./patterns { mottle, scatter, stone_at }

// Hollows that are at least this many millimeters deep show water as soon as it rains.
const first_to_fill: F32 = 22

// How wet the ground is. The drops make separate spots at first, which soon run together.
pub fn wetness(point: Vec2, light: Light) -> F32 {
  drop = stone_at(point.rotate(vec2(0.6, 0.8)) / 6)
  spot = smoothstep(1, 0.8, drop.offset.length())
    * smoothstep(0, 0.02, light.sky.soaked * 4 - drop.lot.y)
  max(spot, smoothstep(0.18, 0.42, light.sky.soaked))
}

// Lays water over the ground, where a full puddle would be `depth` millimeters deep. The deepest
// places fill first.
pub fn puddled(ground: Rgb, depth: F32, point: Vec2, light: Light) -> Rgb {
  water =
    min(depth, first_to_fill) - F32(film) / 1000 - (1 - light.sky.soaked).powi(2) * first_to_fill
  if water <= -0.5 { return ground }

  slope = (ripples(point, light.time) + ripples(point.rotate(vec2(0.9, 0.7)), light.time + 7))
    * mix(0.25, 1, light.sky.rain)
  mirror = reflection(point + slope * 16, light) * (1 + 0.75 * slope.dot(light.sky.toward_sun))
  surface = ground * 0.4 + mirror.max(gray(0)) * mix(0.6, 1, saturate(water / 4))
  dark_edge = 1 - 0.3 * smoothstep(-0.5, 0, water)
  (ground * dark_edge).mix(surface, smoothstep(-0.1, 0.9, water))
}

// The slope of the rings that drops make. Each square of the ground has one ring at a time.
fn ripples(point: Vec2, time: F32) -> Vec2 {
  square = (point / 24).map(floor)
  beat = time * 1.1 + scatter(square).x
  center = (square + 0.35 + scatter(square + floor(beat) * 7) * 0.3) * 24
  (age, offset) = (fract(beat), point - center)
  behind = age * 8 - offset.length()
  offset.normalize_or_zero()
    * (sin(behind * 2.6) * smoothstep(0, 0.5, behind) * smoothstep(5, 0, behind) * (1 - age))
}

// The sky overhead, which is gray during the shower and clears to blue after it.
fn reflection(point: Vec2, light: Light) -> Rgb {
  clouds = smoothstep(0.4, 1, mottle(point / vec2(70, 36) + vec2(light.time * 0.03, 0)))
  clear = rgb(0.06, 0.17, 0.36).mix(rgb(0.4, 0.52, 0.9), clouds)
  clear.mix(rgb(0.1, 0.18, 0.3).mix(gray(0.45), clouds), smoothstep(0.15, 1, light.sky.cloud))
}

// The light of the drops that are falling in front of a point, in a near sheet and a far one.
pub fn streaks(point: Vec2, light: Light) -> Rgb {
  if light.sky.rain <= 0 { return gray(0) }
  rgb(0.13, 0.15, 0.18) * (sheet(point, light) + sheet(point * 1.7 + 31, light) * 0.6)
}

fn sheet(point: Vec2, light: Light) -> F32 {
  lane = (point.x + point.y * 0.3) / 6
  fall = (point.y - light.time * 420) / 130 + scatter(vec2(floor(lane), 5)).x
  lot = scatter(vec2(floor(lane), floor(fall)))
  line = smoothstep(0.09, 0, (fract(lane) - 0.1 - lot.x * 0.8).abs())
  line * smoothstep(0.76, 1, fract(fall)) * saturate((light.sky.rain - lot.y) * 8)
}
