// The grass and the daisies. They have no state, since a number says where each one grows.
import gpu
import graphics { RenderPass }
import shading {
  Camera2d, Quad, Rgb, Rgba, Vec2, Vec4, abs, cos, direction, noise, rgb, sin, smoothstep, vec2,
}
import ./ground { distance_from_path }
import ./light { Light, tilted }
import ./patterns { mottle, scatter }
import ./shadows { Shadows }

const blade_count = 50_000
const blade_half_width: F32 = 1.1
const daisy_count = 500

// `along` runs from 0 at the root to 1 at the tip, and `across` is the distance from the middle.
data BladePoint { at: Vec2, along: F32, across: F32, green: Rgb }
data Daisy { at: Vec2, radius: F32 }

pub fn draw(edit pass: RenderPass, light: Light, shadows: Shadows) {
  camera = pass.camera
  pass.draw(
    :triangles,
    3 * blade_count,
    1,
    :alpha,
    (number, _) => blade_corner(u32.wrap(number), camera, light.time),
    (_, blade, _) => blade.color(light, shadows),
  )

  pass.draw_quads(
    gpu.Buffer.filled_by(daisy_count, number => Daisy(F32(number), camera)),
    :alpha,
    daisy => Quad.square(daisy.at, daisy.radius * 1.2),
    (pixel, daisy) => daisy.color_at(pixel.position_2d(), light, shadows),
  )
}

// Two random numbers for a plant. Each `kind` gives a different two.
fn lot(number: F32, kind: F32) -> Vec2 {
  scatter(vec2(number * 0.173, number * 0.0119 + kind * 57))
}

// Each blade is one triangle, whose third corner is its tip.
fn blade_corner(number: u32, camera: Camera2d, time: F32) -> (Vec4, BladePoint)? {
  (blade, corner) = (F32(number / 3), number % 3)
  root = camera.top_left + lot(blade, 0) * (camera.size + vec2(0, 10))
  tuft = mottle(root / 16)
  if distance_from_path(root) + tuft * 8 < 16 { return none }

  span = blade_span(root, lot(blade, 1), time) * (0.6 + tuft)
  along: F32 = if corner == 2 { 1 } else { 0 }
  across = (F32(corner) * 2 - 1) * (1 - along) * blade_half_width
  at = root + span * along + span.normalize_or_zero().perpendicular() * across
  green = blade_green(root, lot(blade, 2)) * (0.5 + tuft)
  (camera.project(at), BladePoint { at, along, across, green })
}

fn blade_span(root: Vec2, shape: Vec2, time: F32) -> Vec2 {
  swirl = noise(root / 11) - 0.5
  breeze = sin(time * 1.7 - root.x * 0.035 + swirl * 3) * 0.16
  direction(-1.3 + (shape.x - 0.5) * 1.7 + swirl * 1.6 + breeze) * (8 + 6 * shape.y)
}

fn blade_green(root: Vec2, tone: Vec2) -> Rgb {
  if tone.y > 0.97 { return rgb(0.24, 0.19, 0.07) }
  rgb(0.022, 0.075, 0.028).mix(rgb(0.125, 0.155, 0.03), mottle(root / 48) * 0.8 + tone.x * 0.3)
}

// A low sun catches the tips, and leaves the roots in their neighbors' shade.
fn BladePoint.color(self, light: Light, shadows: Shadows) -> Rgba {
  edge = abs(@across) - blade_half_width * (1 - @along) + 0.25
  sunlit = shadows.on_ground(@at) * smoothstep(0.05, 0.7, @along)
  lit = light.sun * (sunlit * 0.5) + light.ambient * (0.5 + 0.7 * @along)
  (@green * lit * shadows.open_sky(@at)).with_alpha(
    light.coverage(edge) * smoothstep(0, 0.2, @along)
  )
}

// Daisies grow in drifts. One that falls outside them has no size.
fn Daisy.new(number: F32, camera: Camera2d) -> Daisy {
  at = camera.top_left + lot(number, 3) * camera.size
  grows = distance_from_path(at) > 16 and noise(at / 37) > 0.66
  Daisy { at, radius: if grows { 2.1 + lot(number, 4).x * 1.3 } else { 0 } }
}

fn Daisy.color_at(self, point: Vec2, light: Light, shadows: Shadows) -> Rgba {
  offset = point - @at
  petals = @radius * (0.84 + 0.16 * cos(offset.y.atan2(offset.x + 0.001) * 9 + @at.x))
  color =
    rgb(0.75, 0.74, 0.7).mix(rgb(0.8, 0.4, 0.02), light.coverage(offset.length() - @radius * 0.33))
  lit = light.on_soft(tilted(offset * -0.12), shadows.on_ground(point))
  (color * lit).with_alpha(light.coverage(offset.length() - petals))
}
