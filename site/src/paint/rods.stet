// Draws the figures' rods and their shadows, each cut out of one flat quad.
import gpu
import graphics { RenderPass }
import shading {
  Quad, Rgb, Rgba, Vec2, Vec3, abs, mix, noise, rgb, saturate, sin, smoothstep, vec2,
}
import ../figures/figure { Rod }
import ./light { Light, tilted }
import ./patterns { mottle }
import ./shadows { Shadows }

// A rod as it's seen from one direction.
data Stroke { from: Vec2, to: Vec2, from_radius: F32, to_radius: F32 }

// A point as a stroke sees it. `place` is measured along the stroke and across it, `outward` is the
// way from its middle in radii, and `distance` is from its edge.
data Spot { place: Vec2, outward: Vec2, distance: F32 }

pub fn draw(edit pass: RenderPass, rods: gpu.Buffer<Rod>, light: Light, shadows: Shadows) {
  pass.draw_quads(
    rods,
    :alpha,
    rod => from_above(rod).quad(2),
    (pixel, rod) => color_at(rod, pixel.position_2d(), light, shadows),
  )
}

pub fn cast_shadows(edit pass: RenderPass, rods: gpu.Buffer<Rod>, light: Light) {
  pass.draw_quads(
    rods,
    :multiply,
    rod => from_sun(rod, light).quad(blur(rod)),
    (pixel, rod) => {
      distance = from_sun(rod, light).spot(pixel.position_2d()).distance
      rgb(1, smoothstep(-blur(rod), blur(rod), distance), 1).opaque()
    },
  )

  // A figure also hides some sky from the ground below it, which keeps it from floating in shade.
  pass.draw_quads(
    rods,
    :multiply,
    rod => from_overhead(rod).quad(7),
    (pixel, rod) => {
      distance = from_overhead(rod).spot(pixel.position_2d()).distance
      rgb(1, 1, 1 - smoothstep(7, -3, distance) * min(rod.from_radius * 0.035, 0.22)).opaque()
    },
  )
}

// The view is from a little to the near side, so higher things are drawn farther up the picture.
pub fn seen(point: Vec3) -> Vec2 { vec2(point.x, point.y - point.z * 0.36) }

fn from_above(rod: Rod) -> Stroke { Stroke(rod, seen(rod.from), seen(rod.to)) }
fn from_overhead(rod: Rod) -> Stroke { Stroke(rod, rod.from.xy(), rod.to.xy()) }

fn from_sun(rod: Rod, light: Light) -> Stroke {
  Stroke(rod, light.shadow_of(rod.from), light.shadow_of(rod.to))
}

fn blur(rod: Rod) -> F32 { 0.8 + (rod.from.z + rod.to.z) * 0.008 }

fn Stroke.new(rod: Rod, from: Vec2, to: Vec2) -> Stroke {
  // The nudge gives a ball a direction.
  Stroke { from, to: to + vec2(0.01, 0), from_radius: rod.from_radius, to_radius: rod.to_radius }
}

fn Stroke.quad(self, margin: F32) -> Quad {
  Quad.stroke(@from, @to, max(@from_radius, @to_radius) + margin)
}

fn Stroke.length(self) -> F32 { max((@to - @from).length(), 0.001) }

fn Stroke.spot(self, point: Vec2) -> Spot {
  axis = (@to - @from) / @length()
  place = vec2((point - @from).dot(axis), axis.cross(point - @from))
  along = saturate(place.x / @length())
  (offset, radius) = (point - @from.mix(@to, along), mix(@from_radius, @to_radius, along))
  Spot { place, outward: offset / radius, distance: offset.length() - radius }
}

// How a material looks at one spot.
data Surface { distance: F32, slope: Vec2, tone: F32 = 1, gloss: F32 = 0 }

fn surface(rod: Rod, stroke: Stroke, spot: Spot) -> Surface {
  (distance, place) = (spot.distance, spot.place)
  round = spot.outward * (-0.5 - 0.7 * spot.outward.length_squared())
  match rod.paint.material {
    :matte => Surface { distance, slope: round }
    :glossy => Surface { distance, slope: round, gloss: 0.1 }
    :fur => {
      hair = mottle(vec2(place.x * 0.2, place.y * 0.85)) - 0.5
      shagginess = min(rod.from_radius * 0.3, 2)
      Surface { distance: distance + hair * shagginess, slope: round * 0.6, tone: 1 + hair * 0.5 }
    }
    :plank => {
      edge = max(abs(place.x - stroke.length() / 2) - stroke.length() / 2, abs(place.y))
        - rod.from_radius
      grain = noise(vec2(place.x * 0.04, place.y * 1.3))
      Surface { distance: edge, slope: round * smoothstep(-1.2, 0, edge), tone: 0.65 + grain * 0.6 }
    }
    :plate => {
      tone = 1 + 0.35 * sin(place.x * 0.2 + place.y * 0.16 + stroke.from.x * 0.03)
      Surface { distance, slope: round * smoothstep(-1, 0, distance), tone, gloss: 0.2 }
    }
  }
}

fn color_at(rod: Rod, point: Vec2, light: Light, shadows: Shadows) -> Rgba {
  (stroke, paint) = (from_above(rod), rod.paint)
  spot = stroke.spot(point)
  skin = surface(rod, stroke, spot)
  spots = mottle(spot.place / paint.patch_size + rod.from_radius * 7) + (skin.tone - 1) * 0.1
  patched =
    smoothstep(0.02, -0.02, spots - 0.2 - paint.patches * 0.6) * saturate(paint.patches * 99)
  (normal, sunlit) = (tilted(skin.slope), shadows.above_ground(point))
  lit = paint.color.mix(paint.patch, patched) * skin.tone * light.on_soft(normal, sunlit)
  (lit + light.glint(normal, 30) * (skin.gloss * sunlit)).with_alpha(light.coverage(skin.distance))
}
