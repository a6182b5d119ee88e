// Draws leaves, from the same outlines that press their prints.
import gpu
import graphics { RenderPass }
import shading {
  Quad, Rgb, Rgba, Vec2, Vec3, cos, direction, mix, rgb, saturate, sin, smoothstep, vec2,
}
import ../cement/outlines
import ../visitors/leaf { Leaf }
import ./light { Light, tilted }
import ./patterns { mottle }
import ./rods { seen }
import ./shadows { Shadows }

// Half the side of a leaf's quad, in its outline's units.
const reach: F32 = 14

pub fn draw(edit pass: RenderPass, leaves: gpu.Buffer<Leaf>, light: Light, shadows: Shadows) {
  pass.draw_quads(
    leaves,
    :alpha,
    leaf => quad(leaf, seen(Vec3.of(leaf.at, leaf.altitude))),
    (pixel, leaf) => color_at(leaf, pixel.uv, light, shadows.above_ground(pixel.position_2d())),
  )
}

// A high leaf's shadow is faint, since it only hides part of the sun.
pub fn cast_shadows(edit pass: RenderPass, leaves: gpu.Buffer<Leaf>, light: Light) {
  pass.draw_quads(
    leaves,
    :multiply,
    leaf => quad(leaf, light.shadow_of(Vec3.of(leaf.at, leaf.altitude + 1.8))),
    (pixel, leaf) => {
      inside = smoothstep(1, -1, outline(leaf, (pixel.uv * 2 - 1) * reach))
      rgb(
        1,
        1 - inside * smoothstep(170, 20, leaf.altitude),
        1 - inside * 0.3 * smoothstep(30, 0, leaf.altitude),
      ).opaque()
    },
  )
}

// A leaf in the air rocks from side to side, and so looks narrower.
pub fn quad(leaf: Leaf, center: Vec2) -> Quad {
  across = direction(leaf.angle) * (reach * leaf.scale)
  Quad { center, across, down: across.perpendicular() * cos(roll(leaf)) }
}

fn roll(leaf: Leaf) -> F32 {
  sin(leaf.flutter * 1.3) * 1.15 * saturate(leaf.altitude / 16)
}

fn outline(leaf: Leaf, point: Vec2) -> F32 {
  if leaf.is_maple { outlines.maple_leaf(point) } else { outlines.beech_leaf(point) }
}

pub fn color_at(leaf: Leaf, uv: Vec2, light: Light, under_tree: F32) -> Rgba {
  point = (uv * 2 - 1) * reach
  distance = outline(leaf, point)
  veins = if leaf.is_maple { outlines.maple_veins(point) } else { outlines.beech_veins(point) }
  turning =
    leaf.tint + (mottle(point / 5 + leaf.tint * 90) - 0.5) * 0.4 + smoothstep(-2, 0, distance) * 0.2
  color = autumn(turning) * mix(0.6, 1, smoothstep(0.05, 0.45, veins))

  // The blade curls up on both sides of its middle vein.
  slope = vec2(point.x * 0.02, point.y * 0.05 + roll(leaf) * 0.6).rotate(direction(leaf.angle))
  sunlit = mix(under_tree, 1, saturate(leaf.altitude / 120))
  (color * light.on_soft(tilted(slope), sunlit)).with_alpha(light.coverage(distance * leaf.scale))
}

fn autumn(turning: F32) -> Rgb {
  (yellow, orange, red) = (rgb(0.62, 0.36, 0.025), rgb(0.55, 0.13, 0.012), rgb(0.24, 0.022, 0.012))
  yellow.mix(orange, smoothstep(0, 0.6, turning)).mix(red, smoothstep(0.55, 1.15, turning))
}
