// The edge of the tree's crown, which hangs into the picture over the far lawn. It has no state,
// since a leaf's number and the time say where it is.
import gpu
import graphics { RenderPass }
import shading { Rgba, Vec2, direction, noise, rgb, sin, smoothstep, vec2, white }
import ../visitors/leaf { Leaf }
import ./leaves
import ./light { Light }
import ./patterns { scatter }

const clumps = 44
const layers = 24
const depth: F32 = 120

pub fn draw(edit pass: RenderPass, light: Light) {
  pass.draw_quads(
    gpu.Buffer.filled_by(clumps * layers, number => leaf_at(F32(number), light.time)),
    :alpha,
    leaf => leaves.quad(leaf, leaf.at),
    (pixel, leaf) => color_at(leaf, pixel.uv, light),
  )
}

// The clumps are spaced as a sunflower's seeds are. Each is a dome that's drawn from the bottom up.
fn leaf_at(number: F32, time: F32) -> Leaf {
  layer = ((number + 0.5) / F32(clumps)).floor()
  (clump, height) = (number - layer * F32(clumps), layer / F32(layers))
  middle = vec2(400, -128) + direction(clump * 2.4) * vec2(175, 82) * (clump / F32(clumps)).sqrt()
  (outward, looks) = (layer * 2.4 + clump, scatter(vec2(number, 40)))
  sway = vec2(sin(time * 0.9 + clump), sin(time * 1.3 + clump * 2)) * 1.8
  Leaf {
    is_maple: true,
    tint: noise(middle / 30) * 0.75 + looks.x * 0.4 + 0.15 - height * 0.4,
    scale: 0.7 + looks.y * 0.35,
    at: middle
      + sway
      + direction(outward) * ((20 + looks.x * 18) * (1.1 - height).sqrt())
      - vec2(4, 7) * height,
    angle: outward + looks.y * 40 + sin(time * 1.7 + number) * 0.12,
    altitude: height * depth,
    flutter: looks.x - 0.5 + sin(time * 2.1 + number) * 0.2,
  }
}

// The lower leaves are in the gloom, and each leaf has a soft shadow on those below it.
fn color_at(leaf: Leaf, uv: Vec2, light: Light) -> Rgba {
  blade = leaves.color_at(leaf, uv, light, 0)
  gloom = rgb(0.35, 0.24, 0.3).mix(white, smoothstep(0, depth * 0.8, leaf.altitude))
  alpha = max(blade.a, smoothstep(0.5, 0.1, (uv - 0.5).length()) * 0.6 + 0.001)
  (blade.rgb() * gloom * (blade.a / alpha)).with_alpha(alpha)
}
