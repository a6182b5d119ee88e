// Draws an inspection over the path. The legend in style.css has the same colors and patterns.
import gpu
import graphics { RenderPass }
import shading { Quad, Rgba, Vec2, abs, fract, rgb, vec2 }
import ../cement/grid { columns, rows }
import ../cement/finish { Finish, Readiness, readiness_of }
import ../cement/joints
import ../cement/slab { Slab }
import ../cement/survey { Standing, standing_of }
import ./cracks
import ./light { Light }

const green = rgb(0.05, 1, 0.1)

pub fn draw(edit pass: RenderPass, slab: Slab, finish: Finish, light: Light) {
  (heights, stiffness) = (gpu.Buffer.of(slab.heights), gpu.Buffer.of(slab.stiffness))
  water = gpu.Buffer.of(finish.water)
  pass.draw_quads(
    gpu.Buffer.of([Quad.rectangle(grid.size / 2, grid.size, 0)]),
    :alpha,
    path => path,
    (pixel, _) => {
      point = pixel.position_2d()
      cell = point.y.to_int_clamped(0, rows - 1) * columns + point.x.to_int_clamped(0, columns - 1)
      readiness = readiness_of(stiffness.items()[cell], water.items()[cell])
      color_of(standing_of(heights.items()[cell]), readiness, point, light)
    },
  )

  // A joint may be one column, which is less than a pixel in a small window, so it's drawn wider.
  is_joint = joints.joints_in(slab.heights)
  pass.draw_quads(
    cracks.middles(List.filled_by(columns, column => column).filter(column => is_joint[column])),
    :alpha,
    x => Quad.rectangle(vec2(x, grid.size.y / 2), vec2(3, grid.size.y), 0),
    (_, _) => rgb(3, 3, 3).opaque(),
  )

  // A crack that's still to come is dashed.
  pass.draw_quads(
    cracks.middles(joints.cracks_between(is_joint)),
    :alpha,
    x => cracks.quad(x),
    (pixel, x) => {
      point = pixel.position_2d()
      edge = max(cracks.distance(x, point) - 1.2, abs(fract(point.y / 10) - 0.5) * 10 - 3.2)
      rgb(3, 0.03, 1).with_alpha(light.coverage(edge))
    },
  )
}

// Ready paste is hatched, so that its height still shows between the lines.
fn color_of(standing: Standing, readiness: Readiness, point: Vec2, light: Light) -> Rgba {
  tint = match standing {
    :too_high => rgb(1, 0.1, 0.01).with_alpha(0.5)
    :too_low => rgb(0.01, 0.12, 1).with_alpha(0.5)
    :level => green.with_alpha(0)
  }

  if readiness != :ready { return tint }
  hatch = light.coverage(abs(fract((point.x + point.y) / 10) - 0.5) * 7 - 0.8)
  tint.mix(green.with_alpha(0.8), hatch)
}
