// Draws an inspection over the path. The legend in style.css has the same colors and patterns.
import gpu
import graphics { RenderPass }
import shading { Quad, Rgba, Vec2, abs, fract, rgb, vec2 }
import ../cement/grid { columns, rows }
import ../cement/inspection { Inspection, Mark }
import ./cracks
import ./light { Light }

const green = rgb(0.05, 1, 0.1)

pub fn draw(edit pass: RenderPass, inspection: Inspection, light: Light) {
  marks = gpu.Buffer.of(inspection.marks)
  pass.draw_quads(
    gpu.Buffer.of([Quad.rectangle(grid.size / 2, grid.size, 0)]),
    :alpha,
    path => path,
    (pixel, _) => {
      point = pixel.position_2d()
      cell = point.y.to_int_clamped(0, rows - 1) * columns + point.x.to_int_clamped(0, columns - 1)
      color_of(marks.items()[cell], point, light)
    },
  )

  // A joint may be one column, which is less than a pixel in a small window, so it's drawn wider.
  pass.draw_quads(
    cracks.middles(inspection.joints),
    :alpha,
    x => Quad.rectangle(vec2(x, grid.size.y / 2), vec2(3, grid.size.y), 0),
    (_, _) => rgb(3, 3, 3).opaque(),
  )

  // A crack that's still to come is dashed.
  pass.draw_quads(
    cracks.middles(inspection.cracks),
    :alpha,
    x => cracks.quad(x),
    (pixel, x) => {
      point = pixel.position_2d()
      edge = max(cracks.distance(x, point) - 1.2, abs(fract(point.y / 10) - 0.5) * 10 - 3.2)
      rgb(3, 0.03, 1).with_alpha(light.coverage(edge))
    },
  )
}

// Ready paste is hatched, so that its height still shows between the lines.
fn color_of(mark: Mark, point: Vec2, light: Light) -> Rgba {
  tint = match mark.standing {
    :too_high => rgb(1, 0.1, 0.01).with_alpha(0.5)
    :too_low => rgb(0.01, 0.12, 1).with_alpha(0.5)
    :level => green.with_alpha(0)
  }

  if not mark.is_ready { return tint }
  hatch = light.coverage(abs(fract((point.x + point.y) / 10) - 0.5) * 7 - 0.8)
  tint.mix(green.with_alpha(0.8), hatch)
}
