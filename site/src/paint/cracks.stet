// A crack wanders across the path, about the column where it came.
import gpu
import graphics { RenderPass }
import shading { Quad, Vec2, abs, gray, noise, sin, vec2 }
import ../cement/grid
import ./light { Light }
import ./patterns { mottle }

// No crack strays this far from its column.
const reach: F32 = 18

pub fn draw(edit pass: RenderPass, columns: [Int], light: Light) {
  pass.draw_quads(
    middles(columns),
    :multiply,
    x => quad(x),
    (pixel, x) => {
      point = pixel.position_2d()
      gape = 0.45 + 0.5 * noise(vec2(x, point.y / 9))
      gray(1 - 0.9 * light.coverage(distance(x, point) - gape)).opaque()
    },
  )
}

// The middle of each column.
pub fn middles(columns: [Int]) -> gpu.Buffer<F32> {
  gpu.Buffer.of(columns.map(column => F32(column) + 0.5))
}

pub fn quad(x: F32) -> Quad {
  Quad.rectangle(vec2(x, grid.size.y / 2), vec2(2 * reach, grid.size.y), 0)
}

pub fn distance(x: F32, point: Vec2) -> F32 {
  slant = course(x, point.y + 0.5) - course(x, point.y - 0.5)
  abs(point.x - course(x, point.y)) / vec2(1, slant).length()
}

fn course(x: F32, y: F32) -> F32 {
  x + sin(y / 21 + x / 9) * 6 + (mottle(vec2(x / 50, y / 9)) - 0.5) * 14
}
