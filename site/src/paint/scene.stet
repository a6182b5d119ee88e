// Draws the world: first its shadows, then everything from the ground up, and last the print that
// goes on the screen.
import browser
import gpu
import graphics { Frame, RenderPass, Texture }
import shading { Quad, Vec2, black, rgb, vec2, white }
import ../cement/grid
import ../world { World }
import ./framing { Framing }
import ./light { Light, develop }
import ./paste
import ./relief { Relief }

pub fn draw(world: World, canvas: HTMLCanvasElement) {
  var frame = Frame(canvas)
  framing = Framing(F32(frame.width), F32(frame.height))
  (width, height) = (max(frame.width, frame.height), min(frame.width, frame.height))
  light = Light(world.sky(), world.time, framing.camera.size.x / F32(width))
  relief = Relief.of(edit frame, world.slab, world.finish, light.sky.toward_sun)

  scene = frame.render_to_texture(width, height, black.opaque(), (edit pass) => {
    pass.camera = framing.camera
    draw_slab(edit pass, relief, light)
  })

  frame.render_to_screen(black, (edit pass) => {
    pass.fill(pixel => {
      vignette = 1.06 - 0.6 * (pixel.uv - 0.5).length_squared()
      develop(scene.sample(framing.turn(pixel.uv)).rgb() * vignette)
    })
  })
}

fn draw_slab(edit pass: RenderPass, relief: Relief, light: Light) {
  pass.draw_quads(
    gpu.Buffer.of([Quad.rectangle(grid.size / 2, grid.size, 0)]),
    :replace,
    quad => quad,
    (pixel, _) => {
      point = pixel.position_2d()
      paste.color_at(relief, point, light, light.through_tree(point)).opaque()
    },
  )
}
