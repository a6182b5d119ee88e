// Draws the world: first its shadows, then everything from the ground up, and last the print that
// goes on the screen.
import browser
import gpu
import graphics { Frame, RenderPass, Texture }
import shading { Rgb, Vec2, black }
import ../cement/grid
import ../figures/cast
import ../world { World }
import ./framing { Framing }
import ./ground
import ./lawn
import ./leaves
import ./light { Light, develop }
import ./paste
import ./relief { Relief }
import ./rods
import ./shadows { Shadows }
import ./tree

pub fn draw(world: World, canvas: HTMLCanvasElement) {
  var frame = Frame(canvas)
  framing = Framing(F32(frame.width), F32(frame.height))
  (width, height) = (max(frame.width, frame.height), min(frame.width, frame.height))
  light = Light(world.sky(), world.time, framing.camera.size.x / F32(width))
  relief = Relief.of(edit frame, world.slab, world.finish, light.sky.toward_sun)
  figures = gpu.Buffer.of(cast.rods(world))
  fallen = gpu.Buffer.of(world.street.leaves.filter(leaf => leaf.altitude == 0))
  flying = gpu.Buffer.of(world.street.leaves.filter(leaf => leaf.altitude > 0))
  shadows = Shadows.of(edit frame, framing.camera, light, (edit pass) => {
    rods.cast_shadows(edit pass, figures, light)
    leaves.cast_shadows(edit pass, fallen, light)
    leaves.cast_shadows(edit pass, flying, light)
  })

  scene = frame.render_to_texture(width, height, black.opaque(), (edit pass) => {
    pass.camera = framing.camera
    pass.fill(pixel => surface_at(pixel.position_2d(), relief, light, shadows))
    lawn.draw(edit pass, light, shadows)
    leaves.draw(edit pass, fallen, light, shadows)
    rods.draw(edit pass, figures, light, shadows)
    leaves.draw(edit pass, flying, light, shadows)
    tree.draw(edit pass, light)
  })

  frame.render_to_screen(black, (edit pass) => {
    pass.fill(pixel => {
      vignette = 1.06 - 0.6 * (pixel.uv - 0.5).length_squared()
      develop(scene.sample(framing.turn(pixel.uv)).rgb() * vignette)
    })
  })
}

fn surface_at(point: Vec2, relief: Relief, light: Light, shadows: Shadows) -> Rgb {
  sunlit = shadows.on_ground(point)
  color = if 0 <= point.x <= grid.size.x and 0 <= point.y <= grid.size.y {
    paste.color_at(relief, point, light, sunlit)
  } else {
    ground.color_at(point, light, sunlit)
  }

  color * shadows.open_sky(point)
}
