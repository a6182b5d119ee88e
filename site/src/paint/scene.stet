// Draws the world: first its shadows, then everything from the ground up, and last the print that
// goes on the screen.
import browser
import gpu
import graphics { Frame, RenderPass }
import shading { Rgb, Vec2, black }
import ../cement/grid
import ../figures/cast
import ../figures/figure { Rod }
import ../visitors/leaf { Leaf }
import ../world { World }
import ./chalk
import ./cracks
import ./framing { Framing }
import ./ground
import ./lawn
import ./leaves
import ./light { Light, develop }
import ./paste
import ./rain
import ./relief { Relief }
import ./rods
import ./shadows { Shadows }
import ./tree

// The things that are on the ground or over it.
data Things { fallen: gpu.Buffer<Leaf>, figures: gpu.Buffer<Rod>, flying: gpu.Buffer<Leaf> }

pub fn draw(world: World, canvas: HTMLCanvasElement, framing: Framing, is_inspecting: Bool) {
  var frame = Frame(canvas)
  (width, height) = (max(frame.width, frame.height), min(frame.width, frame.height))
  light = Light(world.sky(), world.time, framing.camera.size.x / F32(width))
  things = Things.of(world)
  relief = Relief.of(edit frame, world)
  shadows = Shadows.of(edit frame, framing.camera, light, (edit pass) => {
    things.cast_shadows(edit pass, light)
  })

  scene = frame.render_to_texture(width, height, black.opaque(), (edit pass) => {
    pass.camera = framing.camera
    pass.fill(pixel => surface_at(pixel.position_2d(), relief, light, shadows))
    cracks.draw(edit pass, world.cracks, light)
    if is_inspecting { chalk.draw(edit pass, world.slab, world.finish, light) }

    lawn.draw(edit pass, light, shadows)
    things.draw(edit pass, light, shadows)
    tree.draw(edit pass, light)
  })

  frame.render_to_screen(black, (edit pass) => {
    pass.fill(pixel => {
      vignette = 1.06 - 0.6 * (pixel.uv - 0.5).length_squared()
      drops = rain.streaks(framing.point_at(pixel.uv), light)
      develop((scene.sample(framing.in_scene(pixel.uv)).rgb() + drops) * vignette)
    })
  })
}

fn surface_at(point: Vec2, relief: Relief, light: Light, shadows: Shadows) -> Rgb {
  sunlit = shadows.on_ground(point)
  dimming = shadows.open_sky(point) * (1 - 0.6 * rain.wetness(point, light))
  if 0 <= point.x <= grid.size.x and 0 <= point.y <= grid.size.y {
    depth = relief.marks.sample(point / grid.size).g
    rain.puddled(paste.color_at(relief, point, light, sunlit) * dimming, depth, point, light)
  } else {
    ground.color_at(point, light, sunlit) * dimming
  }
}

fn Things.of(world: World) -> Things {
  Things {
    fallen: gpu.Buffer.of(world.street.leaves.filter(leaf => leaf.altitude == 0)),
    figures: gpu.Buffer.of(cast.rods(world)),
    flying: gpu.Buffer.of(world.street.leaves.filter(leaf => leaf.altitude > 0)),
  }
}

fn Things.cast_shadows(self, edit pass: RenderPass, light: Light) {
  leaves.cast_shadows(edit pass, @fallen, light)
  rods.cast_shadows(edit pass, @figures, light)
  leaves.cast_shadows(edit pass, @flying, light)
}

fn Things.draw(self, edit pass: RenderPass, light: Light, shadows: Shadows) {
  leaves.draw(edit pass, @fallen, light, shadows)
  rods.draw(edit pass, @figures, light, shadows)
  leaves.draw(edit pass, @flying, light, shadows)
}
