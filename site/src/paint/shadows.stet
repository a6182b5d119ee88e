// A picture of where the sun reaches, which the other shaders look things up in.
import graphics { Extent, Frame, RenderPass, Texture }
import shading { Camera2d, Vec2, rgb, white }
import ./light { Light }

// Red is the sun that gets through the tree. Green is the share of that which gets past things on
// the ground, and blue is the share of the sky that those leave open.
pub type Shadows { texture: Texture, camera: Camera2d }

// `cast` draws the things' shadows, by multiplying. Shadows are soft, so they have half the detail
// of the scene.
pub fn Shadows.of(
  edit frame: Frame,
  camera: Camera2d,
  light: Light,
  cast: fn(edit RenderPass),
) -> Shadows {
  size = camera.size / (2 * light.pixel)
  texture = frame.render_to_texture(extent(size.x), extent(size.y), white.opaque(), (edit pass) => {
    pass.camera = camera
    pass.fill(pixel => rgb(light.through_tree(pixel.position_2d()), 1, 1))
    cast(edit pass)
  })

  Shadows { texture, camera }
}

fn extent(pixels: F32) -> Extent { pixels.to_int_clamped(1, 4096) }

pub fn Shadows.on_ground(self, point: Vec2) -> F32 {
  shares = @texture.sample(@uv(point))
  shares.r * shares.g
}

// Only the tree shades a thing that stands above the ground.
pub fn Shadows.above_ground(self, point: Vec2) -> F32 { @texture.sample(@uv(point)).r }

pub fn Shadows.open_sky(self, point: Vec2) -> F32 { @texture.sample(@uv(point)).b }

fn Shadows.uv(self, point: Vec2) -> Vec2 { (point - @camera.top_left) / @camera.size }
