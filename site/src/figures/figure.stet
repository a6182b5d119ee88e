// Everything that stands on the ground is a figure made of rods. A rod's ends have heights, so the
// same few rods give both the view from above and the long shadow from the side.
import shading { Rgb, Vec2, Vec3, black, vec3 }

// A plank has square ends. It and a plate are flat, and the others are round.
pub type Material = fur | matte | glossy | plank | plate

// `patches` is the share of it that has the `patch` color, in spots about `patch_size` across.
pub data Paint {
  material: Material,
  color: Rgb,
  patch: Rgb = black,
  patches: F32 = 0,
  patch_size: F32 = 10,
}

pub data Rod { from: Vec3, to: Vec3, from_radius: F32, to_radius: F32, paint: Paint }

// A figure is described facing along x, with z up. Later rods are drawn over earlier ones.
pub data Figure { at: Vec2, facing: Vec2, scale: F32 = 1, altitude: F32 = 0, rods: List<Rod> = [] }

pub fn Figure.taper(
  edit self,
  from: Vec3,
  to: Vec3,
  from_radius: F32,
  to_radius: F32,
  paint: Paint,
) {
  @rods.push(Rod {
    from: @place(from),
    to: @place(to),
    from_radius: from_radius * @scale,
    to_radius: to_radius * @scale,
    paint,
  })
}

pub fn Figure.rod(edit self, from: Vec3, to: Vec3, radius: F32, paint: Paint) {
  @taper(from, to, radius, radius, paint)
}

pub fn Figure.ball(edit self, at: Vec3, radius: F32, paint: Paint) { @rod(at, at, radius, paint) }

pub fn Figure.place(self, point: Vec3) -> Vec3 {
  Vec3.of(@at + point.xy().rotate(@facing) * @scale, point.z * @scale + @altitude)
}

// Multiplying a point by each of these gives it and its mirror image.
pub const sides: [Vec3] = [vec3(1, -1, 1), vec3(1, 1, 1)]

pub fn matte(color: Rgb) -> Paint { Paint { material: :matte, color } }
pub fn glossy(color: Rgb) -> Paint { Paint { material: :glossy, color } }
