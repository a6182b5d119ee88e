// Everything is lit by the same low sun and the same sky.
import shading { Rgb, Vec2, Vec3, exp, mix, noise, rgb, saturate, sin, smoothstep, vec2, vec3 }
import ../sky { Sky }
import ./patterns { mottle }

// `pixel` is the width of one pixel, in cells.
pub data Light { sky: Sky, to_sun: Vec3, sun: Rgb, ambient: Rgb, time: F32, pixel: F32 }

pub fn Light.new(sky: Sky, time: F32, pixel: F32) -> Light {
  sun = rgb(7, 5.2, 3).mix(rgb(10.5, 5.6, 2.3), sky.lateness * sky.lateness)
  ambient = rgb(0.55, 0.66, 0.86).mix(rgb(0.5, 0.52, 0.76), sky.lateness)
  Light {
    sky,
    to_sun: Vec3.of(sky.toward_sun, sky.rise).normalize_or_zero(),
    sun: sun * (1 - sky.cloud * 0.96),
    ambient: ambient.mix(rgb(0.7, 0.8, 0.95), sky.cloud),
    time,
    pixel,
  }
}

// The light on a surface, of which `sunlit` is in the sun. The sky is brightest on the sun's side,
// which is what shows the shape of things in the shade.
pub fn Light.on(self, normal: Vec3, sunlit: F32) -> Rgb {
  glow = max(0.3 + 0.7 * normal.z + 1.4 * normal.xy().dot(@sky.toward_sun), 0.5)
  @sun * (max(normal.dot(@to_sun), 0) * sunlit) + @ambient * glow
}

// The same for fur, cloth and leaves, which scatter the light and so have less contrast.
pub fn Light.on_soft(self, normal: Vec3, sunlit: F32) -> Rgb {
  facing = smoothstep(-0.25, 1, normal.dot(@to_sun))
  @sun * (facing * 0.4 * sunlit) + @ambient * (0.3 + 0.45 * normal.z + 0.6 * facing)
}

// The sun's reflection in a wet or polished surface.
pub fn Light.glint(self, normal: Vec3, sharpness: F32) -> Rgb {
  halfway = (@to_sun + vec3(0, 0, 1)).normalize_or_zero()
  @sun * exp((normal.dot(halfway) - 1) * sharpness)
}

// Where a point's shadow falls. It's shortened, since a true one would run out of the picture.
pub fn Light.shadow_of(self, point: Vec3) -> Vec2 {
  point.xy() - @sky.toward_sun * (point.z * 0.36 / @sky.rise)
}

// How much of a pixel is inside an outline that's this far away.
pub fn Light.coverage(self, distance: F32) -> F32 { saturate(0.5 - distance / @pixel) }

// How much sun gets through the tree. Its leaves break up the edge of the shade, and stir.
pub fn Light.through_tree(self, point: Vec2) -> F32 {
  sway = vec2(sin(@time * 0.9 + point.y * 0.03), sin(@time * 1.3 + point.x * 0.04)) * 1.6
  at = vec2((point + sway).dot(@sky.toward_sun) * 0.55, @sky.toward_sun.cross(point + sway))
  gaps = mix(mottle(at / 15), noise((at - sway) / 4), 0.3)
  mix(0.13, 1, smoothstep(-0.12, 0.14, gaps - @sky.shade(point) * 0.64 - 0.05))
}

// The normal of a surface that rises by `slope` along x and y.
pub fn tilted(slope: Vec2) -> Vec3 { vec3(-slope.x, -slope.y, 1).normalize_or_zero() }

// Squeezes any amount of light into what a screen can show, as film does.
pub fn develop(light: Rgb) -> Rgb {
  light.map(x => saturate(x * (1.5 * x + 0.18) / (x * (1.45 * x + 0.85) + 0.22)))
}
