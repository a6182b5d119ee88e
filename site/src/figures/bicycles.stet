// A bicycle and its rider, measured from where the back wheel touches the ground.
import math { tau }
import shading { Rgb, Vec2, Vec3, direction, rgb, vec2, vec3 }
import ../visitors/bicycle { Bicycle, wheelbase }
import ./figure { Figure, Paint, Rod, glossy, matte, sides }

const wheel_radius: F32 = 31
const rubber = matte(rgb(0.018, 0.018, 0.02))
const chrome = glossy(rgb(0.4, 0.42, 0.45))
const denim = matte(rgb(0.03, 0.06, 0.14))
const skin = matte(rgb(0.42, 0.22, 0.13))
const ivory = glossy(rgb(0.58, 0.56, 0.5))
const colors: [Rgb] = [rgb(0.01, 0.25, 0.28), rgb(0.5, 0.04, 0.03), rgb(0.6, 0.33, 0.015)]

pub fn rods(bicycle: Bicycle) -> List<Rod> {
  facing = (bicycle.front.at - bicycle.back.at).normalize_or_zero()
  steering = vec2(facing.dot(bicycle.front.heading), facing.cross(bicycle.front.heading))
  spin = -bicycle.back.at.x * facing.x.sign() / wheel_radius
  enamel = glossy(colors[(bicycle.rider + 1) % colors.size])

  var figure = Figure { at: bicycle.back.at, facing }
  add_leg(edit figure, vec3(1, -facing.x.sign(), 1), spin)
  add_wheel(edit figure, 0, vec2(1, 0), spin)
  add_wheel(edit figure, wheelbase, steering, spin)
  add_frame(edit figure, enamel)
  add_leg(edit figure, vec3(1, facing.x.sign(), 1), spin)
  add_body(edit figure, steering, matte(colors[bicycle.rider % colors.size]), enamel)
  figure.rods
}

fn add_wheel(edit figure: Figure, x: F32, heading: Vec2, spin: F32) {
  (hub, pieces) = (vec3(x, 0, wheel_radius), 24)
  for piece in 0..pieces {
    from = hub + spoke(heading, spin + F32(piece) * tau / F32(pieces))
    to = hub + spoke(heading, spin + F32(piece + 1) * tau / F32(pieces))
    if piece % 2 == 0 { figure.rod(hub, from, 0.3, chrome) }
    figure.rod(from, to, 2.6, rubber)
  }
}

fn spoke(heading: Vec2, angle: F32) -> Vec3 {
  Vec3.of(heading * angle.cos(), angle.sin()) * wheel_radius
}

fn add_frame(edit figure: Figure, enamel: Paint) {
  (hub, crank) = (vec3(0, 0, wheel_radius), vec3(41, 0, 26))
  (saddle, stem) = (vec3(27, 0, 72), vec3(85, 0, 78))
  for (from, to) in [(hub, crank), (hub, saddle), (crank, saddle), (crank, stem), (saddle, stem)] {
    figure.rod(from, to, 2, enamel)
  }

  figure.rod(vec3(wheelbase, 0, wheel_radius), stem + vec3(-2, 0, 8), 2, enamel)
}

fn add_leg(edit figure: Figure, side: Vec3, crank_angle: F32) {
  turn = direction(crank_angle) * (14 * side.y)
  pedal = vec3(41 + turn.x, 11, 26 + turn.y) * side
  knee = vec3(56 + turn.x * 0.4, 15, 62 + turn.y * 0.8) * side
  figure.rod(pedal - vec3(4, 0, 0), pedal + vec3(8, 0, 0), 3.8, ivory)
  figure.taper(pedal + vec3(-3, 0, 5), knee, 3.8, 5.4, denim)
  figure.taper(knee, vec3(27, 7, 79) * side, 5.4, 8, denim)
}

fn add_body(edit figure: Figure, steering: Vec2, jacket: Paint, stripe: Paint) {
  stem = vec3(83, 0, 86)
  for side in sides {
    grip = stem + Vec3.of(vec2(-2, 23 * side.y).rotate(steering), 0)
    elbow = vec3(63, 23, 96) * side
    figure.rod(stem, grip, 1.4, chrome)
    figure.ball(grip, 3.8, skin)
    figure.taper(elbow, elbow.mix(grip, 0.75), 4.4, 3.5, jacket)
    figure.taper(vec3(49, 12, 112) * side, elbow, 5.8, 4.4, jacket)
  }

  figure.taper(vec3(29, 0, 85), vec3(44, 0, 108), 12.5, 14.5, jacket)
  figure.ball(vec3(60, 0, 126), 8, skin)
  figure.taper(vec3(55, 0, 132), vec3(61, 0, 132), 8.6, 9.4, ivory)
  for side in sides {
    figure.rod(vec3(51, 2.6, 133) * side, vec3(66, 3, 133) * side, 1.2, stripe)
  }
}
