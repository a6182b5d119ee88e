// What a pigeon looks like, with its wings folded or spread.
import shading { Vec3, direction, fract, rgb, sin, vec3 }
import ../visitors/pigeon { Pigeon }
import ./figure { Figure, Rod, glossy, matte, sides }

const dove = matte(rgb(0.2, 0.24, 0.34))
const slate = matte(rgb(0.045, 0.06, 0.11))
const shimmer = glossy(rgb(0.02, 0.15, 0.11))

pub fn rods(pigeon: Pigeon, time: F32) -> List<Rod> {
  var figure = Figure {
    at: pigeon.at,
    facing: pigeon.heading,
    scale: 1.25,
    altitude: pigeon.altitude,
  }

  for side in sides {
    figure.rod(vec3(0, 3, 0) * side, vec3(-1, 2, 7) * side, 0.7, matte(rgb(0.5, 0.08, 0.07)))
  }

  figure.taper(vec3(-8, 0, 10), vec3(-19, 0, 9), 2.4, 3.2, slate)
  figure.taper(vec3(-7, 0, 10), vec3(3, 0, 12), 4.4, 6.6, dove)
  for side in sides {
    if pigeon.errand is :strutting {
      add_folded_wing(edit figure, side)
    } else {
      add_wing(edit figure, side, time)
    }
  }

  // A walking pigeon holds its head still while its body catches up, and then thrusts it forward.
  head = if pigeon.is_pecking() {
    vec3(14, 0, 8 + sin(time * 17) * 4)
  } else {
    vec3(13 - fract(pigeon.paces) * 4, 0, 20)
  }

  figure.taper(vec3(6, 0, 14), head, 4.2, 2.9, shimmer)
  figure.taper(head, head + vec3(6, 0, -1.5), 1.5, 0.4, matte(rgb(0.5, 0.33, 0.2)))
  figure.ball(head, 3.1, slate)
  figure.rods
}

fn add_folded_wing(edit figure: Figure, side: Vec3) {
  figure.taper(vec3(1, 3.6, 13) * side, vec3(-14, 1.6, 11) * side, 3.6, 1.1, dove)
  figure.rod(vec3(-4, 1.2, 13) * side, vec3(-5, 4.8, 12) * side, 0.6, slate)
  figure.rod(vec3(-7, 1, 12) * side, vec3(-8, 3.8, 12) * side, 0.6, slate)
}

fn add_wing(edit figure: Figure, side: Vec3, time: F32) {
  flap = direction(sin(time * 22) * 0.8 + 0.3)
  for feather in 0..6 {
    tip = direction(1.6 + F32(feather) * 0.18) * (29 - F32(feather) * 2.4)
    paint = if feather < 2 { slate } else { dove }
    figure.taper(
      vec3(3, 4, 13) * side,
      vec3(tip.x + 3, tip.y * flap.x, 13 + tip.y * flap.y) * side,
      3.2,
      2,
      paint,
    )
  }
}
