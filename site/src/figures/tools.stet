// The tool in the player's hand.
import shading { Vec3, rgb, vec2, vec3 }
import ../cement/board
import ../cement/broom
import ../cement/trowel
import ../visitors/ball
import ../worker { Worker, hand_scale }
import ./figure { Figure, Paint, Rod, glossy, matte, sides }

const smear = rgb(0.15, 0.148, 0.14)

const timber = Paint {
  material: :plank,
  color: rgb(0.46, 0.26, 0.1),
  patch: smear,
  patches: 0.2,
  patch_size: 6,
}

const steel = Paint {
  material: :plate,
  color: rgb(0.26, 0.32, 0.4),
  patch: smear,
  patches: 0.15,
  patch_size: 6,
}

const bronze = Paint { ..steel, color: rgb(0.5, 0.3, 0.08) }

const red = glossy(rgb(0.48, 0.04, 0.02))

const bark = Paint {
  material: :matte,
  color: rgb(0.17, 0.085, 0.04),
  patch: rgb(0.36, 0.25, 0.13),
  patches: 0.3,
  patch_size: 3,
}

const straw = Paint { material: :fur, color: rgb(0.62, 0.45, 0.1) }

const rubber = glossy(rgb(0.68, 0.36, 0.02))

pub fn rods(worker: Worker) -> List<Rod> {
  facing = match worker.tool {
    :board | :trowel | :broom => worker.heading
    :jointer => vec2(0, 1)
    else => worker.reach()
  }

  var figure = Figure { at: worker.drawn_at(), facing, altitude: worker.raised * 7 }
  match worker.tool {
    :board => add_board(edit figure)
    :trowel => add_trowel(edit figure)
    :stick => add_stick(edit figure)
    :ball => add_ball(edit figure, vec3(0, 0, ball.radius))
    :hand => add_glove(edit figure)
    :jointer => add_jointer(edit figure)
    :broom => add_broom(edit figure)
  }

  figure.rods
}

fn add_board(edit figure: Figure) {
  end = board.half_length - 4
  figure.rod(vec3(-1, -end, 2), vec3(-1, end, 2), 4, timber)
  for side in sides {
    figure.rod(vec3(-1, 18, 5) * side, vec3(-1, 30, 5) * side, 1.9, red)
  }
}

fn add_trowel(edit figure: Figure) {
  end = trowel.radius - 9
  figure.rod(vec3(0, -end, 0.7), vec3(0, end, 0.7), 9, steel)
  figure.rod(vec3(0, -end, 1), vec3(0, end, 1), 1.2, glossy(rgb(0.05, 0.055, 0.06)))
  figure.rod(vec3(0, -8, 6), vec3(0, 8, 6), 2.9, red)
}

fn add_jointer(edit figure: Figure) {
  figure.rod(vec3(-15, 0, 0.5), vec3(15, 0, 0.5), 1.6, steel)
  figure.rod(vec3(-7, 0, 1), vec3(7, 0, 1), 6, bronze)
  figure.rod(vec3(-5, 0, 6), vec3(7, 0, 6), 2.6, red)
}

// The bristles trail behind the head, and the handle leans the way that the broom is pulled.
fn add_broom(edit figure: Figure) {
  end = broom.half_length - 2
  for tuft in 0..=22 {
    across = end * (F32(tuft) / 11 - 1)
    figure.taper(vec3(-6, across, 0), vec3(1, across, 4), 2.2, 1.6, straw)
  }

  figure.rod(vec3(1.5, -end, 5), vec3(1.5, end, 5), 2.6, Paint { ..timber, color: red.color })
  figure.rod(vec3(2, 0, 7), vec3(62, 0, 38), 1.7, matte(timber.color))
}

fn add_stick(edit figure: Figure) {
  bend = vec3(-26, 12, 16)
  figure.taper(vec3(0, 0, 0), bend, 1.1, 1.7, bark)
  figure.taper(bend, vec3(-23, 20, 20), 1.2, 0.7, bark)
  figure.taper(bend, vec3(-54, 19, 34), 1.7, 2.2, bark)
}

// The fingers match those of the print that the hand leaves.
fn add_glove(edit figure: Figure) {
  figure.scale = hand_scale
  for tip in [vec2(13, -7), vec2(15.5, -1), vec2(13.8, 4.8), vec2(8.8, 9.8)] {
    figure.taper(vec3(0, tip.y * 0.5, 2), vec3(tip.x, tip.y, 1), 2.1, 1.7, rubber)
  }

  figure.taper(vec3(-7, -4, 2), vec3(0, -12.5, 1), 2.8, 1.8, rubber)
  figure.taper(vec3(-2.5, 0.3, 2), vec3(-12, 0, 4), 6.8, 4.8, rubber)
  figure.taper(vec3(-14, 0, 4), vec3(-24, 0, 10), 4.9, 6, rubber)
  figure.rod(vec3(-28, -4.6, 11), vec3(-28, 4.6, 11), 2.6, matte(rgb(0.04, 0.1, 0.22)))
}

pub fn add_ball(edit figure: Figure, at: Vec3) {
  figure.ball(at, ball.radius / figure.scale, matte(rgb(0.55, 0.75, 0.03)))
}
