// What each breed of dog looks like.
import shading { Vec2, Vec3, direction, rgb, sin, vec2, vec3 }
import ../visitors/dog { Breed, Dog, Paw }
import ./figure { Figure, Paint, Rod, glossy, matte, sides }
import ./tools

// `height` is that of its spine, and `trim` colors its muzzle, its legs and the tip of its tail.
data Looks { height: F32, girth: F32, tail: F32, coat: Paint, ears: Paint, trim: Paint }

const golden = fur(0.44, 0.185, 0.055)
const cream = fur(0.56, 0.33, 0.12)
const rust = fur(0.27, 0.095, 0.022)
const chestnut = fur(0.15, 0.04, 0.014)
const cocoa = fur(0.06, 0.028, 0.016)
const coal = fur(0.018, 0.017, 0.02)
const snow = fur(0.56, 0.55, 0.53)
const spotted = Paint { ..snow, patch: coal.color, patches: 0.27, patch_size: 4.5 }

table looks_of(breed: Breed) -> Looks {
  :retriever    => Looks(46, 13.5, 4.6, golden, rust, cream)
  :dalmatian    => Looks(50, 12, 2.2, spotted, coal, snow)
  :collie       => Looks(44, 13, 5, coal, coal, snow)
  :dachshund    => Looks(22, 12, 2.4, chestnut, cocoa, rust)
  :newfoundland => Looks(42, 16, 5.5, cocoa, coal, chestnut)
}

fn Looks.new(height: F32, girth: F32, tail: F32, coat: Paint, ears: Paint, trim: Paint) -> Looks {
  Looks { height, girth, tail, coat, ears, trim }
}

fn fur(red: F32, green: F32, blue: F32) -> Paint {
  Paint { material: :fur, color: rgb(red, green, blue) }
}

pub fn rods(dog: Dog, time: F32) -> List<Rod> {
  looks = looks_of(dog.breed)
  spine = looks.height + sin(dog.cycles * 12.57) * 1.2
  sway = sin(dog.cycles * 6.283) * 1.3
  (shoulders, hips) =
    (vec3(dog.breed.back / 2, sway, spine), vec3(-dog.breed.back / 2, -sway, spine))
  nape = shoulders + vec3(21, dog.heading.cross(dog.gaze) * 10, 14 - dog.stoop * spine * 0.75)

  var body = Figure { at: dog.at, facing: dog.heading, scale: dog.breed.scale }
  for paw in dog.paws { add_leg(edit body, paw, spine, looks) }
  add_tail(edit body, hips, time, looks)
  body.taper(hips, shoulders - vec3(4, 0, 0), looks.girth * 0.88, looks.girth, looks.coat)
  body.taper(shoulders, nape, looks.girth * 0.78, 8, looks.coat)
  body.ball(nape - vec3(4, 0, 1), 8.8, glossy(rgb(0.5, 0.025, 0.02)))
  body.rods + head(dog, body.place(nape), time, looks)
}

// The knee bends backward, and the paws are gray with cement.
fn add_leg(edit body: Figure, paw: Paw, spine: F32, looks: Looks) {
  offset = (paw.at - body.at) / body.scale
  foot = vec3(offset.dot(body.facing), body.facing.cross(offset), paw.altitude + 2)
  top = vec3(paw.hip.x, paw.hip.y * 0.65, spine - 4)
  knee = top.mix(foot, 0.55) - vec3(if paw.hip.x < 0 { 7 } else { 2 }, 0, 0)
  body.taper(foot - vec3(2, 0, 0), foot + vec3(2, 0, 0), 4.2, 5.2, fur(0.17, 0.16, 0.145))
  body.taper(knee, foot + vec3(-2, 0, 2), 4, 3.4, looks.trim)
  body.taper(top, knee, 7, 4.2, looks.coat)
}

// Each wag travels down the tail to its tip.
fn add_tail(edit body: Figure, hips: Vec3, time: F32, looks: Looks) {
  root = hips + vec3(-8, 0, 4)
  middle = root + Vec3.of(direction(sin(time * 11) * 0.5) * -16, 7)
  tip = middle + Vec3.of(direction(sin(time * 11 - 0.9) * 0.95) * -15, 11)
  body.taper(middle, tip, looks.tail, 1.2, looks.trim)
  body.taper(root, middle, 3.2, looks.tail, looks.coat)
}

fn head(dog: Dog, nape: Vec3, time: F32, looks: Looks) -> List<Rod> {
  facing = dog.gaze.rotate(direction(sin(time * 6) * 0.22 * dog.stoop))
  var figure = Figure { at: nape.xy(), facing, scale: dog.breed.scale, altitude: nape.z }
  nose = vec3(21, 0, -4 - dog.stoop * 9)
  flop = sin(dog.cycles * 12.57 + 1) * 1.3
  figure.rod(
    nose + vec3(-5, 3, -4),
    nose + vec3(-2, 5.5, -7 + flop),
    2.2,
    matte(rgb(0.6, 0.12, 0.14)),
  )
  if dog.has_ball { tools.add_ball(edit figure, nose + vec3(3, 0, -6)) }
  figure.taper(vec3(0, 0, 0), vec3(4, 0, 0), 9.8, 9, looks.coat)
  figure.taper(vec3(12, 0, -2), nose, 5.2, 4.1, looks.trim)
  figure.ball(nose + vec3(3, 0, 1), 2.4, glossy(coal.color))
  for side in sides {
    figure.ball(vec3(8.8, 4.7, 1) * side, 1.5, glossy(rgb(0.008, 0.005, 0.003)))
    figure.taper(vec3(1, 8, 2) * side, vec3(-4, 12 + flop, -4) * side, 3.4, 4.6, looks.ears)
  }

  figure.rods
}
