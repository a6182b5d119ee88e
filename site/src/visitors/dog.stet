// A dog trots from one smell to the next, and leaves a print wherever it puts a paw down.
import shading { Vec2, fract, mix, saturate, sin, smoothstep, vec2 }
import ../cement/footprint { Foot, gained_only }
import ../cement/slab { Pressure }
import ./ball { Ball }
import ./places

// `back` is the distance from shoulders to hips, and `stride` how far it goes in one cycle of its
// legs. Both are then multiplied by `scale`.
pub table Breed | scale: F32 | back: F32 | stride: F32 | speed: F32 | pressure: Pressure {
  retriever     | 1          | 46        | 72          | 72         | 82_000
  dalmatian     | 0.95       | 46        | 80          | 100        | 80_000
  collie        | 0.88       | 46        | 84          | 118        | 76_000
  dachshund     | 0.66       | 66        | 46          | 54         | 66_000
  newfoundland  | 1.25       | 44        | 56          | 50         | 88_000
}

// The share of each cycle that a paw spends in the air.
const swing_share: F32 = 0.45

// `hip` is where the leg joins the body, in the dog's own coordinates.
pub data Paw { hip: Vec2, at: Vec2, planted_at: Vec2, altitude: F32 = 0, is_down: Bool = true }

// `sniffing` is how many more seconds it will stand still, and `stoop` is how low its nose is.
pub type Dog {
  pub readonly breed: Breed,
  pub readonly at: Vec2,
  pub readonly heading: Vec2,
  pub readonly gaze: Vec2,
  pub readonly paws: List<Paw>,
  pub readonly cycles: F32 = 0,
  pub readonly stoop: F32 = 0,
  pub readonly has_ball: Bool = false,
  route: List<Vec2>,
  speed: F32 = 0,
  sniffing: F32 = 0,
}

pub fn Dog.new(breed: Breed, at: Vec2, take route: List<Vec2>) -> Dog {
  heading = places.turned(vec2(1, 0), (route.first() else at) - at, 4)
  paws = [vec2(1, -1), vec2(1, 1), vec2(-1, -1), vec2(-1, 1)].map(corner => {
    hip = corner * vec2(breed.back / 2, 11)
    under_hip = at + hip.rotate(heading) * breed.scale
    Paw { hip, at: under_hip, planted_at: under_hip }
  })

  Dog { breed, at, heading, gaze: heading, paws, route }
}

pub fn Dog.has_left(self) -> Bool { @route.is_empty() }

// Drops whatever it was doing to run for a ball. Returns whether it has caught it.
pub fn Dog.chase(edit self, ball: Ball) -> Bool {
  @sniffing = 0
  @has_ball = (ball.at - @at).length() < 62 and ball.altitude < 15
  @route = [places.away_from_path(ball.at)]
  if not @has_ball { @route.insert(0, ball.at) }
  @has_ball
}

pub fn Dog.step(edit self, seconds: F32, edit footfalls: List<Foot>) {
  claim gained_only(old footfalls, footfalls, :paw, @breed.pressure)

  goal = @route.first() else return
  way = (goal - @at).normalize_or_zero()
  @sniffing -= seconds
  is_sniffing = @sniffing > 0

  // It slows for a sharp turn, or it might circle its goal forever.
  pace = if is_sniffing { 0 } else { mix(0.35, 1, saturate(@heading.dot(way))) }
  @speed = mix(@speed, @breed.speed * pace, seconds * 5)
  @stoop = mix(@stoop, if is_sniffing { 1 } else { 0 }, seconds * 6)
  if not is_sniffing {
    @heading = places.turned(@heading, way, seconds * @breed.speed / 40)
  }

  @gaze = places.turned(@gaze, places.turned(@heading, way, 0.6), seconds * 4)

  @at += @heading * (@speed * seconds)
  @cycles += @speed * seconds / (@breed.stride * @breed.scale)
  for index in 0..@paws.size { @move_paw(index, edit footfalls) }
  if (goal - @at).length() < 45 { @arrive() }
}

fn Dog.arrive(edit self) {
  _ = @route.remove(0)
  if @route.size % 2 == 0 { @sniffing = 1.8 }
}

fn Dog.move_paw(edit self, index: Int, edit footfalls: List<Foot>) {
  phase = fract(@cycles - @delay(@paws[index].hip))
  edit paw = @paws[index]

  // The right paws reach farther than the left, so that the two rows of prints are staggered.
  reach = vec2(@breed.stride * (if paw.hip.y > 0 { 0.38 } else { 0.15 }), 0)
  landing = @at + (paw.hip + reach).rotate(@heading) * @breed.scale
  if phase < swing_share {
    paw.at = paw.planted_at.mix(landing, smoothstep(0, swing_share, phase))
    paw.altitude = sin(phase / swing_share * 3.1416) * 7
    paw.is_down = false
  } else if not paw.is_down {
    paw = Paw { hip: paw.hip, at: landing, planted_at: landing }
    footfalls.push(@footfall(landing))
  }
}

// A hind paw is timed to land halfway between two prints of the forepaw on its side.
fn Dog.delay(self, hip: Vec2) -> F32 {
  side: F32 = if hip.y > 0 { 0.5 } else { 0 }
  if hip.x > 0 { side } else { side + 0.5 + @breed.back / @breed.stride }
}

fn Dog.footfall(self, at: Vec2) -> Foot {
  scale = @breed.scale
  Foot {
    outline: :paw,
    at,
    facing: @heading,
    scale,
    rim_width: 5.5,
    depth: 6000 * scale,
    pressure: @breed.pressure,
  }
}
