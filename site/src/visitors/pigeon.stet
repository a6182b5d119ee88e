// A pigeon flies in, struts about, and leaves when it's bored or frightened.
import shading { Vec2, sin, vec2 }
import ../cement/footprint { Foot, gained_only }
import ../cement/grid
import ../cement/slab { Pressure }
import ./places

pub const pressure: Pressure = 68_000
const flying_speed: F32 = 170
const walking_speed: F32 = 28
const pace: F32 = 10
const stays_seconds: F32 = 13
const wariness: F32 = 48

pub type Errand = landing(spot: Vec2) | strutting | leaving

pub type Pigeon {
  pub readonly errand: Errand,
  pub readonly at: Vec2,
  pub readonly heading: Vec2,
  pub readonly altitude: F32 = 200,
  pub readonly paces: F32 = 0,
  stayed: F32 = 0,
}

pub fn Pigeon.new(spot: Vec2, heading: Vec2) -> Pigeon {
  Pigeon { errand: :landing(spot), at: spot - heading * 640, heading }
}

pub fn Pigeon.has_left(self) -> Bool { @errand is :leaving and @altitude > 200 }

pub fn Pigeon.is_pecking(self) -> Bool { @errand is :strutting and sin(@stayed * 1.7) > 0.6 }

pub fn Pigeon.beware(edit self, threat: Vec2) {
  if @errand is :strutting and (threat - @at).length() < wariness {
    @heading = places.turned(@heading, @at - threat, 1.2)
    @errand = :leaving
  }
}

pub fn Pigeon.step(edit self, seconds: F32, edit footfalls: List<Foot>) {
  claim gained_only(old footfalls, footfalls, :bird_foot, pressure)

  match @errand {
    :landing(spot) => @glide_to(spot, seconds)
    :strutting => @strut(seconds, edit footfalls)
    :leaving => {
      @at += @heading * (flying_speed * seconds)
      @altitude += 48 * seconds
    }
  }
}

fn Pigeon.glide_to(edit self, spot: Vec2, seconds: F32) {
  distance = (spot - @at).length()
  @at += @heading * (min(flying_speed, 25 + distance * 2) * seconds)
  @altitude = distance * 0.3
  if distance < 2 { (@errand, @altitude) = (:strutting, 0) }
}

fn Pigeon.strut(edit self, seconds: F32, edit footfalls: List<Foot>) {
  @stayed += seconds
  if @stayed > stays_seconds { @errand = :leaving }
  if @is_pecking() { return }

  // It weaves along the path, and turns back from the edges.
  way = vec2(@heading.x.sign(), sin(@stayed * 0.8) + 1 - 2 * @at.y / grid.size.y)
  @heading = places.turned(@heading, way, seconds)
  @at += @heading * (walking_speed * seconds)
  whole_paces = @paces.to_int_clamped()
  @paces += walking_speed * seconds / pace
  if @paces.to_int_clamped() > whole_paces { footfalls.push(@footfall(whole_paces % 2 == 0)) }
}

fn Pigeon.footfall(self, is_left: Bool) -> Foot {
  at = @at + @heading.perpendicular() * (if is_left { -5 } else { 5 })
  Foot {
    outline: :bird_foot,
    at,
    facing: @heading,
    scale: 1.1,
    rim_width: 3,
    depth: 4800,
    pressure,
  }
}
