// The shapes that get pressed into the paste. Each function gives a point's distance from an
// outline, which is negative inside it. Every shape points along x.
import shading { Vec2, abs, direction, fract, saturate, sin, smoothstep, vec2 }

// `reach` is the radius of a circle that holds the shape at its usual size.
pub table Outline | reach: F32 {
  paw             | 11
  bird_foot       | 7
  tire            | 5
  maple_leaf      | 13
  beech_leaf      | 13
  hand            | 19
  dot             | 1
  groove          | 2
}

// A tire's track is pressed in pieces of this length, each with one block of the tread.
pub const tread_length: F32 = 5

pub fn Outline.distance(self, point: Vec2) -> F32 {
  match self {
    :paw => paw(point)
    :bird_foot => bird_foot(point)
    :tire => tire(point)
    :maple_leaf => maple_leaf(point)
    :beech_leaf => beech_leaf(point)
    :hand => hand(point)
    :dot => point.length() - 1
    :groove => groove(point)
  }
}

// How deep the shape presses at a point inside it, as a share of its deepest part.
pub fn Outline.relief(self, point: Vec2) -> F32 {
  match self {
    :tire => 0.75 + 0.25 * sin((point.x + abs(point.y)) * 6.2832 / tread_length)
    :maple_leaf => 0.55 + 0.45 * smoothstep(1.1, 0.2, maple_veins(point))
    :beech_leaf => 0.55 + 0.45 * smoothstep(1.1, 0.2, beech_veins(point))
    else => 1
  }
}

// The shapes are symmetrical, so only one side of each is described.
fn mirrored(point: Vec2) -> Vec2 { vec2(point.x, abs(point.y)) }

// A stroke with round ends, whose radius changes from one end to the other.
fn stroke(point: Vec2, from: Vec2, to: Vec2, from_radius: F32, to_radius: F32) -> F32 {
  along = saturate((point - from).dot(to - from) / (to - from).length_squared())
  (point - from.mix(to, along)).length() - from_radius - (to_radius - from_radius) * along
}

fn paw(point: Vec2) -> F32 {
  at = mirrored(point)
  heel = stroke(at, vec2(-2.4, 0), vec2(-5.4, 2.7), 3.5, 3.1)
  inner_toe = stroke(at, vec2(5.2, 2.9), vec2(8, 3.1), 2.2, 1.7)
  outer_toe = stroke(at, vec2(0.6, 7), vec2(2.8, 8), 2.1, 1.6)
  min(heel, min(inner_toe, outer_toe))
}

fn bird_foot(point: Vec2) -> F32 {
  at = mirrored(point)
  middle = stroke(at, vec2(-4, 0), vec2(5, 0), 0.9, 0.9)
  min(middle, stroke(at, vec2(-1, 0), vec2(3, 3.8), 0.9, 0.9))
}

// A piece of track has sides but no ends, so its paste goes sideways and not into the groove.
fn tire(point: Vec2) -> F32 {
  if abs(point.x) < tread_length / 2 { abs(point.y) - 3.6 } else { 99 }
}

// A groove is pressed in the same way, one row at a time.
fn groove(point: Vec2) -> F32 {
  if -0.5 <= point.x < 0.5 { abs(point.y) - 1.48 } else { 99 }
}

fn hand(at: Vec2) -> F32 {
  var nearest = stroke(at, vec2(-7.5, 0), vec2(-2.5, 0.3), 5.6, 6.6)
  nearest = min(nearest, stroke(at, vec2(-7, -4), vec2(0, -12.5), 2.6, 1.7))
  nearest = min(nearest, stroke(at, vec2(1, -4), vec2(13, -7), 1.7, 1.6))
  nearest = min(nearest, stroke(at, vec2(2, -0.7), vec2(15.5, -1), 1.7, 1.6))
  nearest = min(nearest, stroke(at, vec2(2, 2.6), vec2(13.8, 4.8), 1.7, 1.6))
  min(nearest, stroke(at, vec2(0, 5.2), vec2(8.8, 9.8), 1.6, 1.4))
}

pub fn maple_leaf(point: Vec2) -> F32 {
  at = mirrored(point)
  middle = stroke(at, vec2(2, 0), vec2(11.5, 0), 3.9, 0.1)
  side = stroke(at, vec2(0, 3.2), vec2(6, 9.5), 3.5, 0.1)
  base = stroke(at, vec2(-3.4, 2), vec2(-4.6, 9), 2.6, 0.1)
  min(min(middle, side), min(base, stalk(at)))
}

pub fn maple_veins(point: Vec2) -> F32 {
  (at, fork) = (mirrored(point), vec2(-3.4, 0))
  min(at.y, min(stroke(at, fork, vec2(6, 9.5), 0, 0), stroke(at, fork, vec2(-4.6, 9), 0, 0)))
}

// The blade is the overlap of two circles.
pub fn beech_leaf(point: Vec2) -> F32 {
  at = mirrored(point)
  min((at - vec2(1.5, -6)).length() - 11.6, stalk(at))
}

pub fn beech_veins(point: Vec2) -> F32 {
  at = mirrored(point)
  min(at.y, abs(fract(at.dot(direction(-0.8)) / 3.4) - 0.5) * 3.4)
}

fn stalk(at: Vec2) -> F32 { stroke(at, vec2(-11.5, 0), vec2(-4, 0), 0.4, 0.5) }
