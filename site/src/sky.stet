// The sun, the tree's shade and the weather, which all follow from how far the day has got. The
// rules and the shaders both read a Sky, so the paste sets slowly where the picture shows shade.
import shading { Vec2, direction, mix, saturate, smoothstep, vec2 }

// These are in seconds of the day, at its usual pace.
pub const afternoon_ends: F32 = 200
pub const shower_ends: F32 = afternoon_ends + 16

pub type Phase = afternoon | shower | evening

// `rise` is the tangent of the sun's elevation. `lateness` and the weather run from 0 to 1.
pub data Sky {
  phase: Phase,
  lateness: F32,
  toward_sun: Vec2,
  rise: F32,
  cloud: F32,
  rain: F32,
  soaked: F32,
}

pub fn Sky.at(seconds: F32) -> Sky {
  lateness = saturate(seconds / afternoon_ends)
  clearing = smoothstep(shower_ends - 5, shower_ends + 2, seconds)
  Sky {
    phase: phase_at(seconds),
    lateness,
    toward_sun: direction(mix(-1.95, -2.6, lateness)),
    rise: mix(0.34, 0.17, lateness),
    cloud: smoothstep(afternoon_ends - 10, afternoon_ends, seconds) * (1 - 0.85 * clearing),
    rain: smoothstep(afternoon_ends, afternoon_ends + 3, seconds) * (1 - clearing),
    soaked: saturate((seconds - afternoon_ends) / 12),
  }
}

fn phase_at(seconds: F32) -> Phase {
  if seconds < afternoon_ends {
    :afternoon
  } else if seconds < shower_ends {
    :shower
  } else {
    :evening
  }
}

// How deep a point is in the tree's shade, from 0 to 1. The shade creeps along as the sun sinks.
pub fn Sky.shade(self, point: Vec2) -> F32 {
  at = point - vec2(56, 22) * @lateness
  crown = min((at - vec2(370, -30)).length() - 140, (at - vec2(416, 116)).length() - 84)
  bough = (at - vec2(250, 4)).length() - 54
  smoothstep(22, -22, min(crown, bough))
}

// The afternoon runs from three o'clock to seven.
pub fn Sky.clock(self) -> Text {
  minutes = (@lateness * 48).to_int_clamped(0, 48) * 5
  "{3 + minutes / 60}:{(minutes % 60).zero_pad(2)} pm"
}
