// Fits the path to the window. A tall window shows it turned a quarter clockwise, to run down it.
import shading { Camera2d, Vec2, vec2 }
import ../cement/grid

// The least that's shown around the path, which leaves room for the controls. style.css fits the
// bars into these margins, and marks the numbers that it derives from them.
const wide_margins: Vec2 = vec2(56, 130)
const upright_margins: Vec2 = vec2(190, 100)

pub data Framing { camera: Camera2d, is_upright: Bool }

pub fn Framing.new(width: F32, height: F32) -> Framing {
  window = vec2(max(width, height), min(width, height)).max(vec2(1, 1))
  margins = if height > width { upright_margins } else { wide_margins }
  size = window * ((grid.size + margins) / window).max_abs_component()
  Framing {
    camera: Camera2d { top_left: (grid.size - size) / 2, size },
    is_upright: height > width,
  }
}

// Converts a direction on the screen to one in the world.
pub fn Framing.turn(self, way: Vec2) -> Vec2 {
  if @is_upright { vec2(way.y, -way.x) } else { way }
}

// Converts a place in the window to one in the scene's picture. Both run from (0, 0) to (1, 1).
pub fn Framing.in_scene(self, uv: Vec2) -> Vec2 {
  if @is_upright { vec2(uv.y, 1 - uv.x) } else { uv }
}

// The point of the world that's shown at a place in the window.
pub fn Framing.point_at(self, uv: Vec2) -> Vec2 { @camera.top_left + @in_scene(uv) * @camera.size }
