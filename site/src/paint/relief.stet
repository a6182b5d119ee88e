// Sends the slab to the GPU, as textures that have a pixel for each cell.
import gpu
import graphics { Fragment, Frame, Texture }
import shading { Rgba, Vec2, direction, rgba, transparent, vec2 }
import ../cement/finish { Finish, whole }
import ../cement/grid { cell_millimeters, columns, rows }
import ../cement/slab { Slab, fully_set, level }
import ../world { World }

// The light treats a cell as narrower than it is, which makes slopes steeper and easier to read.
const cell_width: F32 = F32(cell_millimeters) * 0.6

// `state` has the height above the forms in millimeters, and the stiffness, gravel and water from 0
// to 1. `shape` has the slope along x and y, the tangent of the horizon toward the sun, and how
// many millimeters the cell lies below those around it. `marks` has the tools' streaks, the
// depth of a full puddle in millimeters, the grip as 0 or 1, and the broom's bristle times the
// grip.
pub data Relief { state: Texture, shape: Texture, marks: Texture }

pub fn Relief.of(edit frame: Frame, world: World) -> Relief {
  state = state_of(edit frame, world.slab, world.finish)
  toward_sun = world.sky().toward_sun
  shape = frame.render_to_texture(columns, rows, transparent, (edit pass) => {
    pass.fill_with_alpha(:replace, pixel => shape_at(state, pixel.position_2d(), toward_sun))
  })

  Relief { state, shape, marks: marks_of(edit frame, world) }
}

fn state_of(edit frame: Frame, slab: Slab, finish: Finish) -> Texture {
  (heights, stiffness) = (gpu.Buffer.of(slab.heights), gpu.Buffer.of(slab.stiffness))
  (gravel, water) = (gpu.Buffer.of(finish.gravel), gpu.Buffer.of(finish.water))
  frame.render_to_texture(columns, rows, transparent, (edit pass) => {
    pass.fill_with_alpha(:replace, pixel => {
      cell = cell_of(pixel)
      rgba(
        (F32(heights.items()[cell]) - F32(level)) / 1000,
        F32(stiffness.items()[cell]) / F32(fully_set),
        F32(gravel.items()[cell]) / F32(whole),
        F32(water.items()[cell]) / F32(whole),
      )
    })
  })
}

fn marks_of(edit frame: Frame, world: World) -> Texture {
  frame.render_to_texture(columns, rows, transparent, (edit pass) => {
    streaks = gpu.Buffer.of(world.finish.streaks)
    (grip, bristles) = (gpu.Buffer.of(world.finish.grip), gpu.Buffer.of(world.finish.bristles))
    pass.fill_with_alpha(:sum, pixel => {
      cell = cell_of(pixel)
      has_grip = F32(grip.items()[cell])
      rgba(streaks.items()[cell], 0, has_grip, bristles.items()[cell] * has_grip)
    })

    if world.puddles is some(puddles) {
      depths = gpu.Buffer.of(puddles.depths)
      pass.fill_with_alpha(:sum, pixel => rgba(0, F32(depths.items()[cell_of(pixel)]) / 1000, 0, 0))
    }
  })
}

fn cell_of(pixel: Fragment) -> Int {
  min(pixel.row(), rows - 1) * columns + min(pixel.column(), columns - 1)
}

fn shape_at(state: Texture, point: Vec2, toward_sun: Vec2) -> Rgba {
  rise = vec2(
    height_at(state, point + vec2(1, 0)) - height_at(state, point - vec2(1, 0)),
    height_at(state, point + vec2(0, 1)) - height_at(state, point - vec2(0, 1)),
  )
  slope = rise / (2 * cell_width)
  rgba(slope.x, slope.y, horizon(state, point, toward_sun), hollowness(state, point))
}

fn height_at(state: Texture, point: Vec2) -> F32 { state.sample(point / grid.size).r }

// Walks toward the sun in lengthening steps. Beyond the slab, the forms stand at a height of 0.
fn horizon(state: Texture, point: Vec2, toward_sun: Vec2) -> F32 {
  here = height_at(state, point)
  var steepest: F32 = -1, distance: F32 = 1
  for _ in 0..18 {
    there = point + toward_sun * distance
    height = if there.x < 0 or there.y < 0 { 0 } else { height_at(state, there) }
    steepest = max(steepest, (height - here) / (distance * cell_width))
    distance = distance * 1.13 + 0.6
  }

  steepest
}

fn hollowness(state: Texture, point: Vec2) -> F32 {
  var around: F32 = 0
  for turn in 0..8 {
    around += height_at(state, point + direction(F32(turn) * 0.7854) * 5)
  }

  around / 8 - height_at(state, point)
}
