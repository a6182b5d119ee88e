// How the page's tests read its picture, which is as it was at the last call of `draw`.
import test_tabs { BrowserTab, TestColor, css, wait }
import ../play { Point }
import ./driving { WindowSize, place_of, resize, usual_window }

// The trowel's handle is seen this many cells up the picture from its blade.
pub const lifted_handle = 4.7
pub const pressed_handle = 2.2

// Drawing in software is slow, so it's only done for the frames that a test looks at.
pub fn draw(tab: BrowserTab) {
  tab.set_gpu_drawing(true)
  wait(100ms)
  tab.set_gpu_drawing(false)
}

// The color at a point of the world, or `rise` cells up the picture, for what stands above it.
pub fn color(
  tab: BrowserTab,
  x: Int,
  y: Int,
  window: WindowSize = usual_window,
  rise: F64 = 0.0,
) -> TestColor {
  place = place_of(F64(x), F64(y) - rise, window: window)
  tab.color_at(css("canvas"), place.0, place.1)
}

pub fn is_autumnal(seen: TestColor) -> Bool { seen.r > seen.g and seen.r > seen.b + 70 }
pub fn is_blue(seen: TestColor) -> Bool { seen.b > seen.r + 50 and seen.b > seen.g + 40 }
pub fn is_golden(seen: TestColor) -> Bool { seen.r > seen.b + 80 and seen.g > seen.b + 40 }
pub fn is_green(seen: TestColor) -> Bool { seen.g > seen.r + 50 and seen.g > seen.b + 40 }
pub fn is_lime(seen: TestColor) -> Bool { seen.g > seen.r and seen.g > seen.b + 70 }
pub fn is_magenta(seen: TestColor) -> Bool { seen.r > seen.g + 100 and seen.b > seen.g + 100 }
pub fn is_red(seen: TestColor) -> Bool { seen.r > seen.g + 70 and seen.r > seen.b + 70 }
pub fn is_sky_blue(seen: TestColor) -> Bool { seen.b > 140 and seen.b > seen.r + 30 }
pub fn is_teal(seen: TestColor) -> Bool { seen.g > seen.r + 60 and seen.b > seen.r + 60 }
pub fn is_white(seen: TestColor) -> Bool { min(seen.r, min(seen.g, seen.b)) > 235 }
pub fn is_yellow(seen: TestColor) -> Bool { seen.r > seen.b + 110 }

// Averages a few pixels, so that one stone or fleck of sun doesn't decide it.
pub fn brightness(tab: BrowserTab, x: Int, y: Int) -> Int {
  samples = [(0, 0), (-2, -1), (2, 1), (1, -2), (-1, 2)].map(
    ((right, down)) => color(tab, x + right, y + down)
  )
  samples.sum(sample => sample.r + sample.g + sample.b) / 15
}

// Whether a groove of the stick runs along a row here, with its wall on the sun's side in shadow.
pub fn shows_groove(tab: BrowserTab, x: Int, y: Int) -> Bool {
  color(tab, x, y - 2).r + 80 < color(tab, x, y + 2).r
}

// The greens of the pixels around a point of the world.
pub fn patch(tab: BrowserTab, at: Point, window: WindowSize = usual_window) -> List<Int> {
  (x, y) = place_of(F64(at.0), F64(at.1), window: window)
  List.filled_by(49, step => {
    (right, down) = (F64(step % 7 * 2 - 6), F64(step / 7 * 2 - 6))
    tab.color_at(css("canvas"), x + right, y + down).g
  })
}

// How far apart two patches are, on average.
pub fn difference(one: [Int], other: [Int]) -> Int {
  List.filled_by(one.size, index => (one[index] - other[index]).abs()).sum() / one.size
}

// Draws the world in a window, and returns the patch around each of some of its points.
pub fn patches(tab: BrowserTab, window: WindowSize, points: [Point]) -> List<List<Int>> {
  resize(tab, window)
  draw(tab)
  points.map(at => patch(tab, at, window: window))
}

pub fn which_changed(before: [List<Int>], after: [List<Int>]) -> List<Bool> {
  List.filled_by(before.size, index => difference(before[index], after[index]) > 7)
}
