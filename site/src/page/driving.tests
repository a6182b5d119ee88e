// How the page's tests open it, work its controls and read its words. A point of the world is a
// column and a row, and `place_of` is the one way from there to a place in the window.
import test_tabs { BrowserTab, css, open_blank_tab, wait }
import ../play { Point }

// This is in pixels.
pub type WindowSize = (Int, Int)

// In a window of this size a pixel is a cell, and the path's top left corner is at (28, 110).
pub const usual_window: WindowSize = (536, 400)
pub const wide_phone: WindowSize = (844, 390)
pub const upright_phone: WindowSize = (390, 844)

pub const nothing_to_undo = "There's nothing to undo."

// Opens the first afternoon in the usual window. Nothing is drawn until a test calls `draw`.
pub fn open_path() -> BrowserTab {
  tab = open_blank_tab()
  tab.add_gpu()
  tab.resize(usual_window.0, usual_window.1)
  tab.set_frame_rate(10)
  tab.visit("/")
  tab.set_gpu_drawing(false)
  wait(200ms)
  tab
}

pub fn resize(tab: BrowserTab, window: WindowSize) {
  tab.resize(window.0, window.1)
  wait(100ms)
}

// Where a window should show a point of the world. A tall one is turned a quarter clockwise. This
// checks framing.stet, so it doesn't use it.
pub fn place_of(x: F64, y: F64, window: WindowSize = usual_window) -> (F64, F64) {
  (width, height) = (F64(window.0), F64(window.1))
  (right, down, pixels_a_cell) = if height > width {
    (90.0 - y, x - 240.0, min(height / 670.0, width / 280.0))
  } else {
    (x - 240.0, y - 90.0, min(width / 536.0, height / 310.0))
  }

  (width / 2.0 + right * pixels_a_cell, height / 2.0 + down * pixels_a_cell)
}

pub fn point(tab: BrowserTab, x: Int, y: Int, window: WindowSize = usual_window) {
  place = place_of(F64(x), F64(y), window: window)
  tab.point_at(css("canvas"), place.0, place.1)
}

// Drags the tool through some points with the mouse, and then takes it off the path.
pub fn drag(tab: BrowserTab, points: [Point], window: WindowSize = usual_window) {
  for index, (x, y) in points {
    point(tab, x, y, window: window)
    if index == 0 { tab.pointer_down() }
  }

  tab.pointer_up()
  point(tab, 500, 220, window: window)
}

// Drags the tool through some points with a finger, and leaves it at the last.
pub fn swipe(tab: BrowserTab, points: [Point], window: WindowSize = usual_window) {
  for index, (x, y) in points {
    place = place_of(F64(x), F64(y), window: window)
    if index == 0 {
      tab.finger_down(css("canvas"), place.0, place.1)
    } else {
      tab.finger_move(css("canvas"), place.0, place.1)
    }
  }

  tab.finger_up()
}

pub fn hold(tab: BrowserTab, key: Str, time: Duration) {
  tab.key_down(key)
  wait(time)
  tab.key_up(key)
}

// The hurry and the shower take up to 27 seconds between them.
pub fn wait_for_verdict() { wait(30s) }

pub fn play_to_verdict(tab: BrowserTab) {
  tab.click("Call it a day")
  wait_for_verdict()
}

pub fn pour_another(tab: BrowserTab) {
  tab.click("Pour another")
  wait(300ms)
}

// The number on the gauge with this label.
pub fn gauge(tab: BrowserTab, label: Str) -> Int {
  text = tab.texts(css("li", showing: label))[0]
  text.strip_prefix("{label} ")?.strip_suffix("%")?.to_int() else panic("not a percentage")
}

// Presses Z, and returns whether the advice then says that there was nothing to undo.
pub fn is_undo_refused(tab: BrowserTab) -> Bool {
  tab.press("z")
  wait(500ms)
  tab.is_visible(nothing_to_undo)
}
