// The path in windows of other shapes. test/bars.py checks that the bars fit in them.
import test_tabs { css, wait }
import ./driving { drag, open_path, point, resize, upright_phone, wide_phone }
import ./seeing { color, draw, is_autumnal, is_red, lifted_handle, patches, which_changed }

with test_tabs

test "on a phone the path runs down the screen, and a second finger doesn't snatch the tool" {
  set_time_limit(12m)
  (tab, canvas) = (open_path(), css("canvas"))
  tab.resize(360, 670)  // A pixel is again a cell, and the path's corner is at (270, 95).
  tools = tab.bounding_box(css(".tools"))
  expect tools.x > 270 and tools.x + tools.width <= 360
  tab.click("Stick")
  tab.finger_down(canvas, 250, 115)
  tab.finger_down(canvas, 110, 500, finger: 2)
  tab.finger_move(canvas, 110, 400, finger: 2)
  tab.finger_up(finger: 2)
  tab.finger_move(canvas, 250, 215)
  tab.finger_up()
  draw(tab)
  for y in [125.0, 155.0, 185.0] {
    expect tab.color_at(canvas, 251, y).r + 80 < tab.color_at(canvas, 247, y).r
  }
}

test "turning a phone turns an L and the tree a quarter clockwise, and turning it back undoes that" {
  set_time_limit(12m)
  tab = open_path()
  tab.press("3")
  wait(8s)  // The retriever is as golden as a leaf, so it has to leave first.

  // These are on the long stroke, on the short one, and where a mirror would show the short one.
  points = [(200, 50), (200, 125), (230, 140), (230, 40), (170, 140)]
  blank = [upright_phone, wide_phone].map(window => patches(tab, window, points))
  drag(tab, [(200, 40), (200, 140), (260, 140)], window: wide_phone)
  point(tab, 500, 90, window: wide_phone)
  for index, window in [upright_phone, wide_phone] {
    written = patches(tab, window, points)
    expect which_changed(blank[index], written) == [true, true, true, false, false]
    columns = List.filled_by(20, step => 340 + step * 5)
    leaves = [-55, 235].map(y => columns.count(x => is_autumnal(color(tab, x, y, window: window))))
    expect leaves[0] >= 8 and leaves[1] <= 2
  }
}

test "on an upright phone, the path's top right corner is its first cell, and a joint runs across" {
  set_time_limit(12m)
  (tab, canvas) = (open_path(), css("canvas"))
  tab.press("4")
  point(tab, 500, 90)
  points = [(14, 16), (14, 164), (70, 25), (70, 165)]
  blank = patches(tab, wide_phone, points)

  // These places are worked out by hand. The path's corners are at (82, 120) and (308, 724).
  resize(tab, upright_phone)
  tab.finger_down(canvas, 290, 138)
  tab.finger_up()
  tab.press("6")
  tab.finger_down(canvas, 310, 208)
  tab.finger_move(canvas, 230, 208)
  tab.finger_up()
  tab.point_at(canvas, 195, 740)
  expect which_changed(blank, patches(tab, wide_phone, points)) == [true, false, true, false]
}

// The canvas has fewer pixels than so large a window, and rounding makes it square.
test "in a large window that's only just upright, the tool is drawn at the pointer" {
  set_time_limit(12m)
  tab = open_path()
  window = (1800, 1801)
  resize(tab, window)
  tab.press("2")
  point(tab, 60, 30, window: window)
  draw(tab)
  expect is_red(color(tab, 60, 30, window: window, rise: lifted_handle))
}
