import random
import shading { Vec2, vec2 }
import test_tabs { BrowserTab, TestColor, css, open_tab, role, wait }
import ./page/driving {
  drag, gauge, hold, is_undo_refused, nothing_to_undo, open_path, place_of, play_to_verdict, point,
  pour_another, resize, swipe, upright_phone, usual_window, wait_for_verdict, wide_phone,
}
import ./page/seeing {
  color, difference, draw, is_autumnal, is_blue, is_golden, is_green, is_lime, is_magenta, is_red,
  is_sky_blue, is_teal, is_white, is_yellow, lifted_handle, patch, patches, pressed_handle,
  shows_groove, which_changed,
}
import ./play { Point }
import ./world { World }

with test_tabs

// Averages a few pixels, so that one stone or fleck of sun doesn't decide it.
fn brightness(tab: BrowserTab, x: Int, y: Int) -> Int {
  samples = [(0, 0), (-2, -1), (2, 1), (1, -2), (-1, 2)].map(
    ((right, down)) => color(tab, x + right, y + down)
  )
  samples.sum(sample => sample.r + sample.g + sample.b) / 15
}

// The range from darkest to lightest along a short line across the path, which prints widen.
fn contrast(tab: BrowserTab, x: Int, y: Int) -> Int {
  greens = List.filled_by(16, step => color(tab, x + step, y + step).g).sorted()
  greens[15] - greens[0]
}

// Whether a color shows anywhere on a line across the path.
fn is_across(tab: BrowserTab, x: Int, matches: fn(TestColor) -> Bool) -> Bool {
  List.filled_by(20, step => step * 10 - 20).any(y => matches(color(tab, x, y)))
}

test "a browser with no GPU is told so" {
  expect open_tab("/").is_visible("This page needs WebGPU.")
}

test "the path is warm in the sun, and cool and darker under the tree" {
  set_time_limit(12m)
  tab = open_path()
  draw(tab)
  expect color(tab, 60, 30).r > color(tab, 60, 30).b
  expect color(tab, 330, 55).r < color(tab, 330, 55).b
  expect brightness(tab, 60, 30) > brightness(tab, 330, 55) + 25
}

test "the path lies between wooden forms, in a lawn" {
  set_time_limit(12m)
  tab = open_path()
  draw(tab)
  for y in [-4, 183] { expect color(tab, 100, y).r > color(tab, 100, y).b + 40 }
  for y in [-60, 240] {
    expect color(tab, 100, y).g > max(color(tab, 100, y).r, color(tab, 100, y).b + 20)
  }
}

test "a key or a button chooses a tool, which is drawn at the pointer" {
  set_time_limit(12m)
  tab = open_path()
  tab.click("Hand")
  expect tab.texts(css("[aria-pressed=true]")) == ["Hand"]
  tab.press("2")
  expect tab.texts(css("[aria-pressed=true]")) == ["Trowel"]
  point(tab, 60, 30)
  tab.pointer_down()
  wait(300ms)
  draw(tab)
  expect is_red(color(tab, 60, 28))
  tab.press("1")
  point(tab, 160, 30)
  draw(tab)
  expect is_red(color(tab, 155, 4)) and not is_red(color(tab, 155, 28))
}

test "the stick cuts a groove, whose wall on the sun's side is in shadow" {
  set_time_limit(12m)
  tab = open_path()
  tab.click("Stick")
  drag(tab, [(20, 20), (100, 20)])
  draw(tab)
  for x in [30, 60, 90] { expect shows_groove(tab, x, 20) }
}

test "a retriever crosses the first picture with its shadow, and leaves its prints behind" {
  set_time_limit(12m)
  tab = open_path()
  draw(tab)
  expect is_golden(color(tab, 165, 82))
  (shadowed, untrodden) = (brightness(tab, 190, 147), contrast(tab, 262, 80))
  wait(12s)
  draw(tab)
  expect not is_golden(color(tab, 165, 82))
  expect brightness(tab, 190, 147) > shadowed + 40
  expect contrast(tab, 262, 80) > untrodden + 30
}

test "a cyclist in a teal jacket rides down the path from left to right" {
  set_time_limit(12m)
  tab = open_path()
  wait(28.6s)
  draw(tab)
  expect is_across(tab, 95, is_teal) and not is_across(tab, 245, is_teal)
  wait(900ms)
  draw(tab)
  expect is_across(tab, 245, is_teal) and not is_across(tab, 95, is_teal)
}

test "the tree hangs over the lawn, and a leaf lies on the path until the breeze takes it" {
  set_time_limit(12m)
  tab = open_path()
  draw(tab)
  expect [350, 370, 390, 410, 430].count(x => is_autumnal(color(tab, x, -90))) >= 3
  expect is_autumnal(color(tab, 110, 44))
  wait(6s)
  draw(tab)
  expect not is_autumnal(color(tab, 110, 44))
}

test "the shower darkens the set path, and fills a handprint with sky" {
  set_time_limit(12m)
  tab = open_path()
  tab.click("Hand")
  drag(tab, [(60, 40)])
  draw(tab)
  wet = brightness(tab, 140, 25)
  tab.click("Call it a day")
  wait(5s)
  draw(tab)
  dry = brightness(tab, 140, 25)
  expect dry > wet + 30 and not is_sky_blue(color(tab, 62, 46))
  wait(25s)
  draw(tab)
  expect brightness(tab, 140, 25) < dry - 30 and is_sky_blue(color(tab, 62, 46))
}

test "the board raises the level gauge, and the trowel the smooth one" {
  set_time_limit(12m)
  tab = open_path()
  level = gauge(tab, "Level")
  expect tab.is_visible("Drag the board to carry the heaps into the hollows.")
  drag(tab, [(-10, 45), (470, 45), (10, 45)])
  wait(500ms)
  expect gauge(tab, "Level") > level + 20 and gauge(tab, "Smooth") == 0
  tab.click("Trowel")
  drag(tab, [(0, 30), (480, 30), (0, 30)])
  wait(500ms)
  expect 15 < gauge(tab, "Smooth") < 28 and gauge(tab, "Set") == 0
}

test "the day ends with a verdict, and another path can be poured" {
  set_time_limit(12m)
  tab = open_path()
  tab.click("Stick")
  play_to_verdict(tab)
  expect tab.is_visible("7:00 pm") and gauge(tab, "Set") == 100
  expect tab.is_visible("The dogs have won")
  expect tab.has_text(role(:status), "puddles, holding")
  expect tab.is_visible("Score 0") and tab.texts(css("dt"))[1] == "2 cracks."
  liters = tab.texts(css("dt"))[2].split(' ').list()[3]
  mean = (gauge(tab, "Level") + gauge(tab, "Smooth") + gauge(tab, "Grip")) / 3
  expect tab.texts(css("dd")) == ["{mean}", "−20", "−{liters.replace(".", "")}"]
  tab.click("Inspect")
  pour_another(tab)
  expect tab.is_visible("3:00 pm") and gauge(tab, "Set") == 0
  expect tab.texts(css("[aria-pressed=true]")) == ["Board"]
}

test "the work is still there after the GPU has been lost" {
  set_time_limit(12m)
  tab = open_path()
  tab.click("Stick")
  drag(tab, [(20, 20), (100, 20)])
  tab.lose_gpu(missing_for: 1s)
  wait(3s)
  draw(tab)
  expect shows_groove(tab, 60, 20)
}

test "a pigeon is drawn where it struts, until the pointer shoos it away" {
  set_time_limit(12m)
  var world = World(1)
  for _ in 0..13 * 60 { world.step() }
  at = world.street.pigeons[0].at
  (x, y) = (at.x.to_int_clamped(), at.y.to_int_clamped() - 5)

  tab = open_path()
  wait(12.8s)
  draw(tab)
  expect color(tab, x, y).b > color(tab, x, y).r + 25
  point(tab, x + 30, y)
  wait(2s)
  draw(tab)
  expect color(tab, x, y).b <= color(tab, x, y).r + 25
}

test "a tossed ball lies where it stops, until a dog takes it" {
  set_time_limit(12m)
  tab = open_path()
  tab.click("Ball")
  point(tab, 200, 20)
  drag(tab, [(60, 20)])
  wait(2s)
  draw(tab)
  expect is_lime(color(tab, 33, 18))
  wait(8s)
  draw(tab)
  expect not is_lime(color(tab, 33, 18))
}

test "hard troweling brings up a film of water, which mirrors the sky" {
  set_time_limit(12m)
  tab = open_path()
  tab.click("Trowel")
  drag(tab, [(10, 25), (130, 25), (10, 25), (130, 25), (10, 25)])
  draw(tab)
  warmth = List.filled_by(9, step => color(tab, 30 + step * 10, 25)).map(seen => seen.r - seen.b)
  expect warmth.any(amount => amount < 5)
}

test "on a phone the path runs down the screen, and a second finger doesn't snatch the tool" {
  set_time_limit(12m)
  (tab, canvas) = (open_path(), css("canvas"))
  tab.resize(360, 670)  // A pixel is again a cell, and the path's corner is at (270, 95).
  tools = tab.bounding_box(css(".tools"))
  expect tools.x > 270 and tools.x + tools.width <= 360
  tab.click("Stick")
  tab.finger_down(canvas, 250, 115)
  tab.finger_down(canvas, 110, 500, finger: 2)
  tab.finger_move(canvas, 110, 400, finger: 2)
  tab.finger_up(finger: 2)
  tab.finger_move(canvas, 250, 215)
  tab.finger_up()
  draw(tab)
  for y in [125.0, 155.0, 185.0] {
    expect tab.color_at(canvas, 251, y).r + 80 < tab.color_at(canvas, 247, y).r
  }
}

// Some pixels of the old path, where nothing moves but the rain.
fn old_path_blues(tab: BrowserTab) -> List<Int> {
  List.filled_by(100, step => color(tab, 485 + step % 20, 20 + step / 20 * 35).b)
}

test "streaks of rain fall during the shower" {
  set_time_limit(12m)
  tab = open_path()
  tab.click("Call it a day")
  wait(22s)
  draw(tab)
  first = old_path_blues(tab)
  draw(tab)
  second = old_path_blues(tab)
  expect List.filled_by(100, step => first[step] - second[step]).any(change => change.abs() > 15)
}

test "pressing again where Call it a day was doesn't throw the finished path away" {
  set_time_limit(12m)
  tab = open_path()
  tab.point_at("Call it a day", 20, 10)
  for is_second in [false, true] {
    tab.pointer_down()
    tab.pointer_up()
    if is_second { wait(500ms) } else { wait_for_verdict() }
    expect tab.is_visible("The dogs have won")
  }
}

// The left and right edges of a button, in windows from a small phone's to a desktop's.
fn edges(tab: BrowserTab, label: Str) -> List<(F64, F64)> {
  found = [320, 390, 536, 641, 960, 1920].map(width => {
    tab.resize(width, if width == 641 { 360 } else { 700 })
    box = tab.bounding_box(label)
    (box.x, box.x + box.width)
  })

  tab.resize(usual_window.0, usual_window.1)
  found
}

test "the two buttons that can't be undone never take each other's place" {
  set_time_limit(12m)
  tab = open_path()
  ending = edges(tab, "Call it a day")
  play_to_verdict(tab)
  for index, (left, right) in edges(tab, "Pour another") {
    expect right < ending[index].0 or left > ending[index].1
  }
}

// Whether moving the pointer up and down the path levels it, as a pressed board would.
fn does_moving_level(tab: BrowserTab) -> Bool {
  level = gauge(tab, "Level")
  for x in [470, -10] { point(tab, x, 45) }
  wait(500ms)
  gauge(tab, "Level") > level + 5
}

test "the tool lifts when the browser's menu opens, since the page won't hear the release" {
  set_time_limit(12m)
  tab = open_path()
  point(tab, -10, 45)
  tab.pointer_down()
  tab.fire_event(css("canvas"), "contextmenu")
  expect not does_moving_level(tab)
}

type Interruption = nothing | another_tab | lost_gpu

test "a stroke goes on only for as long as the player can see it" {
  set_time_limit(12m)
  (tab, interruption) = (open_path(), each(Interruption.all))
  point(tab, -10, 45)
  tab.pointer_down()
  match interruption {
    :nothing => {}
    :another_tab => {
      tab.hide()
      tab.show()
    }
    :lost_gpu => tab.lose_gpu(missing_for: 1s)
  }

  wait(3s)
  expect does_moving_level(tab) == (interruption == :nothing)
}

test "a drag does nothing while there's no picture" {
  set_time_limit(12m)
  tab = open_path()
  level = gauge(tab, "Level")
  tab.lose_gpu(missing_for: 1s)
  wait(500ms)
  drag(tab, [(-10, 45), (470, 45), (10, 45)])
  wait(3s)
  expect gauge(tab, "Level") <= level + 5
}

test "the board can be dragged with the keyboard alone" {
  set_time_limit(12m)
  tab = open_path()
  level = gauge(tab, "Level")
  hold(tab, "right", 4s)
  expect gauge(tab, "Level") <= level + 1
  tab.key_down("space")
  hold(tab, "left", 4s)
  hold(tab, "right", 4s)
  expect gauge(tab, "Level") > level + 15
}

test "the arrows take a tool wherever they point on the screen, whichever way the path runs" {
  set_time_limit(12m)
  tab = open_path()

  // A pixel is a cell in both windows. The trowel's handle is drawn two cells beyond its blade.
  (width, height, handle) = each((536, 400, (180.0, 198.0)), (360, 670, (182.0, 200.0)))
  tab.resize(width, height)
  tab.press_in("Trowel", "space")
  tab.point_at(css("canvas"), 180, 200)
  for (keys, time, offset) in [(("right", "down"), 500ms, 60.0), (("left", "up"), 1s, -60.0)] {
    hold(tab, keys.0, time)
    hold(tab, keys.1, time)
    tab.key_down("space")
    wait(300ms)
    draw(tab)
    expect is_red(tab.color_at(css("canvas"), handle.0 + offset, handle.1 + offset))
    tab.key_up("space")
  }
}

test "a finger that rests before it drags keeps hold of the tool" {
  set_time_limit(12m)
  (tab, canvas) = (open_path(), css("canvas"))
  level = gauge(tab, "Level")
  (start, end) = (place_of(-10, 45), place_of(470, 45))
  tab.finger_down(canvas, start.0, start.1)
  tab.fire_event(canvas, "contextmenu")  // A phone reports a long press in this way.
  for (x, y) in [end, start] { tab.finger_move(canvas, x, y) }
  wait(500ms)
  expect gauge(tab, "Level") > level + 15
}

// How much the picture changes from each of 30 pixels in a line to the next.
fn roughness(tab: BrowserTab, x: Int, y: Int, right: Int, down: Int) -> Int {
  greens = List.filled_by(30, step => color(tab, x + step * right, y + step * down).g)
  List.filled_by(29, step => (greens[step + 1] - greens[step]).abs()).sum()
}

// The darkest pixel of a row that's within 16 of a column, and its column.
fn darkest(tab: BrowserTab, x: Int, y: Int) -> (Int, Int) {
  List.filled_by(33, step => (color(tab, x + step - 16, y).g, x + step - 16)).sorted()[0]
}

test "the last picture shows a joint, and the broom's ridges along its stroke" {
  set_time_limit(12m)
  tab = open_path()
  drag(tab, [(-10, 44), (300, 44)])
  drag(tab, [(-10, 136), (300, 136)])
  wait(55s)
  tab.press("2")
  for y in [10, 35] { drag(tab, [(0, y), (150, y), (0, y)]) }
  tab.press("6")
  for _ in 0..2 { drag(tab, [(130, -5), (150, 185)]) }
  wait(22s)
  expect gauge(tab, "Grip") == 0
  tab.press("7")
  drag(tab, [(60, -60), (60, 190)])
  wait(500ms)
  expect 15 <= gauge(tab, "Grip") <= 19
  play_to_verdict(tab)
  draw(tab)
  expect tab.is_visible("1 crack.")
  expect roughness(tab, 50, 12, 1, 0) > 3 * roughness(tab, 60, 4, 0, 1)
  for y in [12, 30] { expect darkest(tab, 130, y).0 + 40 < color(tab, 115, y).g }
}

test "cracks appear with the shower, and wander across the path" {
  set_time_limit(12m)
  tab = open_path()
  for y in [44, 136] { drag(tab, [(-10, y), (300, y)]) }
  tab.press("2")  // Bare gravel is as dark as a crack.
  for y in [20, 20, 150, 150] { drag(tab, [(100, y), (220, y), (100, y)]) }
  tab.click("Call it a day")
  wait(5s)
  draw(tab)
  expect [10, 30, 140, 160].all(y => darkest(tab, 160, y).0 + 40 > brightness(tab, 130, y))
  wait_for_verdict()
  draw(tab)
  expect [10, 30, 140, 160].all(y => darkest(tab, 160, y).0 + 40 < brightness(tab, 130, y))
  places = [10, 30, 140, 160].map(y => darkest(tab, 160, y).1).sorted()
  expect places[3] - places[0] >= 5
}

test "Inspect starts off, and its key or its button turns it and its legend on and off" {
  set_time_limit(12m)
  tab = open_path()
  expect tab.attribute("Inspect", "aria-pressed") == "false" and tab.count(css(".legend")) == 0
  tab.press("i")
  expect tab.texts(css("[aria-pressed=true]")) == ["Inspect", "Board"]
  expect tab.texts(css(".legend li"))
    == ["Too high", "Too low", "Ready to sweep", "Joint", "Would crack"]
  tab.click("Inspect")
  expect tab.texts(css("[aria-pressed=true]")) == ["Board"] and tab.count(css(".legend")) == 0
}

// Whether any of 20 pixels in a row has a color.
fn is_along(tab: BrowserTab, x: Int, y: Int, matches: fn(TestColor) -> Bool) -> Bool {
  List.filled_by(20, step => color(tab, x + step, y)).any(seen => matches(seen))
}

// Whether a crack is chalked within 10 cells of a column. It's dashed, so this tries three rows.
fn shows_crack(tab: BrowserTab, x: Int) -> Bool {
  [153, 155, 157].any(y => is_along(tab, x - 10, y, is_magenta))
}

test "Inspect shows what's high, low and ready, the joints, and where a crack would come" {
  set_time_limit(12m)
  tab = open_path()
  tab.press("i")
  draw(tab)
  heights = World(1).slab.heights
  by_height = List.filled_by(130, step => 345 + step).sorted_by(x => heights[70 * 480 + x])
  expect is_blue(color(tab, by_height[0], 70)) and is_red(color(tab, by_height[129], 70))
  expect not is_along(tab, 20, 170, is_green)
  expect shows_crack(tab, 160)

  wait(74s)
  tab.press("6")
  for _ in 0..5 { drag(tab, [(160, -5), (160, 185)]) }
  draw(tab)
  expect is_along(tab, 20, 170, is_green) and not is_along(tab, 390, 170, is_green)
  expect is_white(color(tab, 160, 155))
  expect not shows_crack(tab, 160) and shows_crack(tab, 320)
}

// The verdict on a short afternoon, and a line of its last picture.
fn outcome(is_inspecting: Bool) -> (Text, List<Int>) {
  tab = open_path()
  if is_inspecting { tab.press("i") }
  for key in ["1", "2", "6", "7"] {
    tab.press(key)
    drag(tab, [(100, -5), (300, 185)])
    wait(1s)
  }

  play_to_verdict(tab)
  if is_inspecting { tab.press("i") }
  draw(tab)
  seen = (tab.screen(), List.filled_by(40, step => color(tab, 90 + step * 5, step * 4).g))
  tab.close()
  seen
}

test "the path and the verdict are the same with Inspect on" {
  set_time_limit(12m)
  expect outcome(true) == outcome(false)
}

const hint = "The arrows move the tool, and Space presses it."

test "the arrows' hint waits for an arrow, Space or Tab, and a tool's number doesn't bring it" {
  set_time_limit(12m)
  tab = open_path()
  for keys in ["left", "space", "tab shift+tab"] {
    drag(tab, [(60, 40)])
    for key in ["2", "i"] { tab.press(key) }
    expect tab.is_focused(css("canvas")) and not tab.is_visible(hint)
    for key in keys.split(' ') { tab.press(key) }
    expect tab.is_visible(hint)
  }
}

test "a joint can be cut with the keyboard alone, or with a finger" {
  set_time_limit(12m)
  tab = open_path()
  for y in [44, 136] { drag(tab, [(-10, y), (490, y)]) }
  wait(37s)
  point(tab, 160, -10)
  tab.press("6")
  tab.key_down("space")
  hold(tab, "down", 2s)
  hold(tab, "right", 300ms)
  tab.key_up("space")
  swipe(tab, [(320, 190), (352, -10)])
  play_to_verdict(tab)
  expect tab.is_visible("No cracks.")
}

test "Z, Ctrl+Z or the button takes a groove out of the picture, just once" {
  set_time_limit(12m)
  tab = open_path()
  tab.click("Stick")
  for way in ["z", "ctrl+z", "button"] {
    drag(tab, [(20, 20), (100, 20)])
    draw(tab)
    expect [30, 60, 90].all(x => shows_groove(tab, x, 20))
    for is_second in [false, true] {
      if way == "button" { tab.click("Undo") } else { tab.press(way) }
      wait(500ms)
      expect tab.is_visible(nothing_to_undo) == is_second
    }

    draw(tab)
    expect not [30, 60, 90].any(x => shows_groove(tab, x, 20))
    expect tab.texts(css("[aria-pressed=true]")) == ["Stick"]
  }

  wait(3s)
  expect not tab.is_visible(nothing_to_undo)
}

test "Z waits for the lift even if it's held, and Pour another ends the chance" {
  set_time_limit(12m)
  tab = open_path()
  tab.click("Stick")
  point(tab, 20, 20)
  tab.pointer_down()
  point(tab, 60, 20)
  tab.key_down("z")
  point(tab, 100, 20)
  tab.pointer_up()
  tab.key_repeat("z")
  tab.key_up("z")
  expect not is_undo_refused(tab) and is_undo_refused(tab)

  drag(tab, [(20, 20), (100, 20)])
  play_to_verdict(tab)
  pour_another(tab)
  expect is_undo_refused(tab)
}

test "Inspect loses an undone joint, and shows two cracks again" {
  set_time_limit(12m)
  tab = open_path()
  for y in [44, 136] { drag(tab, [(-10, y), (490, y)]) }
  wait(37s)
  for key in ["i", "6"] { tab.press(key) }
  drag(tab, [(100, -5), (100, 185)])
  for is_undone in [false, true] {
    if is_undone { tab.press("z") }
    draw(tab)
    expect is_white(color(tab, 100, 155)) == not is_undone
    cracks = [160, 290, 320].map(x => shows_crack(tab, x))
    expect cracks == [is_undone, not is_undone, is_undone]
  }
}

test "on a small phone, either way up, a tap on Undo takes back a handprint" {
  set_time_limit(12m)
  (tab, window) = (open_path(), each((320, 568), (568, 320)))
  at = (63, 31)
  resize(tab, window)
  tab.tap("Hand")
  var seen = List<List<Int>>()
  for step in 0..3 {
    if step == 1 { swipe(tab, [at], window: window) }
    if step == 2 { tab.tap("Undo") }
    point(tab, 0, 200, window: window)
    wait(200ms)
    draw(tab)
    seen.push(patch(tab, at, window: window))
  }

  expect difference(seen[0], seen[1]) > 15 and difference(seen[0], seen[2]) < 3
}

test "turning a phone turns an L and the tree a quarter clockwise, and turning it back undoes that" {
  set_time_limit(12m)
  tab = open_path()
  tab.press("3")
  wait(8s)  // The retriever is as golden as a leaf, so it has to leave first.

  // These are on the long stroke, on the short one, and where a mirror would show the short one.
  points = [(200, 50), (200, 125), (230, 140), (230, 40), (170, 140)]
  blank = [upright_phone, wide_phone].map(window => patches(tab, window, points))
  drag(tab, [(200, 40), (200, 140), (260, 140)], window: wide_phone)
  point(tab, 500, 90, window: wide_phone)
  for index, window in [upright_phone, wide_phone] {
    written = patches(tab, window, points)
    expect which_changed(blank[index], written) == [true, true, true, false, false]
    columns = List.filled_by(20, step => 340 + step * 5)
    leaves = [-55, 235].map(y => columns.count(x => is_autumnal(color(tab, x, y, window: window))))
    expect leaves[0] >= 8 and leaves[1] <= 2
  }
}

test "on an upright phone, the path's top right corner is its first cell, and a joint runs across" {
  set_time_limit(12m)
  (tab, canvas) = (open_path(), css("canvas"))
  tab.press("4")
  point(tab, 500, 90)
  points = [(14, 16), (14, 164), (70, 25), (70, 165)]
  blank = patches(tab, wide_phone, points)

  // These places are worked out by hand. The path's corners are at (82, 120) and (308, 724).
  resize(tab, upright_phone)
  tab.finger_down(canvas, 290, 138)
  tab.finger_up()
  tab.press("6")
  tab.finger_down(canvas, 310, 208)
  tab.finger_move(canvas, 230, 208)
  tab.finger_up()
  tab.point_at(canvas, 195, 740)
  expect which_changed(blank, patches(tab, wide_phone, points)) == [true, false, true, false]
}

fn pour_another_by_keys(tab: BrowserTab) {
  tab.press_in("Call it a day", "enter")
  wait_for_verdict()
  tab.press_in("Pour another", "enter")
  wait(300ms)
}

// The middle of the glove that's drawn near the sunny end.
fn glove(tab: BrowserTab) -> Vec2 {
  draw(tab)
  var sum = Vec2.zero(), count: F32 = 0
  for x in 4..48 by 2 {
    for y in 20..100 by 2 {
      if is_yellow(color(tab, x, y)) { (sum, count) = (sum + vec2(F32(x), F32(y)), count + 1) }
    }
  }

  expect count > 50
  sum / count
}

// Moves the hand aside, and returns whether Z then changes the picture at a point of the world.
fn does_undo_change(tab: BrowserTab, at: Point) -> Bool {
  hold(tab, "right", 1s)
  before = patches(tab, usual_window, [at])
  tab.press("z")
  which_changed(before, patches(tab, usual_window, [at]))[0]
}

test "after Pour another, Space presses the hand where it's drawn, and the arrows go on from there" {
  set_time_limit(12m)
  (tab, rows) = (open_path(), each(0, 12))
  hold(tab, "right", 3s)
  pour_another_by_keys(tab)
  tab.press("4")
  start = glove(tab)
  expect (start - vec2(24, 52)).length() < 10
  if rows > 0 { hold(tab, "down", 100ms) }
  expect (glove(tab) - start - vec2(0, F32(rows))).length() < 2
  tab.press("space")
  wait(500ms)
  expect (glove(tab) - start - vec2(0, F32(rows))).length() < 2
  expect does_undo_change(tab, (24, 52 + rows))
}

// The things that move a tool, or that might make the page lose track of it.
type Move = by_pointer | by_finger | by_arrow | stroke | wandering_groove | away | turn | new_pour

// Makes a move with the trowel, and returns where it leaves a tool that was `at` a point.
fn make(tab: BrowserTab, move: Move, at: Point, edit rng: random.Rng) -> Point {
  target = (20 + rng.below(100), 10 + rng.below(40))
  (key, way) = if at.0 < 80 { ("right", 1) } else { ("left", -1) }
  match move {
    :by_pointer => point(tab, target.0, target.1)
    :by_finger => swipe(tab, [at, target])
    :by_arrow => hold(tab, key, 300ms)
    :stroke | :wandering_groove => {
      if move == :wandering_groove { tab.press("6") }
      tab.key_down("space")
      hold(tab, key, 300ms)
      tab.key_up("space")
    }
    :away => {
      tab.hide()
      tab.show()
    }
    :turn => for size in [upright_phone, usual_window] { resize(tab, size) }
    :new_pour => pour_another_by_keys(tab)
  }

  tab.press("2")
  match move {
    :by_pointer | :by_finger => target
    :by_arrow | :stroke => (at.0 + way * 36, at.1)
    :wandering_groove | :away | :turn => at
    :new_pour => (24, 52)
  }
}

test "whatever came before, Space brings a tool down just where it's drawn" {
  set_time_limit(12m)
  tab = open_path()
  var rng = random.new(1), at = (24, 52), strays = List<Text>()
  for last in Move.all {
    for move in [Move.all[rng.below(4)], last] { at = make(tab, move, at, edit rng) }
    for (state, rise) in [("lifted", lifted_handle), ("pressed", pressed_handle)] {
      if state == "pressed" { tab.key_down("space") }
      wait(300ms)
      draw(tab)
      if not is_red(color(tab, at.0, at.1, rise: rise)) { strays.push("{state} after {last.name}") }
    }

    tab.key_up("space")
  }

  expect strays == []
}

test "on a fresh page Space presses the tool and shows the hint, but on a button it presses that" {
  set_time_limit(12m)
  tab = open_path()
  for key in ["4", "space"] { tab.press(key) }
  expect tab.is_visible(hint)
  expect does_undo_change(tab, (24, 52))

  // A press of the trowel would end the chance to undo this print.
  tab.press("space")
  for _ in ["Inspect", "Undo", "Board", "Trowel"] { tab.press("tab") }
  tab.press("space")
  expect tab.texts(css("[aria-pressed=true]")) == ["Trowel"] and tab.is_focused("Trowel")
  expect not is_undo_refused(tab)
}

// What has the focus. A button that's gone, such as Pour another, leaves it with the whole page.
type Focus = nothing | path | button | button_gone_by_key | button_gone_by_click

test "wherever the focus is, Space presses either the tool or a button, and never both" {
  set_time_limit(12m)
  (tab, focus) = (open_path(), each(Focus.all))
  match focus {
    :nothing => {}
    :path => drag(tab, [(60, 220)])
    :button => tab.focus("Inspect")
    :button_gone_by_key => pour_another_by_keys(tab)
    :button_gone_by_click => {
      play_to_verdict(tab)
      pour_another(tab)
    }
  }

  point(tab, 60, 40)
  for key in ["4", "space"] { tab.press(key) }
  (is_on_button, is_inspecting) = (focus == :button, tab.count(css(".legend")) == 1)
  expect (is_inspecting, tab.is_visible(hint), is_undo_refused(tab))
    == (is_on_button, not is_on_button, is_on_button)
}

// The canvas has fewer pixels than so large a window, and rounding makes it square.
test "in a large window that's only just upright, the tool is drawn at the pointer" {
  set_time_limit(12m)
  tab = open_path()
  window = (1800, 1801)
  resize(tab, window)
  tab.press("2")
  point(tab, 60, 30, window: window)
  draw(tab)
  expect is_red(color(tab, 60, 30, window: window, rise: lifted_handle))
}
