import random
import shading { Vec2, vec2 }
import test_tabs { BrowserTab, TestColor, css, open_blank_tab, open_tab, role, wait }
import ./world { World }

with test_tabs

// In a window of this size a pixel is a cell, and the path's top left corner is at (28, 110).
fn open_path() -> BrowserTab {
  tab = open_blank_tab()
  tab.add_gpu()
  tab.resize(536, 400)
  tab.set_frame_rate(10)
  tab.visit("/")
  tab.set_gpu_drawing(false)
  wait(200ms)
  tab
}

// Drawing in software is slow, so it's only done for the frames that a test looks at.
fn draw(tab: BrowserTab) {
  tab.set_gpu_drawing(true)
  wait(100ms)
  tab.set_gpu_drawing(false)
}

// The color at a point of the world.
fn color(tab: BrowserTab, x: Int, y: Int) -> TestColor {
  tab.color_at(css("canvas"), F64(x + 28), F64(y + 110))
}

// Averages a few pixels, so that one stone or fleck of sun doesn't decide it.
fn brightness(tab: BrowserTab, x: Int, y: Int) -> Int {
  samples = [(0, 0), (-2, -1), (2, 1), (1, -2), (-1, 2)].map(
    ((right, down)) => color(tab, x + right, y + down)
  )
  samples.sum(sample => sample.r + sample.g + sample.b) / 15
}

// The range from darkest to lightest along a short line across the path, which prints widen.
fn contrast(tab: BrowserTab, x: Int, y: Int) -> Int {
  greens = List.filled_by(16, step => color(tab, x + step, y + step).g).sorted()
  greens[15] - greens[0]
}

// Whether a color shows anywhere on a line across the path.
fn is_across(tab: BrowserTab, x: Int, matches: fn(TestColor) -> Bool) -> Bool {
  List.filled_by(20, step => step * 10 - 20).any(y => matches(color(tab, x, y)))
}

fn point(tab: BrowserTab, x: Int, y: Int) { tab.point_at(css("canvas"), F64(x + 28), F64(y + 110)) }

// Drags the tool through some points, and then takes it off the path.
fn drag(tab: BrowserTab, points: [(Int, Int)]) {
  for index, (x, y) in points {
    point(tab, x, y)
    if index == 0 { tab.pointer_down() }
  }

  tab.pointer_up()
  point(tab, 500, 220)
}

fn is_golden(seen: TestColor) -> Bool { seen.r > seen.b + 80 and seen.g > seen.b + 40 }
fn is_teal(seen: TestColor) -> Bool { seen.g > seen.r + 60 and seen.b > seen.r + 60 }
fn is_autumnal(seen: TestColor) -> Bool { seen.r > seen.g and seen.r > seen.b + 70 }
fn is_sky_blue(seen: TestColor) -> Bool { seen.b > 140 and seen.b > seen.r + 30 }
fn is_lime(seen: TestColor) -> Bool { seen.g > seen.r and seen.g > seen.b + 70 }
fn is_red(seen: TestColor) -> Bool { seen.r > seen.g + 70 and seen.r > seen.b + 70 }

// The number on the gauge with this label.
fn gauge(tab: BrowserTab, label: Str) -> Int {
  text = tab.texts(css("li", showing: label))[0]
  text.strip_prefix("{label} ")?.strip_suffix("%")?.to_int() else panic("not a percentage")
}

test "a browser with no GPU is told so" {
  expect open_tab("/").is_visible("This page needs WebGPU.")
}

test "the path is warm in the sun, and cool and darker under the tree" {
  set_time_limit(12m)
  tab = open_path()
  draw(tab)
  expect color(tab, 60, 30).r > color(tab, 60, 30).b
  expect color(tab, 330, 55).r < color(tab, 330, 55).b
  expect brightness(tab, 60, 30) > brightness(tab, 330, 55) + 25
}

test "the path lies between wooden forms, in a lawn" {
  set_time_limit(12m)
  tab = open_path()
  draw(tab)
  for y in [-4, 183] { expect color(tab, 100, y).r > color(tab, 100, y).b + 40 }
  for y in [-60, 240] {
    expect color(tab, 100, y).g > max(color(tab, 100, y).r, color(tab, 100, y).b + 20)
  }
}

test "a key or a button chooses a tool, which is drawn at the pointer" {
  set_time_limit(12m)
  tab = open_path()
  tab.click("Hand")
  expect tab.texts(css("[aria-pressed=true]")) == ["Hand"]
  tab.press("2")
  expect tab.texts(css("[aria-pressed=true]")) == ["Trowel"]
  point(tab, 60, 30)
  tab.pointer_down()
  wait(300ms)
  draw(tab)
  expect is_red(color(tab, 60, 28))
  tab.press("1")
  point(tab, 160, 30)
  draw(tab)
  expect is_red(color(tab, 155, 4)) and not is_red(color(tab, 155, 28))
}

test "the stick cuts a groove, whose wall on the sun's side is in shadow" {
  set_time_limit(12m)
  tab = open_path()
  tab.click("Stick")
  drag(tab, [(20, 20), (100, 20)])
  draw(tab)
  for x in [30, 60, 90] { expect color(tab, x, 18).r + 80 < color(tab, x, 22).r }
}

test "a retriever crosses the first picture with its shadow, and leaves its prints behind" {
  set_time_limit(12m)
  tab = open_path()
  draw(tab)
  expect is_golden(color(tab, 165, 82))
  (shadowed, untrodden) = (brightness(tab, 190, 147), contrast(tab, 262, 80))
  wait(12s)
  draw(tab)
  expect not is_golden(color(tab, 165, 82))
  expect brightness(tab, 190, 147) > shadowed + 40
  expect contrast(tab, 262, 80) > untrodden + 30
}

test "a cyclist in a teal jacket rides down the path from left to right" {
  set_time_limit(12m)
  tab = open_path()
  wait(28.6s)
  draw(tab)
  expect is_across(tab, 95, is_teal) and not is_across(tab, 245, is_teal)
  wait(900ms)
  draw(tab)
  expect is_across(tab, 245, is_teal) and not is_across(tab, 95, is_teal)
}

test "the tree hangs over the lawn, and a leaf lies on the path until the breeze takes it" {
  set_time_limit(12m)
  tab = open_path()
  draw(tab)
  expect [350, 370, 390, 410, 430].count(x => is_autumnal(color(tab, x, -90))) >= 3
  expect is_autumnal(color(tab, 110, 44))
  wait(6s)
  draw(tab)
  expect not is_autumnal(color(tab, 110, 44))
}

test "the shower darkens the set path, and fills a handprint with sky" {
  set_time_limit(12m)
  tab = open_path()
  tab.click("Hand")
  drag(tab, [(60, 40)])
  draw(tab)
  wet = brightness(tab, 140, 25)
  tab.click("Call it a day")
  wait(5s)
  draw(tab)
  dry = brightness(tab, 140, 25)
  expect dry > wet + 30 and not is_sky_blue(color(tab, 62, 46))
  wait(25s)
  draw(tab)
  expect brightness(tab, 140, 25) < dry - 30 and is_sky_blue(color(tab, 62, 46))
}

test "the board raises the level gauge, and the trowel the smooth one" {
  set_time_limit(12m)
  tab = open_path()
  level = gauge(tab, "Level")
  expect tab.is_visible("Drag the board to carry the heaps into the hollows.")
  drag(tab, [(-10, 45), (470, 45), (10, 45)])
  wait(500ms)
  expect gauge(tab, "Level") > level + 20 and gauge(tab, "Smooth") == 0
  tab.click("Trowel")
  drag(tab, [(0, 30), (480, 30), (0, 30)])
  wait(500ms)
  expect 15 < gauge(tab, "Smooth") < 28 and gauge(tab, "Set") == 0
}

test "the day ends with a verdict, and another path can be poured" {
  set_time_limit(12m)
  tab = open_path()
  tab.click("Stick")
  tab.click("Call it a day")
  wait(30s)
  expect tab.is_visible("7:00 pm") and gauge(tab, "Set") == 100
  expect tab.is_visible("The dogs have won")
  expect tab.has_text(role(:status), "puddles, holding")
  expect tab.is_visible("Score 0") and tab.texts(css("dt"))[1] == "2 cracks."
  liters = tab.texts(css("dt"))[2].split(' ').list()[3]
  mean = (gauge(tab, "Level") + gauge(tab, "Smooth") + gauge(tab, "Grip")) / 3
  expect tab.texts(css("dd")) == ["{mean}", "−20", "−{liters.replace(".", "")}"]
  tab.click("Inspect")
  tab.click("Pour another")
  wait(300ms)
  expect tab.is_visible("3:00 pm") and gauge(tab, "Set") == 0
  expect tab.texts(css("[aria-pressed=true]")) == ["Board"]
}

test "the work is still there after the GPU has been lost" {
  set_time_limit(12m)
  tab = open_path()
  tab.click("Stick")
  drag(tab, [(20, 20), (100, 20)])
  tab.lose_gpu(missing_for: 1s)
  wait(3s)
  draw(tab)
  expect color(tab, 60, 18).r + 80 < color(tab, 60, 22).r
}

test "a pigeon is drawn where it struts, until the pointer shoos it away" {
  set_time_limit(12m)
  var world = World(1)
  for _ in 0..13 * 60 { world.step() }
  at = world.street.pigeons[0].at
  (x, y) = (at.x.to_int_clamped(), at.y.to_int_clamped() - 5)

  tab = open_path()
  wait(12.8s)
  draw(tab)
  expect color(tab, x, y).b > color(tab, x, y).r + 25
  point(tab, x + 30, y)
  wait(2s)
  draw(tab)
  expect color(tab, x, y).b <= color(tab, x, y).r + 25
}

test "a tossed ball lies where it stops, until a dog takes it" {
  set_time_limit(12m)
  tab = open_path()
  tab.click("Ball")
  point(tab, 200, 20)
  drag(tab, [(60, 20)])
  wait(2s)
  draw(tab)
  expect is_lime(color(tab, 33, 18))
  wait(8s)
  draw(tab)
  expect not is_lime(color(tab, 33, 18))
}

test "hard troweling brings up a film of water, which mirrors the sky" {
  set_time_limit(12m)
  tab = open_path()
  tab.click("Trowel")
  drag(tab, [(10, 25), (130, 25), (10, 25), (130, 25), (10, 25)])
  draw(tab)
  warmth = List.filled_by(9, step => color(tab, 30 + step * 10, 25)).map(seen => seen.r - seen.b)
  expect warmth.any(amount => amount < 5)
}

test "on a phone the path runs down the screen, and a second finger doesn't snatch the tool" {
  set_time_limit(12m)
  (tab, canvas) = (open_path(), css("canvas"))
  tab.resize(360, 670)  // A pixel is again a cell, and the path's corner is at (270, 95).
  tools = tab.bounding_box(css(".tools"))
  expect tools.x > 270 and tools.x + tools.width <= 360
  tab.click("Stick")
  tab.finger_down(canvas, 250, 115)
  tab.finger_down(canvas, 110, 500, finger: 2)
  tab.finger_move(canvas, 110, 400, finger: 2)
  tab.finger_up(finger: 2)
  tab.finger_move(canvas, 250, 215)
  tab.finger_up()
  draw(tab)
  for y in [125.0, 155.0, 185.0] {
    expect tab.color_at(canvas, 251, y).r + 80 < tab.color_at(canvas, 247, y).r
  }
}

// Some pixels of the old path, where nothing moves but the rain.
fn old_path_blues(tab: BrowserTab) -> List<Int> {
  List.filled_by(100, step => color(tab, 485 + step % 20, 20 + step / 20 * 35).b)
}

test "streaks of rain fall during the shower" {
  set_time_limit(12m)
  tab = open_path()
  tab.click("Call it a day")
  wait(22s)
  draw(tab)
  first = old_path_blues(tab)
  draw(tab)
  second = old_path_blues(tab)
  expect List.filled_by(100, step => first[step] - second[step]).any(change => change.abs() > 15)
}

test "pressing again where Call it a day was doesn't throw the finished path away" {
  set_time_limit(12m)
  tab = open_path()
  tab.point_at("Call it a day", 20, 10)
  for pause in [30s, 500ms] {
    tab.pointer_down()
    tab.pointer_up()
    wait(pause)
    expect tab.is_visible("The dogs have won")
  }
}

// The left and right edges of a button, in windows from a small phone's to a desktop's.
fn edges(tab: BrowserTab, label: Str) -> List<(F64, F64)> {
  found = [320, 390, 536, 641, 960, 1920].map(width => {
    tab.resize(width, if width == 641 { 360 } else { 700 })
    box = tab.bounding_box(label)
    (box.x, box.x + box.width)
  })

  tab.resize(536, 400)
  found
}

test "the two buttons that can't be undone never take each other's place" {
  set_time_limit(12m)
  tab = open_path()
  ending = edges(tab, "Call it a day")
  tab.click("Call it a day")
  wait(30s)
  for index, (left, right) in edges(tab, "Pour another") {
    expect right < ending[index].0 or left > ending[index].1
  }
}

// Whether moving the pointer up and down the path levels it, as a pressed board would.
fn does_moving_level(tab: BrowserTab) -> Bool {
  level = gauge(tab, "Level")
  for x in [470, -10] { point(tab, x, 45) }
  wait(500ms)
  gauge(tab, "Level") > level + 5
}

test "the tool lifts when the browser's menu opens, since the page won't hear the release" {
  set_time_limit(12m)
  tab = open_path()
  point(tab, -10, 45)
  tab.pointer_down()
  tab.fire_event(css("canvas"), "contextmenu")
  expect not does_moving_level(tab)
}

type Interruption = nothing | another_tab | lost_gpu

test "a stroke goes on only for as long as the player can see it" {
  set_time_limit(12m)
  (tab, interruption) = (open_path(), each(Interruption.all))
  point(tab, -10, 45)
  tab.pointer_down()
  match interruption {
    :nothing => {}
    :another_tab => {
      tab.hide()
      tab.show()
    }
    :lost_gpu => tab.lose_gpu(missing_for: 1s)
  }

  wait(3s)
  expect does_moving_level(tab) == (interruption == :nothing)
}

test "a drag does nothing while there's no picture" {
  set_time_limit(12m)
  tab = open_path()
  level = gauge(tab, "Level")
  tab.lose_gpu(missing_for: 1s)
  wait(500ms)
  drag(tab, [(-10, 45), (470, 45), (10, 45)])
  wait(3s)
  expect gauge(tab, "Level") <= level + 5
}

fn hold(tab: BrowserTab, key: Str, time: Duration) {
  tab.key_down(key)
  wait(time)
  tab.key_up(key)
}

test "the board can be dragged with the keyboard alone" {
  set_time_limit(12m)
  tab = open_path()
  level = gauge(tab, "Level")
  hold(tab, "right", 4s)
  expect gauge(tab, "Level") <= level + 1
  tab.key_down("space")
  hold(tab, "left", 4s)
  hold(tab, "right", 4s)
  expect gauge(tab, "Level") > level + 15
}

test "the arrows take a tool wherever they point on the screen, whichever way the path runs" {
  set_time_limit(12m)
  tab = open_path()

  // A pixel is a cell in both windows. The trowel's handle is drawn two cells beyond its blade.
  (width, height, handle) = each((536, 400, (180.0, 198.0)), (360, 670, (182.0, 200.0)))
  tab.resize(width, height)
  tab.press_in("Trowel", "space")
  tab.point_at(css("canvas"), 180, 200)
  for (keys, time, offset) in [(("right", "down"), 500ms, 60.0), (("left", "up"), 1s, -60.0)] {
    hold(tab, keys.0, time)
    hold(tab, keys.1, time)
    tab.key_down("space")
    wait(300ms)
    draw(tab)
    expect is_red(tab.color_at(css("canvas"), handle.0 + offset, handle.1 + offset))
    tab.key_up("space")
  }
}

test "a finger that rests before it drags keeps hold of the tool" {
  set_time_limit(12m)
  (tab, canvas) = (open_path(), css("canvas"))
  level = gauge(tab, "Level")
  tab.finger_down(canvas, 18, 155)
  tab.fire_event(canvas, "contextmenu")  // A phone reports a long press in this way.
  for x in [498.0, 18.0] { tab.finger_move(canvas, x, 155) }
  wait(500ms)
  expect gauge(tab, "Level") > level + 15
}

// How much the picture changes from each of 30 pixels in a line to the next.
fn roughness(tab: BrowserTab, x: Int, y: Int, right: Int, down: Int) -> Int {
  greens = List.filled_by(30, step => color(tab, x + step * right, y + step * down).g)
  List.filled_by(29, step => (greens[step + 1] - greens[step]).abs()).sum()
}

// The darkest pixel of a row that's within 16 of a column, and its column.
fn darkest(tab: BrowserTab, x: Int, y: Int) -> (Int, Int) {
  List.filled_by(33, step => (color(tab, x + step - 16, y).g, x + step - 16)).sorted()[0]
}

test "the last picture shows a joint, and the broom's ridges along its stroke" {
  set_time_limit(12m)
  tab = open_path()
  drag(tab, [(-10, 44), (300, 44)])
  drag(tab, [(-10, 136), (300, 136)])
  wait(55s)
  tab.press("2")
  for y in [10, 35] { drag(tab, [(0, y), (150, y), (0, y)]) }
  tab.press("6")
  for _ in 0..2 { drag(tab, [(130, -5), (150, 185)]) }
  wait(22s)
  expect gauge(tab, "Grip") == 0
  tab.press("7")
  drag(tab, [(60, -60), (60, 190)])
  wait(500ms)
  expect 15 <= gauge(tab, "Grip") <= 19
  tab.click("Call it a day")
  wait(30s)
  draw(tab)
  expect tab.is_visible("1 crack.")
  expect roughness(tab, 50, 12, 1, 0) > 3 * roughness(tab, 60, 4, 0, 1)
  for y in [12, 30] { expect darkest(tab, 130, y).0 + 40 < color(tab, 115, y).g }
}

test "cracks appear with the shower, and wander across the path" {
  set_time_limit(12m)
  tab = open_path()
  for y in [44, 136] { drag(tab, [(-10, y), (300, y)]) }
  tab.press("2")  // Bare gravel is as dark as a crack.
  for y in [20, 20, 150, 150] { drag(tab, [(100, y), (220, y), (100, y)]) }
  tab.click("Call it a day")
  wait(5s)
  draw(tab)
  expect [10, 30, 140, 160].all(y => darkest(tab, 160, y).0 + 40 > brightness(tab, 130, y))
  wait(30s)
  draw(tab)
  expect [10, 30, 140, 160].all(y => darkest(tab, 160, y).0 + 40 < brightness(tab, 130, y))
  places = [10, 30, 140, 160].map(y => darkest(tab, 160, y).1).sorted()
  expect places[3] - places[0] >= 5
}

test "Inspect starts off, and its key or its button turns it and its legend on and off" {
  set_time_limit(12m)
  tab = open_path()
  expect tab.attribute("Inspect", "aria-pressed") == "false" and tab.count(css(".legend")) == 0
  tab.press("i")
  expect tab.texts(css("[aria-pressed=true]")) == ["Inspect", "Board"]
  expect tab.texts(css(".legend li"))
    == ["Too high", "Too low", "Ready to sweep", "Joint", "Would crack"]
  tab.click("Inspect")
  expect tab.texts(css("[aria-pressed=true]")) == ["Board"] and tab.count(css(".legend")) == 0
}

// How many of 20 pixels in a row have a color.
fn count_along(tab: BrowserTab, x: Int, y: Int, matches: fn(TestColor) -> Bool) -> Int {
  List.filled_by(20, step => color(tab, x + step, y)).count(seen => matches(seen))
}

fn is_green(seen: TestColor) -> Bool { seen.g > seen.r + 50 and seen.g > seen.b + 40 }
fn is_blue(seen: TestColor) -> Bool { seen.b > seen.r + 50 and seen.b > seen.g + 40 }
fn is_magenta(seen: TestColor) -> Bool { seen.r > seen.g + 100 and seen.b > seen.g + 100 }
fn is_white(seen: TestColor) -> Bool { min(seen.r, min(seen.g, seen.b)) > 235 }

test "Inspect shows what's high, low and ready, the joints, and where a crack would come" {
  set_time_limit(12m)
  tab = open_path()
  tab.press("i")
  draw(tab)
  heights = World(1).slab.heights
  by_height = List.filled_by(130, step => 345 + step).sorted_by(x => heights[70 * 480 + x])
  expect is_blue(color(tab, by_height[0], 70)) and is_red(color(tab, by_height[129], 70))
  expect count_along(tab, 20, 170, is_green) == 0
  expect [153, 155, 157].any(y => count_along(tab, 150, y, is_magenta) > 0)

  wait(74s)
  tab.press("6")
  for _ in 0..5 { drag(tab, [(160, -5), (160, 185)]) }
  draw(tab)
  expect count_along(tab, 20, 170, is_green) > 0 and count_along(tab, 390, 170, is_green) == 0
  expect is_white(color(tab, 160, 155))
  expect [153, 155, 157].all(y => count_along(tab, 150, y, is_magenta) == 0)
  expect [153, 155, 157].any(y => count_along(tab, 310, y, is_magenta) > 0)
}

// The verdict on a short afternoon, and a line of its last picture.
fn outcome(is_inspecting: Bool) -> (Text, List<Int>) {
  tab = open_path()
  if is_inspecting { tab.press("i") }
  for key in ["1", "2", "6", "7"] {
    tab.press(key)
    drag(tab, [(100, -5), (300, 185)])
    wait(1s)
  }

  tab.click("Call it a day")
  wait(30s)
  if is_inspecting { tab.press("i") }
  draw(tab)
  seen = (tab.screen(), List.filled_by(40, step => color(tab, 90 + step * 5, step * 4).g))
  tab.close()
  seen
}

test "the path and the verdict are the same with Inspect on" {
  set_time_limit(12m)
  expect outcome(true) == outcome(false)
}

const hint = "The arrows move the tool, and Space presses it."

test "the arrows' hint waits for an arrow, Space or Tab, and a tool's number doesn't bring it" {
  set_time_limit(12m)
  tab = open_path()
  for keys in ["left", "space", "tab shift+tab"] {
    drag(tab, [(60, 40)])
    for key in ["2", "i"] { tab.press(key) }
    expect tab.is_focused(css("canvas")) and not tab.is_visible(hint)
    for key in keys.split(' ') { tab.press(key) }
    expect tab.is_visible(hint)
  }
}

test "a joint can be cut with the keyboard alone, or with a finger" {
  set_time_limit(12m)
  (tab, canvas) = (open_path(), css("canvas"))
  for y in [44, 136] { drag(tab, [(-10, y), (490, y)]) }
  wait(37s)
  point(tab, 160, -10)
  tab.press("6")
  tab.key_down("space")
  hold(tab, "down", 2s)
  hold(tab, "right", 300ms)
  tab.key_up("space")
  tab.finger_down(canvas, 348, 300)
  tab.finger_move(canvas, 380, 100)
  tab.finger_up()
  tab.click("Call it a day")
  wait(30s)
  expect tab.is_visible("No cracks.")
}

const nothing_to_undo = "There's nothing to undo."

test "Z, Ctrl+Z or the button takes a groove out of the picture, just once" {
  set_time_limit(12m)
  tab = open_path()
  tab.click("Stick")
  for way in ["z", "ctrl+z", "button"] {
    drag(tab, [(20, 20), (100, 20)])
    draw(tab)
    expect [30, 60, 90].all(x => color(tab, x, 18).r + 80 < color(tab, x, 22).r)
    for is_second in [false, true] {
      if way == "button" { tab.click("Undo") } else { tab.press(way) }
      wait(500ms)
      expect tab.is_visible(nothing_to_undo) == is_second
    }

    draw(tab)
    expect not [30, 60, 90].any(x => color(tab, x, 18).r + 80 < color(tab, x, 22).r)
    expect tab.texts(css("[aria-pressed=true]")) == ["Stick"]
  }

  wait(3s)
  expect not tab.is_visible(nothing_to_undo)
}

// Presses Z, and returns whether the advice then says that there was nothing to undo.
fn is_undo_refused(tab: BrowserTab) -> Bool {
  tab.press("z")
  wait(500ms)
  tab.is_visible(nothing_to_undo)
}

test "Z waits for the lift even if it's held, and Pour another ends the chance" {
  set_time_limit(12m)
  tab = open_path()
  tab.click("Stick")
  point(tab, 20, 20)
  tab.pointer_down()
  point(tab, 60, 20)
  tab.key_down("z")
  point(tab, 100, 20)
  tab.pointer_up()
  tab.key_repeat("z")
  tab.key_up("z")
  expect not is_undo_refused(tab) and is_undo_refused(tab)

  drag(tab, [(20, 20), (100, 20)])
  tab.click("Call it a day")
  wait(30s)
  tab.click("Pour another")
  wait(300ms)
  expect is_undo_refused(tab)
}

test "Inspect loses an undone joint, and shows two cracks again" {
  set_time_limit(12m)
  tab = open_path()
  for y in [44, 136] { drag(tab, [(-10, y), (490, y)]) }
  wait(37s)
  for key in ["i", "6"] { tab.press(key) }
  drag(tab, [(100, -5), (100, 185)])
  for is_undone in [false, true] {
    if is_undone { tab.press("z") }
    draw(tab)
    expect is_white(color(tab, 100, 155)) == not is_undone
    cracks =
      [150, 280, 310].map(x => [153, 155, 157].any(y => count_along(tab, x, y, is_magenta) > 0))
    expect cracks == [is_undone, not is_undone, is_undone]
  }
}

// The greens of the pixels around a place in the window.
fn patch(tab: BrowserTab, at: Vec2) -> List<Int> {
  List.filled_by(49, step => {
    (right, down) = (F64(step % 7 * 2 - 6), F64(step / 7 * 2 - 6))
    tab.color_at(css("canvas"), F64(at.x) + right, F64(at.y) + down).g
  })
}

fn difference(one: [Int], other: [Int]) -> Int {
  List.filled_by(one.size, index => (one[index] - other[index]).abs()).sum() / one.size
}

test "on a small phone, either way up, a tap on Undo takes back a handprint" {
  set_time_limit(12m)
  (tab, canvas) = (open_path(), css("canvas"))
  (width, height, at) = each((320, 568, vec2(210, 135)), (568, 320, vec2(100, 100)))
  tab.resize(width, height)
  tab.tap("Hand")
  var seen = List<List<Int>>()
  for step in 0..3 {
    if step == 1 {
      tab.finger_down(canvas, F64(at.x), F64(at.y))
      tab.finger_up()
    }

    if step == 2 { tab.tap("Undo") }
    tab.point_at(canvas, 10, 250)
    wait(200ms)
    draw(tab)
    seen.push(patch(tab, at))
  }

  expect difference(seen[0], seen[1]) > 15 and difference(seen[0], seen[2]) < 3
}

const test_window: Vec2 = vec2(536, 400)
const wide_phone: Vec2 = vec2(844, 390)
const upright_phone: Vec2 = vec2(390, 844)

fn resize(tab: BrowserTab, window: Vec2) {
  tab.resize(window.x.to_int_clamped(), window.y.to_int_clamped())
  wait(100ms)
}

// Where a window should show a point of the world. A tall one is turned a quarter clockwise.
fn place_of(window: Vec2, x: F32, y: F32) -> Vec2 {
  offset = if window.y > window.x {
    vec2(90 - y, x - 240) * min(window.y / 670, window.x / 280)
  } else {
    vec2(x - 240, y - 90) * min(window.x / 536, window.y / 310)
  }

  window / 2 + offset
}

fn point_to(tab: BrowserTab, place: Vec2) {
  tab.point_at(css("canvas"), F64(place.x), F64(place.y))
}

fn color_of(tab: BrowserTab, place: Vec2) -> TestColor {
  tab.color_at(css("canvas"), F64(place.x), F64(place.y))
}

// Draws the world in a window, and returns the patch around each of some of its points.
fn patches(tab: BrowserTab, window: Vec2, points: [Vec2]) -> List<List<Int>> {
  resize(tab, window)
  draw(tab)
  points.map(at => patch(tab, place_of(window, at.x, at.y)))
}

fn which_changed(before: [List<Int>], after: [List<Int>]) -> List<Bool> {
  List.filled_by(before.size, index => difference(before[index], after[index]) > 7)
}

test "turning a phone turns an L and the tree a quarter clockwise, and turning it back undoes that" {
  set_time_limit(12m)
  tab = open_path()
  tab.press("3")
  wait(8s)  // The retriever is as golden as a leaf, so it has to leave first.

  // These are on the long stroke, on the short one, and where a mirror would show the short one.
  points = [vec2(200, 50), vec2(200, 125), vec2(230, 140), vec2(230, 40), vec2(170, 140)]
  blank = [upright_phone, wide_phone].map(window => patches(tab, window, points))
  for index, corner in [vec2(200, 40), vec2(200, 140), vec2(260, 140)] {
    point_to(tab, place_of(wide_phone, corner.x, corner.y))
    if index == 0 { tab.pointer_down() }
  }

  tab.pointer_up()
  point_to(tab, place_of(wide_phone, 500, 90))
  for index, window in [upright_phone, wide_phone] {
    written = patches(tab, window, points)
    expect which_changed(blank[index], written) == [true, true, true, false, false]
    leaves = [-55, 235].map(
      y => List
        .filled_by(20, step => 340 + step * 5)
        .count(x => is_autumnal(color_of(tab, place_of(window, F32(x), F32(y)))))
    )
    expect leaves[0] >= 8 and leaves[1] <= 2
  }
}

fn touch(tab: BrowserTab, places: [Vec2]) {
  tab.finger_down(css("canvas"), F64(places[0].x), F64(places[0].y))
  for place in places[1..] { tab.finger_move(css("canvas"), F64(place.x), F64(place.y)) }
  tab.finger_up()
}

test "on an upright phone, the path's top right corner is its first cell, and a joint runs across" {
  set_time_limit(12m)
  tab = open_path()
  tab.press("4")
  point(tab, 500, 90)
  points = [vec2(14, 16), vec2(14, 164), vec2(70, 25), vec2(70, 165)]
  blank = patches(tab, wide_phone, points)

  // The path's corners are at (82, 120) and (308, 724).
  resize(tab, upright_phone)
  touch(tab, [vec2(290, 138)])
  tab.press("6")
  touch(tab, [vec2(310, 208), vec2(230, 208)])
  point_to(tab, vec2(195, 740))
  expect which_changed(blank, patches(tab, wide_phone, points)) == [true, false, true, false]
}

fn pour_another_by_keys(tab: BrowserTab) {
  tab.press_in("Call it a day", "enter")
  wait(30s)
  tab.press_in("Pour another", "enter")
  wait(300ms)
}

// The middle of the glove that's drawn near the sunny end.
fn glove(tab: BrowserTab) -> Vec2 {
  draw(tab)
  var sum = Vec2.zero(), count: F32 = 0
  for x in 4..48 by 2 {
    for y in 20..100 by 2 {
      seen = color(tab, x, y)
      if seen.r > seen.b + 110 { (sum, count) = (sum + vec2(F32(x), F32(y)), count + 1) }
    }
  }

  expect count > 50
  sum / count
}

// Moves the hand aside, and returns whether Z then changes the picture at a point of the world.
fn does_undo_change(tab: BrowserTab, at: Vec2) -> Bool {
  hold(tab, "right", 1s)
  before = patches(tab, test_window, [at])
  tab.press("z")
  which_changed(before, patches(tab, test_window, [at]))[0]
}

test "after Pour another, Space presses the hand where it's drawn, and the arrows go on from there" {
  set_time_limit(12m)
  (tab, rows) = (open_path(), each(0.0, 12.0))
  hold(tab, "right", 3s)
  pour_another_by_keys(tab)
  tab.press("4")
  start = glove(tab)
  expect (start - vec2(24, 52)).length() < 10
  if rows > 0 { hold(tab, "down", 100ms) }
  expect (glove(tab) - start - vec2(0, F32(rows))).length() < 2
  tab.press("space")
  wait(500ms)
  expect (glove(tab) - start - vec2(0, F32(rows))).length() < 2
  expect does_undo_change(tab, vec2(24, 52 + F32(rows)))
}

// The things that move a tool, or that might make the page lose track of it.
type Move = by_pointer | by_finger | by_arrow | stroke | wandering_groove | away | turn | new_pour

// Makes a move with the trowel, and returns where it leaves a tool that was `at` a point.
fn make(tab: BrowserTab, move: Move, at: Vec2, edit rng: random.Rng) -> Vec2 {
  target = vec2(F32(20 + rng.below(100)), F32(10 + rng.below(40)))
  (key, way) = if at.x < 80 { ("right", vec2(1, 0)) } else { ("left", vec2(-1, 0)) }
  match move {
    :by_pointer => point_to(tab, place_of(test_window, target.x, target.y))
    :by_finger => touch(tab, [at, target].map(end => place_of(test_window, end.x, end.y)))
    :by_arrow => hold(tab, key, 300ms)
    :stroke | :wandering_groove => {
      if move == :wandering_groove { tab.press("6") }
      tab.key_down("space")
      hold(tab, key, 300ms)
      tab.key_up("space")
    }
    :away => {
      tab.hide()
      tab.show()
    }
    :turn => for size in [upright_phone, test_window] { resize(tab, size) }
    :new_pour => pour_another_by_keys(tab)
  }

  tab.press("2")
  match move {
    :by_pointer | :by_finger => target
    :by_arrow | :stroke => at + way * 36
    :wandering_groove | :away | :turn => at
    :new_pour => vec2(24, 52)
  }
}

test "whatever came before, Space brings a tool down just where it's drawn" {
  set_time_limit(12m)
  tab = open_path()
  var rng = random.new(1), at = vec2(24, 52), strays = List<Text>()
  for last in Move.all {
    for move in [Move.all[rng.below(4)], last] { at = make(tab, move, at, edit rng) }

    // The trowel's handle is seen farther up the picture while it's in the air.
    for (state, rise) in [("lifted", F32(4.7)), ("pressed", F32(2.2))] {
      if state == "pressed" { tab.key_down("space") }
      wait(300ms)
      draw(tab)
      if not is_red(color_of(tab, place_of(test_window, at.x, at.y - rise))) {
        strays.push("{state} after {last.name}")
      }
    }

    tab.key_up("space")
  }

  expect strays == []
}

test "on a fresh page Space presses the tool and shows the hint, but on a button it presses that" {
  set_time_limit(12m)
  tab = open_path()
  for key in ["4", "space"] { tab.press(key) }
  expect tab.is_visible(hint)
  expect does_undo_change(tab, vec2(24, 52))

  // A press of the trowel would end the chance to undo this print.
  tab.press("space")
  for _ in ["Inspect", "Undo", "Board", "Trowel"] { tab.press("tab") }
  tab.press("space")
  expect tab.texts(css("[aria-pressed=true]")) == ["Trowel"] and tab.is_focused("Trowel")
  expect not is_undo_refused(tab)
}

// What has the focus. A button that's gone, such as Pour another, leaves it with the whole page.
type Focus = nothing | path | button | button_gone_by_key | button_gone_by_click

test "wherever the focus is, Space presses either the tool or a button, and never both" {
  set_time_limit(12m)
  (tab, focus) = (open_path(), each(Focus.all))
  match focus {
    :nothing => {}
    :path => drag(tab, [(60, 220)])
    :button => tab.focus("Inspect")
    :button_gone_by_key => pour_another_by_keys(tab)
    :button_gone_by_click => {
      tab.click("Call it a day")
      wait(30s)
      tab.click("Pour another")
      wait(300ms)
    }
  }

  point(tab, 60, 40)
  for key in ["4", "space"] { tab.press(key) }
  (is_on_button, is_inspecting) = (focus == :button, tab.count(css(".legend")) == 1)
  expect (is_inspecting, tab.is_visible(hint), is_undo_refused(tab))
    == (is_on_button, not is_on_button, is_on_button)
}

// The canvas has fewer pixels than so large a window, and rounding makes it square.
test "in a large window that's only just upright, the tool is drawn at the pointer" {
  set_time_limit(12m)
  (tab, window) = (open_path(), vec2(1800, 1801))
  resize(tab, window)
  tab.press("2")
  point_to(tab, place_of(window, 60, 30))
  draw(tab)
  expect is_red(color_of(tab, place_of(window, 60, 25.3)))
}
