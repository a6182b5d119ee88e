// Inspect's button, its legend and its chalk.
import test_tabs { BrowserTab, TestColor, css, wait }
import ../world { World }
import ./driving { drag, open_path, play_to_verdict }
import ./seeing { color, draw, is_blue, is_green, is_magenta, is_red, is_white }

with test_tabs

// Whether any of 20 pixels in a row has a color.
fn is_along(tab: BrowserTab, x: Int, y: Int, matches: fn(TestColor) -> Bool) -> Bool {
  List.filled_by(20, step => color(tab, x + step, y)).any(seen => matches(seen))
}

// Whether a crack is chalked within 10 cells of a column. It's dashed, so this tries three rows.
fn shows_crack(tab: BrowserTab, x: Int) -> Bool {
  [153, 155, 157].any(y => is_along(tab, x - 10, y, is_magenta))
}

// The verdict on a short afternoon, and a line of its last picture.
fn outcome(is_inspecting: Bool) -> (Text, List<Int>) {
  tab = open_path()
  if is_inspecting { tab.press("i") }
  for key in ["1", "2", "6", "7"] {
    tab.press(key)
    drag(tab, [(100, -5), (300, 185)])
    wait(1s)
  }

  play_to_verdict(tab)
  if is_inspecting { tab.press("i") }
  draw(tab)
  seen = (tab.screen(), List.filled_by(40, step => color(tab, 90 + step * 5, step * 4).g))
  tab.close()
  seen
}

test "Inspect starts off, and its key or its button turns it and its legend on and off" {
  set_time_limit(12m)
  tab = open_path()
  expect tab.attribute("Inspect", "aria-pressed") == "false" and tab.count(css(".legend")) == 0
  tab.press("i")
  expect tab.texts(css("[aria-pressed=true]")) == ["Inspect", "Board"]
  expect tab.texts(css(".legend li"))
    == ["Too high", "Too low", "Ready to sweep", "Joint", "Would crack"]
  tab.click("Inspect")
  expect tab.texts(css("[aria-pressed=true]")) == ["Board"] and tab.count(css(".legend")) == 0
}

test "Inspect shows what's high, low and ready, the joints, and where a crack would come" {
  set_time_limit(12m)
  tab = open_path()
  tab.press("i")
  draw(tab)
  heights = World(1).slab.heights
  by_height = List.filled_by(130, step => 345 + step).sorted_by(x => heights[70 * 480 + x])
  expect is_blue(color(tab, by_height[0], 70)) and is_red(color(tab, by_height[129], 70))
  expect not is_along(tab, 20, 170, is_green)
  expect shows_crack(tab, 160)

  wait(74s)
  tab.press("6")
  for _ in 0..5 { drag(tab, [(160, -5), (160, 185)]) }
  draw(tab)
  expect is_along(tab, 20, 170, is_green) and not is_along(tab, 390, 170, is_green)
  expect is_white(color(tab, 160, 155))
  expect not shows_crack(tab, 160) and shows_crack(tab, 320)
}

test "Inspect loses an undone joint, and shows two cracks again" {
  set_time_limit(12m)
  tab = open_path()
  for y in [44, 136] { drag(tab, [(-10, y), (490, y)]) }
  wait(37s)
  for key in ["i", "6"] { tab.press(key) }
  drag(tab, [(100, -5), (100, 185)])
  for is_undone in [false, true] {
    if is_undone { tab.press("z") }
    draw(tab)
    expect is_white(color(tab, 100, 155)) == not is_undone
    cracks = [160, 290, 320].map(x => shows_crack(tab, x))
    expect cracks == [is_undone, not is_undone, is_undone]
  }
}

test "the path and the verdict are the same with Inspect on" {
  set_time_limit(12m)
  expect outcome(true) == outcome(false)
}
