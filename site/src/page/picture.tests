// What the picture shows of the path, the paste and the weather.
import test_tabs { BrowserTab, wait }
import ./driving { drag, gauge, open_path, play_to_verdict, wait_for_verdict }
import ./seeing { brightness, color, draw, is_sky_blue, shows_groove }

with test_tabs

// How much the picture changes from each of 30 pixels in a line to the next.
fn roughness(tab: BrowserTab, x: Int, y: Int, right: Int, down: Int) -> Int {
  greens = List.filled_by(30, step => color(tab, x + step * right, y + step * down).g)
  List.filled_by(29, step => (greens[step + 1] - greens[step]).abs()).sum()
}

// The darkest pixel of a row that's within 16 of a column, and its column.
fn darkest(tab: BrowserTab, x: Int, y: Int) -> (Int, Int) {
  List.filled_by(33, step => (color(tab, x + step - 16, y).g, x + step - 16)).sorted()[0]
}

// Some pixels of the old path, where nothing moves but the rain.
fn old_path_blues(tab: BrowserTab) -> List<Int> {
  List.filled_by(100, step => color(tab, 485 + step % 20, 20 + step / 20 * 35).b)
}

test "the path is warm in the sun, and cool and darker under the tree" {
  set_time_limit(12m)
  tab = open_path()
  draw(tab)
  expect color(tab, 60, 30).r > color(tab, 60, 30).b
  expect color(tab, 330, 55).r < color(tab, 330, 55).b
  expect brightness(tab, 60, 30) > brightness(tab, 330, 55) + 25
}

test "the path lies between wooden forms, in a lawn" {
  set_time_limit(12m)
  tab = open_path()
  draw(tab)
  for y in [-4, 183] { expect color(tab, 100, y).r > color(tab, 100, y).b + 40 }
  for y in [-60, 240] {
    expect color(tab, 100, y).g > max(color(tab, 100, y).r, color(tab, 100, y).b + 20)
  }
}

test "the stick cuts a groove, whose wall on the sun's side is in shadow" {
  set_time_limit(12m)
  tab = open_path()
  tab.click("Stick")
  drag(tab, [(20, 20), (100, 20)])
  draw(tab)
  for x in [30, 60, 90] { expect shows_groove(tab, x, 20) }
}

test "hard troweling brings up a film of water, which mirrors the sky" {
  set_time_limit(12m)
  tab = open_path()
  tab.click("Trowel")
  drag(tab, [(10, 25), (130, 25), (10, 25), (130, 25), (10, 25)])
  draw(tab)
  warmth = List.filled_by(9, step => color(tab, 30 + step * 10, 25)).map(seen => seen.r - seen.b)
  expect warmth.any(amount => amount < 5)
}

test "streaks of rain fall during the shower" {
  set_time_limit(12m)
  tab = open_path()
  tab.click("Call it a day")
  wait(22s)
  draw(tab)
  first = old_path_blues(tab)
  draw(tab)
  second = old_path_blues(tab)
  expect List.filled_by(100, step => first[step] - second[step]).any(change => change.abs() > 15)
}

test "the shower darkens the set path, and fills a handprint with sky" {
  set_time_limit(12m)
  tab = open_path()
  tab.click("Hand")
  drag(tab, [(60, 40)])
  draw(tab)
  wet = brightness(tab, 140, 25)
  tab.click("Call it a day")
  wait(5s)
  draw(tab)
  dry = brightness(tab, 140, 25)
  expect dry > wet + 30 and not is_sky_blue(color(tab, 62, 46))
  wait(25s)
  draw(tab)
  expect brightness(tab, 140, 25) < dry - 30 and is_sky_blue(color(tab, 62, 46))
}

test "the last picture shows a joint, and the broom's ridges along its stroke" {
  set_time_limit(12m)
  tab = open_path()
  drag(tab, [(-10, 44), (300, 44)])
  drag(tab, [(-10, 136), (300, 136)])
  wait(55s)
  tab.press("2")
  for y in [10, 35] { drag(tab, [(0, y), (150, y), (0, y)]) }
  tab.press("6")
  for _ in 0..2 { drag(tab, [(130, -5), (150, 185)]) }
  wait(22s)
  expect gauge(tab, "Grip") == 0
  tab.press("7")
  drag(tab, [(60, -60), (60, 190)])
  wait(500ms)
  expect 15 <= gauge(tab, "Grip") <= 19
  play_to_verdict(tab)
  draw(tab)
  expect tab.is_visible("1 crack.")
  expect roughness(tab, 50, 12, 1, 0) > 3 * roughness(tab, 60, 4, 0, 1)
  for y in [12, 30] { expect darkest(tab, 130, y).0 + 40 < color(tab, 115, y).g }
}

test "cracks appear with the shower, and wander across the path" {
  set_time_limit(12m)
  tab = open_path()
  for y in [44, 136] { drag(tab, [(-10, y), (300, y)]) }
  tab.press("2")  // Bare gravel is as dark as a crack.
  for y in [20, 20, 150, 150] { drag(tab, [(100, y), (220, y), (100, y)]) }
  tab.click("Call it a day")
  wait(5s)
  draw(tab)
  expect [10, 30, 140, 160].all(y => darkest(tab, 160, y).0 + 40 > brightness(tab, 130, y))
  wait_for_verdict()
  draw(tab)
  expect [10, 30, 140, 160].all(y => darkest(tab, 160, y).0 + 40 < brightness(tab, 130, y))
  places = [10, 30, 140, 160].map(y => darkest(tab, 160, y).1).sorted()
  expect places[3] - places[0] >= 5
}
