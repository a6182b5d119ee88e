// What the picture shows of each kind of visitor.
import test_tabs { BrowserTab, TestColor, wait }
import ../world { World }
import ./driving { drag, open_path, point }
import ./seeing { brightness, color, draw, is_autumnal, is_golden, is_lime, is_teal }

with test_tabs

// The range from darkest to lightest along a short line across the path, which prints widen.
fn contrast(tab: BrowserTab, x: Int, y: Int) -> Int {
  greens = List.filled_by(16, step => color(tab, x + step, y + step).g).sorted()
  greens[15] - greens[0]
}

// Whether a color shows anywhere on a line across the path.
fn is_across(tab: BrowserTab, x: Int, matches: fn(TestColor) -> Bool) -> Bool {
  List.filled_by(20, step => step * 10 - 20).any(y => matches(color(tab, x, y)))
}

test "a retriever crosses the first picture with its shadow, and leaves its prints behind" {
  set_time_limit(12m)
  tab = open_path()
  draw(tab)
  expect is_golden(color(tab, 165, 82))
  (shadowed, untrodden) = (brightness(tab, 190, 147), contrast(tab, 262, 80))
  wait(12s)
  draw(tab)
  expect not is_golden(color(tab, 165, 82))
  expect brightness(tab, 190, 147) > shadowed + 40
  expect contrast(tab, 262, 80) > untrodden + 30
}

test "a cyclist in a teal jacket rides down the path from left to right" {
  set_time_limit(12m)
  tab = open_path()
  wait(28.6s)
  draw(tab)
  expect is_across(tab, 95, is_teal) and not is_across(tab, 245, is_teal)
  wait(900ms)
  draw(tab)
  expect is_across(tab, 245, is_teal) and not is_across(tab, 95, is_teal)
}

test "the tree hangs over the lawn, and a leaf lies on the path until the breeze takes it" {
  set_time_limit(12m)
  tab = open_path()
  draw(tab)
  expect [350, 370, 390, 410, 430].count(x => is_autumnal(color(tab, x, -90))) >= 3
  expect is_autumnal(color(tab, 110, 44))
  wait(6s)
  draw(tab)
  expect not is_autumnal(color(tab, 110, 44))
}

test "a pigeon is drawn where it struts, until the pointer shoos it away" {
  set_time_limit(12m)
  var world = World(1)
  for _ in 0..13 * 60 { world.step() }
  at = world.street.pigeons[0].at
  (x, y) = (at.x.to_int_clamped(), at.y.to_int_clamped() - 5)

  tab = open_path()
  wait(12.8s)
  draw(tab)
  expect color(tab, x, y).b > color(tab, x, y).r + 25
  point(tab, x + 30, y)
  wait(2s)
  draw(tab)
  expect color(tab, x, y).b <= color(tab, x, y).r + 25
}

test "a tossed ball lies where it stops, until a dog takes it" {
  set_time_limit(12m)
  tab = open_path()
  tab.click("Ball")
  point(tab, 200, 20)
  drag(tab, [(60, 20)])
  wait(2s)
  draw(tab)
  expect is_lime(color(tab, 33, 18))
  wait(8s)
  draw(tab)
  expect not is_lime(color(tab, 33, 18))
}
