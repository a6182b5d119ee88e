// Working with the arrows and Space.
import random
import shading { Vec2, vec2 }
import test_tabs { BrowserTab, TestColor, css, wait }
import ../play { Point }
import ./driving {
  drag, gauge, hold, is_undo_refused, open_path, play_to_verdict, point, pour_another, resize,
  swipe, upright_phone, usual_window, wait_for_verdict,
}
import ./seeing {
  color, draw, is_red, is_yellow, lifted_handle, patches, pressed_handle, which_changed,
}

with test_tabs

const hint = "The arrows move the tool, and Space presses it."

fn pour_another_by_keys(tab: BrowserTab) {
  tab.press_in("Call it a day", "enter")
  wait_for_verdict()
  tab.press_in("Pour another", "enter")
  wait(300ms)
}

// Draws the picture, and returns the middle of what has a color between two corners. Over `least`
// of the points that it tries must have it.
fn middle_of(
  tab: BrowserTab,
  from: Point,
  to: Point,
  least: Int,
  matches: fn(TestColor) -> Bool,
) -> Vec2 {
  draw(tab)
  var sum = Vec2.zero(), count = 0
  for x in from.0..to.0 by 2 {
    for y in from.1..to.1 by 2 {
      if matches(color(tab, x, y)) { (sum, count) = (sum + vec2(F32(x), F32(y)), count + 1) }
    }
  }

  expect count > least
  sum / F32(count)
}

// These are for tools that are near the sunny end.
fn glove(tab: BrowserTab) -> Vec2 { middle_of(tab, (4, 20), (48, 100), 50, is_yellow) }
fn trowel_handle(tab: BrowserTab) -> Vec2 { middle_of(tab, (20, 0), (52, 26), 10, is_red) }

// Moves the hand aside, and returns whether Z then changes the picture at a point of the world.
fn does_undo_change(tab: BrowserTab, at: Point) -> Bool {
  hold(tab, "right", 1s)
  before = patches(tab, usual_window, [at])
  tab.press("z")
  which_changed(before, patches(tab, usual_window, [at]))[0]
}

test "the board can be dragged with the keyboard alone" {
  set_time_limit(12m)
  tab = open_path()
  level = gauge(tab, "Level")
  hold(tab, "right", 4s)
  expect gauge(tab, "Level") <= level + 1
  tab.key_down("space")
  hold(tab, "left", 4s)
  hold(tab, "right", 4s)
  expect gauge(tab, "Level") > level + 15
}

test "a joint can be cut with the keyboard alone, or with a finger" {
  set_time_limit(12m)
  tab = open_path()
  for y in [44, 136] { drag(tab, [(-10, y), (490, y)]) }
  wait(37s)
  point(tab, 160, -10)
  tab.press("6")
  tab.key_down("space")
  hold(tab, "down", 2s)
  hold(tab, "right", 300ms)
  tab.key_up("space")
  swipe(tab, [(320, 190), (352, -10)])
  play_to_verdict(tab)
  expect tab.is_visible("No cracks.")
}

test "the arrows take a tool wherever they point on the screen, whichever way the path runs" {
  set_time_limit(12m)
  tab = open_path()

  // A pixel is a cell in both windows. The trowel's handle is drawn two cells beyond its blade.
  (width, height, handle) = each((536, 400, (180.0, 198.0)), (360, 670, (182.0, 200.0)))
  tab.resize(width, height)
  tab.press_in("Trowel", "space")
  tab.point_at(css("canvas"), 180, 200)
  for (keys, time, offset) in [(("right", "down"), 500ms, 60.0), (("left", "up"), 1s, -60.0)] {
    hold(tab, keys.0, time)
    hold(tab, keys.1, time)
    tab.key_down("space")
    wait(300ms)
    draw(tab)
    expect is_red(tab.color_at(css("canvas"), handle.0 + offset, handle.1 + offset))
    tab.key_up("space")
  }
}

test "the arrows take a tool only so far, and not at all with Ctrl or against each other" {
  set_time_limit(12m)
  tab = open_path()
  tab.press("2")
  for key in ["left", "up"] { hold(tab, key, 2s) }
  for key in ["right", "down"] { hold(tab, key, 500ms) }
  handle = trowel_handle(tab)
  expect (handle - vec2(36, 15 - F32(lifted_handle))).length() < 2
  for other in ["ctrl", "left"] {
    tab.key_down(other)
    hold(tab, "right", 500ms)
    tab.key_up(other)
    expect (trowel_handle(tab) - handle).length() < 0.5
  }
}

test "the arrows' hint waits for an arrow, Space or Tab, and a tool's number doesn't bring it" {
  set_time_limit(12m)
  tab = open_path()
  for keys in ["left", "space", "tab shift+tab"] {
    drag(tab, [(60, 40)])
    for key in ["2", "i"] { tab.press(key) }
    expect tab.is_focused(css("canvas")) and not tab.is_visible(hint)
    for key in keys.split(' ') { tab.press(key) }
    expect tab.is_visible(hint)
  }
}

test "on a fresh page Space presses the tool and shows the hint, but on a button it presses that" {
  set_time_limit(12m)
  tab = open_path()
  for key in ["4", "space"] { tab.press(key) }
  expect tab.is_visible(hint)
  expect does_undo_change(tab, (24, 52))

  // A press of the trowel would end the chance to undo this print.
  tab.press("space")
  for _ in ["Inspect", "Undo", "Board", "Trowel"] { tab.press("tab") }
  tab.press("space")
  expect tab.texts(css("[aria-pressed=true]")) == ["Trowel"] and tab.is_focused("Trowel")
  expect not is_undo_refused(tab)
}

// What has the focus. A button that's gone, such as Pour another, leaves it with the whole page.
type Focus = nothing | path | button | button_gone_by_key | button_gone_by_click

test "wherever the focus is, Space presses either the tool or a button, and never both" {
  set_time_limit(12m)
  (tab, focus) = (open_path(), each(Focus.all))
  match focus {
    :nothing => {}
    :path => drag(tab, [(60, 220)])
    :button => tab.focus("Inspect")
    :button_gone_by_key => pour_another_by_keys(tab)
    :button_gone_by_click => {
      play_to_verdict(tab)
      pour_another(tab)
    }
  }

  point(tab, 60, 40)
  for key in ["4", "space"] { tab.press(key) }
  (is_on_button, is_inspecting) = (focus == :button, tab.count(css(".legend")) == 1)
  expect (is_inspecting, tab.is_visible(hint), is_undo_refused(tab))
    == (is_on_button, not is_on_button, is_on_button)
}

test "with Shift held, Space presses the tool on a fresh page, but not once the path has the focus" {
  set_time_limit(12m)
  tab = open_path()
  tab.press("4")
  for has_focus in [false, true] {
    expect tab.is_focused(css("canvas")) == has_focus
    tab.press("shift+space")
    expect is_undo_refused(tab) == has_focus
  }
}

test "after Pour another, Space presses the hand where it's drawn, and the arrows go on from there" {
  set_time_limit(12m)
  (tab, rows) = (open_path(), each(0, 12))
  hold(tab, "right", 3s)
  pour_another_by_keys(tab)
  tab.press("4")
  start = glove(tab)
  expect (start - vec2(24, 52)).length() < 10
  if rows > 0 { hold(tab, "down", 100ms) }
  expect (glove(tab) - start - vec2(0, F32(rows))).length() < 2
  tab.press("space")
  wait(500ms)
  expect (glove(tab) - start - vec2(0, F32(rows))).length() < 2
  expect does_undo_change(tab, (24, 52 + rows))
}

// The things that move a tool, or that might make the page lose track of it.
type Move = by_pointer | by_finger | by_arrow | stroke | wandering_groove | away | turn | new_pour

// Makes a move with the trowel, and returns where it leaves a tool that was `at` a point.
fn make(tab: BrowserTab, move: Move, at: Point, edit rng: random.Rng) -> Point {
  target = (20 + rng.below(100), 10 + rng.below(40))
  (key, way) = if at.0 < 80 { ("right", 1) } else { ("left", -1) }
  match move {
    :by_pointer => point(tab, target.0, target.1)
    :by_finger => swipe(tab, [at, target])
    :by_arrow => hold(tab, key, 300ms)
    :stroke | :wandering_groove => {
      if move == :wandering_groove { tab.press("6") }
      tab.key_down("space")
      hold(tab, key, 300ms)
      tab.key_up("space")
    }
    :away => {
      tab.hide()
      tab.show()
    }
    :turn => for size in [upright_phone, usual_window] { resize(tab, size) }
    :new_pour => pour_another_by_keys(tab)
  }

  tab.press("2")
  match move {
    :by_pointer | :by_finger => target
    :by_arrow | :stroke => (at.0 + way * 36, at.1)
    :wandering_groove | :away | :turn => at
    :new_pour => (24, 52)
  }
}

test "whatever came before, Space brings a tool down just where it's drawn" {
  set_time_limit(12m)
  tab = open_path()
  var rng = random.new(1), at = (24, 52), strays = List<Text>()
  for last in Move.all {
    for move in [Move.all[rng.below(4)], last] { at = make(tab, move, at, edit rng) }
    for (state, rise) in [("lifted", lifted_handle), ("pressed", pressed_handle)] {
      if state == "pressed" { tab.key_down("space") }
      wait(300ms)
      draw(tab)
      if not is_red(color(tab, at.0, at.1, rise: rise)) { strays.push("{state} after {last.name}") }
    }

    tab.key_up("space")
  }

  expect strays == []
}
