// Working with a mouse or a finger, and what ends a stroke.
import test_tabs { BrowserTab, css, wait }
import ./driving { drag, gauge, is_undo_refused, open_path, place_of, point }
import ./seeing { color, difference, draw, is_red, patch }

with test_tabs

// Whether moving the pointer up and down the path levels it, as a pressed board would.
fn does_moving_level(tab: BrowserTab) -> Bool {
  level = gauge(tab, "Level")
  for x in [470, -10] { point(tab, x, 45) }
  wait(500ms)
  gauge(tab, "Level") > level + 5
}

test "a key or a button chooses a tool, which is drawn at the pointer" {
  set_time_limit(12m)
  tab = open_path()
  tab.click("Hand")
  expect tab.texts(css("[aria-pressed=true]")) == ["Hand"]
  tab.press("2")
  expect tab.texts(css("[aria-pressed=true]")) == ["Trowel"]
  point(tab, 60, 30)
  tab.pointer_down()
  wait(300ms)
  draw(tab)
  expect is_red(color(tab, 60, 28))
  tab.press("1")
  point(tab, 160, 30)
  draw(tab)
  expect is_red(color(tab, 155, 4)) and not is_red(color(tab, 155, 28))
}

test "the board raises the level gauge, is_undo_refused, and the trowel the smooth one" {
  set_time_limit(12m)
  tab = open_path()
  level = gauge(tab, "Level")
  expect tab.is_visible("Drag the board to carry the heaps into the hollows.")
  drag(tab, [(-10, 45), (470, 45), (10, 45)])
  wait(500ms)
  expect gauge(tab, "Level") > level + 20 and gauge(tab, "Smooth") == 0
  tab.click("Trowel")
  drag(tab, [(0, 30), (480, 30), (0, 30)])
  wait(500ms)
  expect 15 < gauge(tab, "Smooth") < 28 and gauge(tab, "Set") == 0
}

test "the right mouse button leaves no handprint, where the left one does" {
  set_time_limit(12m)
  tab = open_path()
  tab.press("4")
  point(tab, 500, 220)
  draw(tab)
  blank = patch(tab, (60, 40))
  for is_right in [true, false] {
    point(tab, 60, 40)
    if is_right { tab.right_click(css("canvas")) } else { drag(tab, [(60, 40)]) }
    point(tab, 500, 220)
    draw(tab)
    change = difference(blank, patch(tab, (60, 40)))
    if is_right { expect change < 3 } else { expect change > 15 }
    expect is_undo_refused(tab) == is_right
  }
}

test "a finger that rests before it drags keeps hold of the tool" {
  set_time_limit(12m)
  (tab, canvas) = (open_path(), css("canvas"))
  level = gauge(tab, "Level")
  (start, end) = (place_of(-10, 45), place_of(470, 45))
  tab.finger_down(canvas, start.0, start.1)
  tab.fire_event(canvas, "contextmenu")  // A phone reports a long press in this way.
  for (x, y) in [end, start] { tab.finger_move(canvas, x, y) }
  wait(500ms)
  expect gauge(tab, "Level") > level + 15
}

test "the tool lifts when the browser's menu opens, since the page won't hear the release" {
  set_time_limit(12m)
  tab = open_path()
  point(tab, -10, 45)
  tab.pointer_down()
  tab.fire_event(css("canvas"), "contextmenu")
  expect not does_moving_level(tab)
}

type Interruption = nothing | another_tab | lost_gpu

test "a stroke goes on only for as long as the player can see it" {
  set_time_limit(12m)
  (tab, interruption) = (open_path(), each(Interruption.all))
  point(tab, -10, 45)
  tab.pointer_down()
  match interruption {
    :nothing => {}
    :another_tab => {
      tab.hide()
      tab.show()
    }
    :lost_gpu => tab.lose_gpu(missing_for: 1s)
  }

  wait(3s)
  expect does_moving_level(tab) == (interruption == :nothing)
}
