// Undo's keys and its button. Its rules are tried in ../undo.tests.
import test_tabs { css, wait }
import ./driving {
  drag, is_undo_refused, nothing_to_undo, open_path, play_to_verdict, point, pour_another, resize,
  swipe,
}
import ./seeing { difference, draw, patch, shows_groove }

with test_tabs

test "Z, Ctrl+Z or the button takes a groove out of the picture, just once" {
  set_time_limit(12m)
  tab = open_path()
  tab.click("Stick")
  for way in ["z", "ctrl+z", "button"] {
    drag(tab, [(20, 20), (100, 20)])
    draw(tab)
    expect [30, 60, 90].all(x => shows_groove(tab, x, 20))
    for is_second in [false, true] {
      if way == "button" { tab.click("Undo") } else { tab.press(way) }
      wait(500ms)
      expect tab.is_visible(nothing_to_undo) == is_second
    }

    draw(tab)
    expect not [30, 60, 90].any(x => shows_groove(tab, x, 20))
    expect tab.texts(css("[aria-pressed=true]")) == ["Stick"]
  }

  wait(3s)
  expect not tab.is_visible(nothing_to_undo)
}

test "Z waits for the lift even if it's held, and Pour another ends the chance" {
  set_time_limit(12m)
  tab = open_path()
  tab.click("Stick")
  point(tab, 20, 20)
  tab.pointer_down()
  point(tab, 60, 20)
  tab.key_down("z")
  point(tab, 100, 20)
  tab.pointer_up()
  tab.key_repeat("z")
  tab.key_up("z")
  expect not is_undo_refused(tab) and is_undo_refused(tab)

  drag(tab, [(20, 20), (100, 20)])
  play_to_verdict(tab)
  pour_another(tab)
  expect is_undo_refused(tab)
}

test "on a small phone, either way up, a tap on Undo takes back a handprint" {
  set_time_limit(12m)
  (tab, window) = (open_path(), each((320, 568), (568, 320)))
  at = (63, 31)
  resize(tab, window)
  tab.tap("Hand")
  var seen = List<List<Int>>()
  for step in 0..3 {
    if step == 1 { swipe(tab, [at], window: window) }
    if step == 2 { tab.tap("Undo") }
    point(tab, 0, 200, window: window)
    wait(200ms)
    draw(tab)
    seen.push(patch(tab, at, window: window))
  }

  expect difference(seen[0], seen[1]) > 15 and difference(seen[0], seen[2]) < 3
}
