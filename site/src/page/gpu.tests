// A browser that loses its GPU for a while.
import test_tabs { wait }
import ./driving { drag, gauge, open_path }
import ./seeing { draw, shows_groove }

with test_tabs

test "the work is still there after the GPU has been lost" {
  set_time_limit(12m)
  tab = open_path()
  tab.click("Stick")
  drag(tab, [(20, 20), (100, 20)])
  tab.lose_gpu(missing_for: 1s)
  wait(3s)
  draw(tab)
  expect shows_groove(tab, 60, 20)
}

test "a drag does nothing while there's no picture" {
  set_time_limit(12m)
  tab = open_path()
  level = gauge(tab, "Level")
  tab.lose_gpu(missing_for: 1s)
  wait(500ms)
  drag(tab, [(-10, 45), (470, 45), (10, 45)])
  wait(3s)
  expect gauge(tab, "Level") <= level + 5
}
