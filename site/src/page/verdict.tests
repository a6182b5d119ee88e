// The end of the day, and pouring another path.
import test_tabs { BrowserTab, css, role, wait }
import ./driving { gauge, open_path, play_to_verdict, pour_another, usual_window, wait_for_verdict }

with test_tabs

// The left and right edges of a button, in windows from a small phone's to a desktop's.
fn edges(tab: BrowserTab, label: Str) -> List<(F64, F64)> {
  found = [320, 390, 536, 641, 960, 1920].map(width => {
    tab.resize(width, if width == 641 { 360 } else { 700 })
    box = tab.bounding_box(label)
    (box.x, box.x + box.width)
  })

  tab.resize(usual_window.0, usual_window.1)
  found
}

test "the day ends with a verdict, and another path can be poured" {
  set_time_limit(12m)
  tab = open_path()
  tab.click("Stick")
  play_to_verdict(tab)
  expect tab.is_visible("7:00 pm") and gauge(tab, "Set") == 100
  expect tab.is_visible("The dogs have won")
  expect tab.has_text(role(:status), "puddles, holding")
  expect tab.is_visible("Score 0") and tab.texts(css("dt"))[1] == "2 cracks."
  liters = tab.texts(css("dt"))[2].split(' ').list()[3]
  mean = (gauge(tab, "Level") + gauge(tab, "Smooth") + gauge(tab, "Grip")) / 3
  expect tab.texts(css("dd")) == ["{mean}", "−20", "−{liters.replace(".", "")}"]
  tab.click("Inspect")
  pour_another(tab)
  expect tab.is_visible("3:00 pm") and gauge(tab, "Set") == 0
  expect tab.texts(css("[aria-pressed=true]")) == ["Board"]
}

test "pressing again where Call it a day was doesn't throw the finished path away" {
  set_time_limit(12m)
  tab = open_path()
  tab.point_at("Call it a day", 20, 10)
  for is_second in [false, true] {
    tab.pointer_down()
    tab.pointer_up()
    if is_second { wait(500ms) } else { wait_for_verdict() }
    expect tab.is_visible("The dogs have won")
  }
}

test "the two buttons that can't be undone never take each other's place" {
  set_time_limit(12m)
  tab = open_path()
  ending = edges(tab, "Call it a day")
  play_to_verdict(tab)
  for index, (left, right) in edges(tab, "Pour another") {
    expect right < ending[index].0 or left > ending[index].1
  }
}
