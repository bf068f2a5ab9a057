// The notebook's rows, and its chart.
import test_tabs { css, open_tab, wait }
import ./helpers { open_with_lesson_stopped, point_at, press, rows, sand }

with test_tabs

test "the notebook lists the newest trial first, and charts the last two" {
  set_time_limit(8m)
  tab = open_with_lesson_stopped()
  expect tab.is_visible("Each shake's worst damage is noted here, to compare with the next.")
  for step in ["Shake", "Dry town", "Gentle", "Shake", "Town", "Violent", "Shake"] {
    tab.click(step)
    wait(300ms)
  }

  wait(3s)
  expect tab.is_disabled("Shake")
  expect rows(tab)[1] == "2 Dry town, cut short Gentle 0% 0.0 cm 0° 0.0 cm 0"
  expect tab.texts(css(".trace text")) == ["Trial 3", "Trial 2"]

  // The dry town's line lies along the bottom, and the wet one's has climbed four fifths of the
  // way.
  expect tab.attribute(css(".earlier polyline"), "points") == "0.0,64.0 1.2,64.0 "
  line = tab.attribute(css(".trace:not(.earlier) polyline"), "points") else ""
  expect line.trim().cut_last(',').1?.to_float() is some(y) and 10.0 < y < 16.0
}

test "the notebook shows the last 20 trials" {
  tab = open_tab("/")
  for _ in 0..22 {
    tab.click("Shake")
    tab.click("Rebuild")
  }

  expect rows(tab)
    == List.filled_by(20, i => "{22 - i} Town, cut short Strong 0% 0.0 cm 0° 0.0 cm 0")
}

test "a row doesn't say 0% if a little of the sand was liquid" {
  set_time_limit(8m)
  tab = open_with_lesson_stopped()
  for step in ["Island", "Gentle", "Shake"] { tab.click(step) }
  wait(10s)
  expect rows(tab) == ["1 Island still measuring Gentle <1% 0.1 cm 0° 0.0 cm 0"]
}

test "digging after a quake leaves its row and its line on the chart as they stood" {
  set_time_limit(8m)
  tab = open_with_lesson_stopped()
  tab.click("Dig")
  tab.click("Shake")
  wait(12s)
  point_at(tab, 26.0, 8.0)
  (noted, line) = (rows(tab), tab.attribute(css("polyline"), "points"))
  expect noted == ["1 Town still measuring Strong 49% 5.6 cm 14° 12.0 cm 4"] and line is not none

  press(tab, 26.0, 8.0, time: 1s)
  expect sand(tab) < 16_000
  expect rows(tab) == ["1 Town Strong 49% 5.6 cm 14° 12.0 cm 4"]
    and tab.attribute(css("polyline"), "points") == line
}
