// The notebook's rows, and its chart.
import test_tabs { BrowserTab, css, open_tab, wait }
import ./helpers {
  chosen, open_with_lesson_stopped, point_at, press, rows, run_trial, sand, summaries, verdict,
  water,
}

with test_tabs

test "the notebook lists the newest trial first, and charts the last two" {
  set_time_limit(8m)
  tab = open_with_lesson_stopped()
  expect tab.is_visible("Each shake's worst damage is noted here, to compare with the next.")
  for step in ["Shake", "Dry town", "Gentle", "Shake", "Town", "Violent", "Shake"] {
    tab.click(step)
    wait(300ms)
  }

  wait(3s)
  expect tab.is_disabled("Shake")
  expect rows(tab)[1] == "2 Dry town, cut short Gentle 0% 0.0 cm 0° 0.0 cm 0"
  expect tab.texts(css(".trace text")) == ["Trial 3", "Trial 2"]

  // The dry town's line lies along the bottom, and the wet one's has climbed four fifths of the
  // way.
  expect tab.attribute(css(".earlier polyline"), "points") == "0.0,64.0 1.2,64.0 "
  line = tab.attribute(css(".trace:not(.earlier) polyline"), "points") else ""
  expect line.trim().cut_last(',').1?.to_float() is some(y) and 10.0 < y < 16.0
}

test "the notebook shows the last 20 trials" {
  tab = open_tab("/")
  for _ in 0..22 {
    tab.click("Shake")
    tab.click("Rebuild")
  }

  expect rows(tab)
    == List.filled_by(20, i => "{22 - i} Town, cut short Strong 0% 0.0 cm 0° 0.0 cm 0")
}

test "a row doesn't say 0% if a little of the sand was liquid" {
  set_time_limit(8m)
  tab = open_with_lesson_stopped()
  for step in ["Island", "Gentle", "Shake"] { tab.click(step) }
  wait(10s)
  expect rows(tab) == ["1 Island still measuring Gentle <1% 0.1 cm 0° 0.0 cm 0"]
}

test "digging after a quake leaves its row and its line on the chart as they stood" {
  set_time_limit(8m)
  tab = open_with_lesson_stopped()
  tab.click("Dig")
  tab.click("Shake")
  wait(12s)
  point_at(tab, 26.0, 8.0)
  (noted, line) = (rows(tab), tab.attribute(css("polyline"), "points"))
  expect noted == ["1 Town still measuring Strong 49% 5.6 cm 14° 12.0 cm 4"] and line is not none

  press(tab, 26.0, 8.0, time: 1s)
  expect sand(tab) < 16_000
  expect rows(tab) == ["1 Town Strong 49% 5.6 cm 14° 12.0 cm 4"]
    and tab.attribute(css("polyline"), "points") == line
}

// The trials' numbers, from the top.
fn order(tab: BrowserTab) -> Text { tab.texts(css(".notebook tbody td:first-child")).join(" ") }

test "four tanks' rows can be sorted by their headings, and then compared and brought back" {
  set_time_limit(24m)
  tab = open_with_lesson_stopped()
  tab.click("Violent")
  var counted = List<(Int, Int)>()
  for scene in ["Town", "Riverbed", "Island", "Dry town"] {
    tab.click(scene)
    counted.push((sand(tab), water(tab)))
    run_trial(tab)
    expect (sand(tab), water(tab)) == counted.last()
  }

  expect counted[1] == (17_286, 12_615) and counted[2] == (15_918, 14_951)
  expect rows(tab) == [
    "4 Dry town Violent 0% 1.6 cm 1° 0.0 cm 0",
    "3 Island Violent 47% 6.9 cm 25° 13.0 cm 0",
    "2 Riverbed Violent 28% 7.3 cm 27° 12.4 cm 2",
    "1 Town Violent 57% 7.7 cm 23° 12.7 cm 4",
  ]

  tab.resize(1366, 768)
  for (heading, sorted) in [
    ("Pipe rise", "4 2 1 3"), ("Pipe rise", "3 1 2 4"), ("Tilt", "4 1 3 2"),
  ] {
    tab.click(heading)
    expect order(tab) == sorted
  }

  tab.click("Compare trial 3")
  expect tab.value("Beside") == "2" and verdict(tab) == ["What differs: prepared tank."]
  for step in ["Close", "Gentle", "Bring back trial 2"] { tab.click(step) }
  expect chosen(tab) == ["Riverbed", "Thump", "Violent"] and (sand(tab), water(tab)) == counted[1]
}

test "a row that Rebuild closes as the table stops has a plain name, and only ten seconds' damage" {
  set_time_limit(12m)
  tab = open_with_lesson_stopped()
  tab.click("Shake")
  while tab.is_disabled("Shake") { wait(100ms) }
  tab.click("Rebuild")
  run_trial(tab)
  expect rows(tab)
    == ["2 Town Strong 49% 6.0 cm 14° 12.0 cm 4", "1 Town Strong 49% 5.4 cm 14° 11.3 cm 4"]

  tab.click("Compare trial 2")
  expect summaries(tab) == [
    "Trial 1 Town. Strong quake, measured for 10 seconds.",
    "Trial 2 Town. Strong quake, measured for 30 seconds.",
  ]
}
