// Rebuild and Bring back, and the held tank that they give.
import test_tabs { BrowserTab, TestColor, css, open_tab, wait }
import ./boxes { is_in_view }
import ./helpers {
  all_totals, caption, is_asking, is_held, open_watered_and_shaking, open_with_lesson_stopped,
  point_at, press, rows, run_trial, sink_two_drains, town_totals,
}
import ./pixels { color, draw, is_gray, is_loose_sand, is_packed_sand }

with test_tabs

test "a tank that's brought back is held, repeats its row, and is asked about once it's built on" {
  set_time_limit(24m)
  tab = open_watered_and_shaking()
  watered = all_totals(tab)
  wait(31s)
  tab.click("Bring back trial 1")
  expect not is_asking(tab) and is_held(tab)
  point_at(tab, 40.0, 15.0)
  gauges = tab.texts(css(".gauges div"))
  wait(10s)
  tab.click("Dig")
  press(tab, 90.0, 54.0)
  wait(10s)
  point_at(tab, 40.0, 15.0)
  expect is_held(tab) and tab.texts(css(".gauges div")) == gauges

  run_trial(tab)
  expect not is_held(tab) and rows(tab)[0][1..] == rows(tab)[1][1..]

  tab.click("Bring back trial 1")
  sink_two_drains(tab)
  drained = all_totals(tab)
  tab.click("Bring back trial 1")
  tab.click("Keep my tank")
  expect all_totals(tab) == drained and drained != watered and is_held(tab)
  tab.click("Bring back trial 1")
  tab.click("Throw it away")
  expect all_totals(tab) == watered and is_held(tab)
  tab.click("Island")
  expect is_asking(tab)
}

test "a drain and tamping show at once in a rebuilt tank, which stays held" {
  set_time_limit(16m)
  tab = open_watered_and_shaking()
  tab.click("Rebuild")
  expect is_held(tab)
  tab.click("Gravel drain")
  press(tab, 110.5, 30.0, time: 0ms)
  draw(tab)
  expect is_gray(color(tab, 110.5, 12.0)) and caption(tab).starts_with("Press to sink a shaft")

  tab.click("Tamp")
  point_at(tab, 82.0, 30.0)
  tab.pointer_down()
  wait(1s)
  var tamper = List<List<Bool>>()
  for pause in [0ms, 100ms, 1100ms] {
    wait(pause)  // These are uneven, so that the pictures can't keep time with the tamper.
    draw(tab)
    tamper.push(List.filled_by(8, k => is_gray(color(tab, 86.0, 25.0 + F64(k) * 0.6))))
  }

  // The tamper goes on pounding, though nothing moves in the tank.
  expect tamper.any(seen => seen != tamper[0])
  tab.pointer_up()
  expect is_packed_sand(color(tab, 86.0, 12.0)) and is_loose_sand(color(tab, 94.0, 12.0))

  point_at(tab, 40.0, 15.0)
  gauges = tab.texts(css(".gauges div"))
  wait(5s)
  expect tab.texts(css(".gauges div")) == gauges and is_held(tab)
}

// These lie across the liquid sand, a volcano's spray and the magnifier.
fn moving_pixels(tab: BrowserTab) -> List<TestColor> {
  draw(tab)
  List.filled_by(6, k => color(tab, 27.0 + F64(k), 19.0 + F64(k) * 2.5))
    + List.filled_by(6, k => tab.color_at(css("#lens"), 30.0 + F64(k) * 12.0, 60.0))
}

test "nothing moves in the picture of a tank that's held, though it's liquid and gushing" {
  set_time_limit(16m)
  tab = open_with_lesson_stopped()
  tab.click("Shake")
  wait(11s)
  tab.click("Shake")
  tab.click("Bring back trial 2")
  wait(2s)
  expect tab.texts(css("h2"))[0].ends_with("liquid")
  held = moving_pixels(tab)
  expect moving_pixels(tab) == held

  tab.click("Shake")
  expect moving_pixels(tab) != held
}

fn tank_top(tab: BrowserTab) -> F64 { tab.bounding_box(css("#tank")).y }

fn scroll_to_row(tab: BrowserTab) {
  tab.scroll_by(css("html"), 0.0, 2000.0)
  expect tank_top(tab) < -200.0 and is_in_view(tab, "Bring back trial 1", 360, 740)
}

test "on a phone, Bring back scrolls the whole tank into view once it has done its work" {
  set_time_limit(12m)
  tab = open_with_lesson_stopped()
  tab.resize(360, 740)
  run_trial(tab)
  expect not tab.overflows_horizontally(css("html"))
  scroll_to_row(tab)
  tab.click("Bring back trial 1")
  wait(200ms)
  expect is_in_view(tab, css("#tank"), 360, 740)

  tab.click("Water")
  press(tab, 40.0, 45.0, time: 1s)
  scroll_to_row(tab)
  at_row = tank_top(tab)
  for step in ["Bring back trial 1", "Keep my tank", "Bring back trial 1"] {
    tab.click(step)
    wait(200ms)
    expect tank_top(tab) == at_row
  }

  tab.click("Throw it away")
  wait(200ms)
  expect is_held(tab) and is_in_view(tab, css("#tank"), 360, 740)
}

test "Bring back doesn't scroll a tank that's already in view" {
  tab = open_tab("/")
  tab.resize(1366, 600)
  tab.click("Shake")
  top = tank_top(tab) - 20.0
  tab.scroll_by(css("html"), 0.0, 20.0)
  tab.click("Bring back trial 1")
  wait(200ms)
  expect top > 0.0 and tank_top(tab) == top and tab.is_enabled("Shake")
}

test "aftershocks do less and less, and one Rebuild undoes them all" {
  set_time_limit(24m)
  tab = open_with_lesson_stopped()
  for _ in 0..3 { run_trial(tab) }
  expect all_totals(tab) == town_totals
  tab.click("Rebuild")
  run_trial(tab)
  expect rows(tab) == [
    "4 Town Strong 49% 6.0 cm 14° 12.0 cm 4",
    "3 Town, already shaken Strong 4% 0.3 cm 0° 0.0 cm 4",
    "2 Town, already shaken Strong 11% 1.2 cm 2° 0.0 cm 4",
    "1 Town Strong 49% 6.0 cm 14° 12.0 cm 4",
  ]
}
