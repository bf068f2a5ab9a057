// Taking back a press.
import test_tabs { wait }
import ./helpers {
  all_totals, caption, chosen, is_asking, is_held, open_watered_and_shaking,
  open_with_lesson_stopped, point_at, press, rows, run_trial, sand, sink_two_drains, town_totals,
  water,
}
import ./pixels { color, draw, is_air, is_cream, is_gray, is_loose_sand, is_pipe, is_roof }

with test_tabs

test "Undo takes back a third drain, however long ago it was sunk, and the row counts two" {
  set_time_limit(16m)
  tab = open_with_lesson_stopped()
  expect tab.is_disabled("Undo")
  sink_two_drains(tab)
  press(tab, 28.5, 30.0)
  expect sand(tab) == 15_305
  wait(20s)
  tab.click("Undo")
  expect all_totals(tab) == ["All the sand 15,712 mL", "All the water 13,272 mL"]
  expect chosen(tab) == ["Town", "Gravel drain", "Strong"]
  draw(tab)
  expect is_loose_sand(color(tab, 28.5, 12.0)) and is_gray(color(tab, 54.5, 12.0))

  tab.click("Shake")
  expect tab.is_disabled("Undo")
  wait(31s)
  expect rows(tab) == ["1 Town, 2 drains Strong 33% 4.0 cm 8° 2.8 cm 2"] and tab.is_enabled("Undo")
}

test "one Undo takes back a whole drag of Dig, and the town is no longer altered" {
  set_time_limit(16m)
  tab = open_with_lesson_stopped()
  tab.click("Dig")
  point_at(tab, 10.0, 15.0)
  tab.pointer_down()
  for tenth in 1..=20 {
    wait(100ms)
    point_at(tab, 10.0 + F64(tenth) * 2.0, 15.0)
  }

  tab.pointer_up()
  wait(5s)
  expect sand(tab) < 15_000
  tab.click("Undo")
  expect all_totals(tab) == town_totals and tab.is_disabled("Undo") and not is_asking(tab)

  run_trial(tab)
  expect rows(tab) == ["1 Town Strong 49% 6.0 cm 14° 12.0 cm 4"]
  tab.click("Island")
  expect not is_asking(tab) and chosen(tab)[0] == "Island"
}

test "Undo stands a house back up, past a press that missed and one that was refused" {
  set_time_limit(8m)
  tab = open_with_lesson_stopped()
  tab.click("Dig")
  press(tab, 101.0, 33.0)
  press(tab, 90.0, 54.0)
  tab.click("Tower")
  press(tab, 61.0, 30.0)
  draw(tab)
  expect is_air(color(tab, 101.0, 35.0))

  tab.click("Undo")
  draw(tab)
  expect is_roof(color(tab, 101.0, 35.0)) and tab.is_disabled("Undo")
}

test "ten Undos leave the first of 11 drains, and Town forgets the next" {
  set_time_limit(8m)
  tab = open_with_lesson_stopped()
  tab.click("Gravel drain")
  for k in 0..11 { press(tab, 5.5 + F64(k) * 10.0, 30.0) }
  expect sand(tab) == 11_995
  for _ in 0..10 { tab.click("Undo") }
  expect sand(tab) == 16_127 and tab.is_disabled("Undo")
  draw(tab)
  expect is_gray(color(tab, 5.5, 12.0)) and is_loose_sand(color(tab, 15.5, 12.0))

  press(tab, 54.5, 30.0)
  expect tab.is_enabled("Undo")
  tab.click("Town")
  expect tab.is_disabled("Undo")
}

test "after Undo of a drain in a wreck, Rebuild doesn't ask, and gives the whole town" {
  set_time_limit(12m)
  tab = open_with_lesson_stopped()
  run_trial(tab)
  tab.click("Gravel drain")
  press(tab, 54.5, 30.0)
  for step in ["Rebuild", "Keep my tank", "Undo"] { tab.click(step) }
  draw(tab)
  expect sand(tab) == 16_544 and not is_gray(color(tab, 54.5, 12.0))
  expect is_air(color(tab, 57.0, 40.0))

  tab.click("Rebuild")
  draw(tab)
  expect not is_asking(tab) and all_totals(tab) == town_totals
  expect is_cream(color(tab, 59.5, 42.0)) and is_pipe(color(tab, 40.0, 17.45))
}

test "a tank that was brought back is held again after Undo, and still repeats its row" {
  set_time_limit(24m)
  tab = open_watered_and_shaking()
  wait(31s)
  tab.click("Bring back trial 1")
  expect tab.is_disabled("Undo")
  tab.click("Gravel drain")

  // The only way to see that Bring back wouldn't ask is to press it, so there are two slips.
  press(tab, 54.5, 30.0)
  for step in ["Undo", "Bring back trial 1"] { tab.click(step) }
  expect not is_asking(tab)
  tab.click("Water")
  press(tab, 60.0, 45.0)
  wait(10s)
  expect not is_held(tab)
  tab.click("Undo")
  expect is_held(tab) and tab.is_disabled("Rebuild")

  wait(10s)
  run_trial(tab)
  expect rows(tab)[0].starts_with("2 Town, altered Strong")
    and rows(tab)[0][1..] == rows(tab)[1][1..]
}

test "Undo stops the lesson, and takes back the teacher's drains one at a time" {
  set_time_limit(12m)
  tab = open_with_lesson_stopped()
  tab.click("Watch the lesson")
  wait(42_600ms)
  expect sand(tab) == 15_304
  tab.click("Undo")
  wait(2s)
  expect tab.is_visible("Watch the lesson") and sand(tab) == 15_720
  expect chosen(tab) == ["Town", "Thump", "Strong"]

  for _ in 0..2 { tab.click("Undo") }
  expect sand(tab) == 16_544 and tab.is_disabled("Undo")
}

test "Tab and Enter work Undo, which lets go of a tool that the mouse is keeping down" {
  set_time_limit(8m)
  tab = open_with_lesson_stopped()
  tab.resize(1366, 768)
  tab.click("Water")
  press(tab, 40.0, 45.0)
  watered = all_totals(tab)
  tab.pointer_down()
  wait(200ms)
  expect all_totals(tab) != watered
  for _ in 0..20 {
    if not tab.is_focused("Undo") { tab.press("tab") }
  }

  tab.press("enter")
  wait(200ms)
  expect all_totals(tab) == watered
  tab.pointer_up()

  // The keyboard keeps its place when the button is disabled under it.
  tab.press("enter")
  expect all_totals(tab) == town_totals and tab.is_disabled("Undo")
  tab.press("tab")
  expect tab.is_focused("Gentle")
}

test "Undo goes back through two trials, a remedy at a time, to the rebuilt town that was held" {
  set_time_limit(24m)
  tab = open_with_lesson_stopped()
  run_trial(tab)
  for step in ["Rebuild", "Gravel drain"] { tab.click(step) }
  press(tab, 54.5, 30.0)
  tab.click("Tamp")
  press(tab, 20.0, 30.0, time: 1s)
  run_trial(tab)

  tab.click("Undo")
  expect is_held(tab) and (sand(tab), water(tab)) == (16_130, 13_314)
  wait(20s)
  run_trial(tab)

  tab.click("Undo")
  expect is_held(tab) and all_totals(tab) == town_totals
  expect tab.is_disabled("Undo") and tab.is_disabled("Rebuild")
  run_trial(tab)
  expect rows(tab) == [
    "4 Town Strong 49% 6.0 cm 14° 12.0 cm 4",
    "3 Town, 1 drain Strong 37% 4.1 cm 20° 10.5 cm 3",
    "2 Town, 1 drain, tamped Strong 31% 4.1 cm 19° 10.5 cm 2",
    "1 Town Strong 49% 6.0 cm 14° 12.0 cm 4",
  ]
}

test "a tree ends a rebuilt town's hold and makes Bring back ask, until it's undone" {
  set_time_limit(12m)
  tab = open_with_lesson_stopped()
  run_trial(tab)
  tab.click("Rebuild")
  for (tool, hint) in [
    ("Pipe", "Press in the ground to bury a pipe."),
    ("Clay", "Drag above the ground to pour a layer"),
    ("Tree", "Press to stand it on the ground"),
  ] {
    tab.click(tool)
    expect caption(tab).starts_with(hint)
  }

  press(tab, 33.0, 30.0)
  tab.click("Thump")
  expect caption(tab).starts_with("Thump the sand") and all_totals(tab) == town_totals
  tab.click("Bring back trial 1")
  expect is_asking(tab)

  for step in ["Keep my tank", "Undo"] { tab.click(step) }
  expect is_held(tab)
  tab.click("Bring back trial 1")
  expect not is_asking(tab)
}
