// Starting and stopping the teacher's lesson.
import test_tabs { css, open_blank_tab, wait }
import ./helpers {
  caption, chosen, open_with_lesson_playing, open_with_lesson_stopped, point_at, rows, run_trial,
}
import ./pixels { color, draw, is_liquid }

with test_tabs

test "the lesson runs by itself, until a person presses something" {
  set_time_limit(8m)
  tab = open_with_lesson_playing()
  wait(3s)
  point_at(tab, 100.0, 3.0)
  draw(tab)
  expect caption(tab).starts_with("This town stands on clay")
  expect tab.texts(css("h2")) == ["Packed sand: firm"]
  expect is_liquid(color(tab, 33.0, 20.0))

  tab.click("Island")
  wait(4s)
  expect caption(tab).starts_with("Thump the sand")
  tab.click("Watch the lesson")
  wait(200ms)
  expect caption(tab).starts_with("This town stands on clay")
}

test "the lesson waits to be asked for if a person prefers less motion" {
  tab = open_blank_tab()
  tab.set_reduced_motion(true)
  tab.visit("/")
  expect tab.is_visible("Watch the lesson")
}

test "a lesson that's asked for plays once, and leaves the pupil's row in the notebook" {
  set_time_limit(20m)
  tab = open_with_lesson_stopped()
  run_trial(tab)
  tab.click("Watch the lesson")
  wait(139s)
  expect tab.is_visible("Let me try")

  wait(4s)
  expect tab.is_visible("Watch the lesson") and chosen(tab) == ["Island", "Thump", "Violent"]

  // A second lesson would have shaken the town by now.
  wait(15s)
  expect rows(tab).size == 7 and chosen(tab) == ["Island", "Thump", "Violent"]
  expect rows(tab)[6] == "1 Town Strong 49% 6.0 cm 14° 12.0 cm 4"
}

test "the lesson that starts by itself goes round again" {
  set_time_limit(20m)
  tab = open_with_lesson_playing()
  wait(150s)
  expect tab.is_visible("Let me try") and chosen(tab) == ["Town", "Thump", "Strong"]
  expect rows(tab).size == 6
}
