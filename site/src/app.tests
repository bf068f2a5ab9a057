// The page as a whole. page_tests/ has the tests of each subject, and their helpers.
import test_tabs { open_tab, wait }
import ./page_tests/helpers {
  all_totals, compared, open_with_lesson_playing, open_with_lesson_stopped, rows, run_trial,
  sink_two_drains, two_drains_compared, verdict,
}
import ./page_tests/pixels { color, draw, is_air, is_clay, is_gray, is_loose_sand, is_packed_sand }

with test_tabs

test "the layers are drawn in their order, and come back after the GPU is lost" {
  set_time_limit(8m)
  tab = open_with_lesson_stopped()
  for _ in 0..2 {
    draw(tab)
    expect is_packed_sand(color(tab, 8.0, 4.0))
    expect is_loose_sand(color(tab, 8.0, 13.0))
    expect is_clay(color(tab, 8.0, 25.3))
    expect is_air(color(tab, 8.0, 39.0))
    tab.lose_gpu(missing_for: 1s)
    wait(3s)
  }
}

test "a browser that has no GPU is told so" {
  expect open_tab("/").is_visible("This page needs WebGPU.")
}

test "the tank, the notebook and Rebuild all outlive the loss of the GPU" {
  set_time_limit(8m)
  tab = open_with_lesson_stopped()
  sink_two_drains(tab)
  run_trial(tab)
  (noted, counted) = (rows(tab), all_totals(tab))
  expect noted.size == 1 and noted[0].starts_with("1 Town, 2 drains Strong")

  tab.lose_gpu(missing_for: 1s)
  wait(5s)
  draw(tab)
  expect is_gray(color(tab, 54.5, 12.0))
  expect rows(tab) == noted and all_totals(tab) == counted

  tab.click("Rebuild")
  tab.click("Shake")
  expect rows(tab)[0].starts_with("2 Town, 2 drains still measuring Strong")
    and all_totals(tab) == counted
}

test "README.md's example runs as shown, from the middle of the opening lesson" {
  set_time_limit(16m)
  tab = open_with_lesson_playing()
  wait(3s)
  for step in ["Town", "Strong"] { tab.click(step) }
  run_trial(tab)
  tab.click("Rebuild")
  sink_two_drains(tab)
  run_trial(tab)
  tab.click("Compare trial 2")
  expect verdict(tab) == ["What differs: number of drains."]
    and compared(tab) == two_drains_compared
}
