// The question that's asked before a button throws away a person's work.
import test_tabs { css, open_tab, wait }
import ./boxes { is_left_of }
import ./helpers {
  all_totals, caption, chosen, is_asking, is_held, open_watered_and_shaking,
  open_with_lesson_playing, open_with_lesson_stopped, press, press_over, rows, run_trial, sand,
  sink_two_drains, to_pixels,
}
import ./pixels { color, draw, is_air, is_roof }

with test_tabs

test "Rebuild asks before it empties a tank that was built after a thump" {
  set_time_limit(8m)
  tab = open_with_lesson_stopped()
  tab.click("Empty tank")
  press(tab, 60.0, 10.0)
  expect caption(tab).starts_with("Press Rebuild")
  tab.click("Loose sand")
  press(tab, 40.0, 15.0, time: 3s)
  tab.click("House")
  press(tab, 40.0, 30.0)
  tab.click("Thump")
  poured = sand(tab)
  expect 1350 < poured < 1390
  expect caption(tab).starts_with("Thump the sand")

  tab.click("Rebuild")
  tab.click("Keep my tank")
  draw(tab)
  expect sand(tab) == poured
  expect [19.0, 20.0, 21.0, 22.0].any(y => is_roof(color(tab, 40.0, y)))

  tab.click("Rebuild")
  tab.click("Throw it away")
  draw(tab)
  expect all_totals(tab) == ["All the sand 0 mL", "All the water 0 mL"]
  expect is_air(color(tab, 40.0, 7.5)) and not is_asking(tab)
}

test "Rebuild asks about drains in a wreck, but not once they've been shaken" {
  set_time_limit(12m)
  tab = open_with_lesson_stopped()
  run_trial(tab)
  sink_two_drains(tab)
  tab.click("Rebuild")
  expect is_asking(tab)
  tab.press("escape")
  expect not is_asking(tab) and all_totals(tab)[0] == "All the sand 15,700 mL"

  tab.click("Rebuild")
  tab.click("Throw it away")
  expect all_totals(tab)[0] == "All the sand 16,544 mL"

  sink_two_drains(tab)
  drained = all_totals(tab)
  run_trial(tab)
  tab.click("Rebuild")
  expect not is_asking(tab) and tab.is_disabled("Rebuild") and all_totals(tab) == drained
  tab.click("Shake")
  expect rows(tab)[0].starts_with("3 Town, 2 drains still measuring Strong")

  tab.click("Island")
  expect not is_asking(tab) and chosen(tab)[0] == "Island"
}

test "a prepared tank's button and the lesson's ask before they replace an altered tank" {
  set_time_limit(8m)
  tab = open_watered_and_shaking()
  watered = all_totals(tab)
  expect watered[1] != "All the water 13,357 mL"
  wait(31s)
  tab.click("Rebuild")
  expect not is_asking(tab) and tab.is_disabled("Rebuild")

  for button in ["Town", "Island", "Watch the lesson"] {
    tab.click(button)
    wait(200ms)
    tab.click("Keep my tank")
    wait(200ms)
    expect all_totals(tab) == watered and tab.is_visible("Watch the lesson")
  }

  tab.click("Watch the lesson")
  tab.click("Throw it away")
  wait(200ms)
  expect caption(tab).starts_with("This town stands on clay") and not is_asking(tab)
  expect all_totals(tab)[1] == "All the water 13,357 mL"
}

test "Bring back asks before it leaves only the thumped copy of a watered town" {
  set_time_limit(12m)
  tab = open_with_lesson_stopped()
  tab.click("Water")
  press(tab, 40.0, 45.0, time: 1s)
  tab.click("Thump")
  press(tab, 60.0, 18.0)
  for step in ["Shake", "Bring back trial 1", "Keep my tank", "Rebuild", "Bring back trial 1"] {
    tab.click(step)
  }

  for step in ["Keep my tank", "Shake"] { tab.click(step) }
  expect rows(tab)[0].starts_with("2 Town, altered still measuring")
  for step in ["Bring back trial 1", "Bring back trial 2"] {
    tab.click(step)
    expect not is_asking(tab) and is_held(tab)
  }
}

test "the question says what would be lost, starts on Keep, and shuts out the rest of the page" {
  set_time_limit(8m)
  tab = open_with_lesson_stopped()
  press(tab, 40.0, 15.0)
  tab.click("Dig")
  press(tab, 40.0, 15.0)
  before = all_totals(tab)
  for (button, loss) in [
    ("Rebuild", "since the last thump or shake"),
    ("Island", "Your own tank"),
  ] {
    tab.click(button)
    expect tab.is_focused("Keep my tank") and tab.has_text(css("dialog"), loss)
    for behind in ["#tank", ".quake .primary", ".lesson"] {
      press_over(tab, tab.bounding_box(css(behind)))
    }

    expect is_asking(tab)
    tab.focus("Keep my tank")
    tab.press("enter")
    expect not is_asking(tab) and tab.is_focused(button)
    expect all_totals(tab) == before and rows(tab).is_empty() and tab.is_visible("Watch the lesson")
  }
}

// The notebook, the chart's line and the totals, 31 seconds into a quake.
fn after_watered_quake(presses_island: Bool) -> (List<Text>, Text?, List<Text>) {
  tab = open_watered_and_shaking()
  wait(2s)
  if presses_island { tab.click("Island") }
  wait(2s)
  if presses_island { tab.click("Keep my tank") }
  wait(27s)
  outcome = (rows(tab), tab.attribute(css("polyline"), "points"), all_totals(tab))
  tab.close()
  outcome
}

test "a quake goes on behind the question, and its row is what it would have been" {
  set_time_limit(12m)
  kept = after_watered_quake(presses_island: true)
  expect kept.0.size == 1 and kept.0[0].starts_with("1 Town, altered Strong")
  expect kept == after_watered_quake(presses_island: false)
}

test "a tank that's thrown away in a quake is cut short at the moment of the answer" {
  set_time_limit(8m)
  tab = open_watered_and_shaking()
  wait(2s)
  tab.click("Island")
  wait(2s)
  tab.click("Throw it away")
  expect chosen(tab)[0] == "Island"
    and rows(tab)[0].starts_with("1 Town, altered, cut short Strong")

  // The line has five points a second.
  line = tab.attribute(css("polyline"), "points") else ""
  expect line.words().list().size == 20
}

test "a tool that's down as the question comes up stops when it's let go" {
  set_time_limit(8m)
  is_by_finger = each(false, true)
  tab = open_with_lesson_playing(has_touch_screen: is_by_finger)
  tab.click("Water")
  (left, top) = to_pixels(tab, 40.0, 45.0)
  if is_by_finger {
    tab.finger_down(css("#tank"), left, top)
  } else {
    tab.point_at(css("#tank"), left, top)
    tab.pointer_down()
  }

  wait(200ms)
  tab.press_in("Island", "enter")
  expect is_asking(tab)
  wait(200ms)
  if is_by_finger { tab.finger_up() } else { tab.pointer_up() }
  wait(200ms)
  poured = all_totals(tab)
  tab.press("escape")
  wait(500ms)
  expect all_totals(tab) == poured and not is_asking(tab)
}

test "on a phone, a double tap on Rebuild or Bring back doesn't answer with Throw it away" {
  button = each("Rebuild", "Bring back trial 1")
  tab = open_tab("/")
  tab.resize(each(320, 360, 800), 740)
  if button == "Rebuild" {
    press(tab, 40.0, 15.0)
  } else {
    for step in ["Shake", "Rebuild"] { tab.click(step) }
  }

  tab.click("Water")
  press(tab, 40.0, 45.0)
  tapped = tab.bounding_box(button)
  tab.click(button)
  expect is_left_of(tab.bounding_box("Throw it away"), tapped)
}
