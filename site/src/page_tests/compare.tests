// One trial beside another.
import test_tabs { BrowserTab, css, open_tab, wait }
import ./boxes { fits_across }
import ./helpers {
  all_totals, chosen, compared, is_asking, is_held, open_with_lesson_stopped,
  open_with_longest_name, press, press_over, rows, run_trial, sink_two_drains, summaries,
  two_drains_compared, verdict,
}
import ./pixels { bluest, draw }

with test_tabs

fn is_comparing(tab: BrowserTab) -> Bool { tab.is_visible("Close") }

// These points cross the tower's right wall as the first trial leaves it, 3 cm clear of an upright
// one.
fn has_leaning_outline(tab: BrowserTab) -> Bool {
  draw(tab)
  List.filled_by(8, k => bluest(tab, 68.3 + F64(k) * 0.25, 33.0)).any(c => c.b > 130 and c.r > 130)
}

test "Compare shows what two drains did for each model, and Bring back gives either tank again" {
  set_time_limit(30m)
  tab = open_with_lesson_stopped()
  run_trial(tab)
  tab.click("Rebuild")
  sink_two_drains(tab)
  run_trial(tab)
  before = (rows(tab), all_totals(tab), chosen(tab))
  tab.click("Compare trial 2")
  expect verdict(tab) == ["What differs: number of drains."]
  expect summaries(tab) == [
    "Trial 1 Town. Strong quake, measured for 30 seconds.",
    "Trial 2 Town, 2 drains. Strong quake, measured for 30 seconds.",
  ]

  expect compared(tab) == two_drains_compared

  expect tab.texts(css("dialog .trace text")) == ["Trial 2", "Trial 1"]
  for line in [".earlier polyline", ".trace:not(.earlier) polyline"] {
    expect tab.attribute(css("dialog {line}"), "points")
      == tab.attribute(css("main > .chart {line}"), "points")
  }

  tab.resize(360, 740)
  expect fits_across(tab, "html, dialog, dialog :is(div, td)", 360)
  tab.resize(700, 1100)
  tab.click("Close")
  expect (rows(tab), all_totals(tab), chosen(tab)) == before and tab.is_enabled("Rebuild")

  for step in ["Town", "Violent"] { tab.click(step) }
  expect not has_leaning_outline(tab)
  for step in ["Island", "Bring back trial 1"] { tab.click(step) }
  expect not is_asking(tab) and chosen(tab) == ["Town", "Gravel drain", "Strong"]
  expect all_totals(tab)[0] == "All the sand 16,544 mL" and tab.is_disabled("Rebuild")
  expect has_leaning_outline(tab)

  run_trial(tab)
  tab.click("Compare trial 3")
  expect compared(tab)[0] == "Damage | Trial 1 | Trial 3 | Difference"
  expect verdict(tab) == ["Nothing differs."]
  expect tab.texts(css("dialog td:last-child")) == List.filled(7, Text("same"))

  for step in ["Close", "Bring back trial 2"] { tab.click(step) }
  expect all_totals(tab)[0] == "All the sand 15,712 mL"
  press(tab, 28.5, 30.0)
  for step in ["Shake", "Compare trial 4"] { tab.click(step) }
  expect summaries(tab) == [
    "Trial 3 Town. Strong quake, measured for 30 seconds.",
    "Trial 4 Town, 3 drains. Strong quake, still measuring.",
  ]

  wait(31s)
  expect compared(tab)[1] == "House at 20 | 4.1 cm, 9° | 2.1 cm, 12° | 2.0 cm less, 3° more"
  expect not tab.has_text(css("main"), "still measuring")
}

test "a row that's cut short by its own Bring back stays as it was, and is a fair one to compare" {
  set_time_limit(12m)
  tab = open_with_lesson_stopped()
  sink_two_drains(tab)
  drained = all_totals(tab)
  tab.click("Shake")
  wait(4500ms)
  tab.click("Bring back trial 1")
  expect tab.is_enabled("Shake") and all_totals(tab) == drained
  noted = rows(tab)[0]
  expect noted.starts_with("1 Town, 2 drains, cut short Strong")

  run_trial(tab)
  expect rows(tab)[1] == noted
  tab.click("Compare trial 2")
  expect summaries(tab) == [
    "Trial 1 Town, 2 drains, cut short. Strong quake, measured for 4 seconds.",
    "Trial 2 Town, 2 drains. Strong quake, measured for 30 seconds.",
  ]

  expect verdict(tab) == ["What differs: cut short."]
  expect compared(tab)[3] == "Tower at 61 | 0.7 cm, 0° | 1.1 cm, 0° | 0.4 cm more, same"
}

test "the oldest row starts alone, and any other can be put beside it, however unfair" {
  tab = open_tab("/")
  tab.click("Shake")
  tab.click("Compare trial 1")
  expect tab.is_visible("There's no other trial to put beside this one yet.")
  for step in ["Close", "Rebuild", "Shake", "Empty tank", "Gentle", "Shake", "Compare trial 1"] {
    tab.click(step)
  }

  expect compared(tab)[..2] == ["Damage | Trial 1", "House at 20 | 0.0 cm, 0°"]
  expect verdict(tab).is_empty() and tab.texts(css("dialog .trace text")) == ["Trial 1"]

  tab.type("Beside", "3")
  expect tab.texts(css("dialog option"))
    == ["Trial 2: Town, cut short (Strong)", "Trial 3: Empty tank (Gentle)"]
  expect compared(tab)[..2]
    == ["Damage | Trial 3 | Trial 1 | Difference", "House at 20 | — | 0.0 cm, 0° | "]
  expect verdict(tab) == [
    "What differs: quake, prepared tank, cut short.",
    "Not a fair test: change one thing at a time.",
  ]
}

test "the lesson goes on behind a comparison, which shuts when either of its rows drops out" {
  set_time_limit(12m)
  is_oldest_compared = each(false, true)
  tab = open_with_lesson_stopped()
  for _ in 0..20 {
    for step in ["Shake", "Rebuild"] { tab.click(step) }
  }

  tab.click("Watch the lesson")
  tab.click(if is_oldest_compared { "Compare trial 1" } else { "Compare trial 2" })
  if is_oldest_compared { tab.type("Beside", "2") }
  expect tab.value("Beside") == if is_oldest_compared { "2" } else { "1" }
  wait(13s)
  expect is_comparing(tab)
  wait(1s)
  expect not is_comparing(tab) and tab.is_visible("Let me try")

  tab.click("Bring back trial 2")
  expect tab.is_visible("Watch the lesson")
    and rows(tab)[0].starts_with("21 Town, cut short Strong")
}

test "a comparison works from the keyboard, which ends up back on its row's button" {
  set_time_limit(8m)
  tab = open_with_longest_name()
  for step in ["Shake", "Rebuild", "Shake", "Rebuild"] { tab.click(step) }
  tab.resize(360, 740)
  for _ in 0..40 {
    if not tab.is_focused("Compare trial 2") { tab.press("tab") }
  }

  tab.press("enter")
  expect compared(tab)[0] == "Damage | Trial 1 | Trial 2 | Difference"
    and fits_across(tab, "html, dialog, dialog :is(div, td)", 360)
  tab.press("down")
  expect compared(tab)[0] == "Damage | Trial 3 | Trial 2 | Difference"
  tab.press("escape")
  expect not is_comparing(tab) and tab.is_focused("Compare trial 2")

  tab.press("tab")
  tab.press("enter")
  expect tab.is_focused("Bring back trial 2") and is_held(tab)
}

test "a comparison stays open if a double click's second half lands outside it" {
  tab = open_tab("/")
  tab.resize(1366, 768)
  tab.click("Shake")
  button = tab.bounding_box("Compare trial 1")
  tab.click("Compare trial 1")
  expect not button.overlaps(tab.bounding_box(css("dialog[role=dialog]")))
  press_over(tab, button)
  expect is_comparing(tab)
}
