// The page on screens of every size, by finger or mouse.
import test_tabs { BoundingBox, BrowserTab, css, open_tab, wait }
import ./boxes { encloses, fits_across, is_in_view, screen }
import ./helpers {
  all_totals, open_with_lesson_stopped, open_with_longest_name, press, rows, run_trial, sand,
  to_pixels, town_totals,
}

with test_tabs

// Screens from 320 pixels wide up, both upright and sideways. The widths take in both sides of each
// point where the layout changes.
fn screens() -> List<(Int, Int)> {
  widths =
    List.filled_by(28, k => 320 + k * 40) + [375, 641, 768, 769, 864, 865, 896, 1119, 1176, 1920]
  widths.flat_map(width => [(width, 320), (width, 430), (width, 1024)])
}

test "the page fits a phone" {
  tab = open_tab("/")
  tab.resize(360, 740)
  tab.click("Shake")
  expect not tab.overflows_horizontally(css("html"))
}

test "the question fits a phone" {
  tab = open_tab("/")
  tab.resize(320, 568)
  tab.click("Water")
  press(tab, 40.0, 45.0)
  tab.click("Island")
  for target in [css("dialog"), css("dialog p"), css("dialog [autofocus]"), css("dialog .danger")] {
    expect is_in_view(tab, target, 320, 568)
  }

  expect not tab.overflows_horizontally(css("dialog"))
}

test "Undo is in sight with the tank on a laptop and on a phone, and pushes nothing out sideways" {
  tab = open_tab("/")
  for (width, height) in [(1366, 768), (1366, 650), (870, 768), (650, 900), (360, 740)] {
    tab.resize(width, height)
    expect is_in_view(tab, "Undo", width, height) and is_in_view(tab, css("#tank"), width, height)
    expect not tab.overflows_horizontally(css("html, .toolbar, .tools"))
  }
}

test "on a small touch screen every prepared tank's button is whole, before a trial and after it" {
  set_time_limit(12m)
  tab = open_with_lesson_stopped(has_touch_screen: true)
  for trials in 0..2 {
    if trials > 0 { run_trial(tab) }
    for width in [360, 320, 375] {
      tab.resize(width, 740)
      tab.focus("Town")
      for button in ["Town", "Riverbed", "Island", "Dry town", "Empty tank"] {
        expect is_in_view(tab, button, width, 740) and not tab.overflows_horizontally(button)
      }

      expect not tab.overflows_horizontally(css("html"))
    }
  }

  tab.resize(1366, 768)
  expect [css("#tank"), "Shake", "Undo"].all(target => is_in_view(tab, target, 1366, 768))
}

// The screens on which any of these doesn't fit across.
fn spills(tab: BrowserTab, selector: Str) -> List<(Int, Int)> {
  screens().filter(((width, height)) => {
    tab.resize(width, height)
    not fits_across(tab, selector, width)
  })
}

test "on every screen, by finger or mouse, nothing on the page or in a dialog spills out sideways" {
  set_time_limit(20m)
  tab = open_with_longest_name(has_touch_screen: each(true, false))
  tab.click("Shake")
  wait(12s)
  expect spills(tab, "html, [role=group], .notebook > *, main button") == []
  tab.click("Compare trial 2")
  expect spills(tab, "dialog, dialog :is(div, td, button)") == []
  for step in ["Close", "Island"] { tab.click(step) }
  expect spills(tab, "dialog, dialog :is(div, button)") == []
}

test "the longest name wraps, and leaves its figures and its buttons in sight" {
  set_time_limit(8m)
  tab = open_with_longest_name()
  name = "Town, altered, 2 drains, tamped, already shaken, thumped, cut short"
  expect rows(tab)[0].starts_with("1 {name} Strong")
  for (width, height) in [
    (1366, 768), (1366, 650), (1024, 768), (870, 768), (650, 900), (360, 740),
  ] {
    tab.resize(width, height)
    for target in ["html", ".notebook > *", ".notebook tbody td:last-child"] {
      expect not tab.overflows_horizontally(css(target))
    }

    page = tab.bounding_box(css(".notebook"))
    for box in tab.bounding_boxes(css(".notebook tbody td, .notebook tbody button")) {
      expect encloses(page, box)
      expect width < 1366 or encloses(screen(width, height), box)
    }
  }
}

// Each figure of the top row, after the words that are in sight over it or beside it. A card's
// label is drawn by a style sheet, where no test can see it, in the room that's left of its figure.
fn labeled_figures(tab: BrowserTab) -> Text {
  notebook = tab.bounding_box(css(".notebook > *"))
  has_headings = tab.is_visible(css(".notebook th"))
  figures = List.filled_by(6, k => {
    cell = ".notebook tbody tr:first-child td:nth-child({k + 3})"
    heading = ".notebook th:nth-child({k + 3})"
    box = tab.bounding_box(css("{cell} span"))
    label = if has_headings {
      over = tab.bounding_box(css(heading))
      is_over = encloses(BoundingBox { ..over, height: notebook.height }, box)
      if is_over and encloses(notebook, over) { tab.texts(css(heading)).join("") } else { "" }
    } else {
      has_room = box.x - tab.bounding_box(css(cell)).x >= 80.0
      if has_room { tab.attribute(css(cell), "data-label") else "" } else { "" }
    }

    figure = if encloses(notebook, box) { tab.texts(css(cell)).join("") } else { "" }
    "{label}: {figure}"
  })

  figures.join(", ")
}

test "on a tablet, as on a phone and a laptop, each of a row's figures says what it is" {
  set_time_limit(12m)
  tab = open_with_lesson_stopped(has_touch_screen: each(false, true))
  run_trial(tab)
  labeled =
    "Quake: Strong, Liquid sand: 49%, Sinking: 6.0 cm, Tilt: 14°, Pipe rise: 12.0 cm, Volcanoes: 4"
  for width in [640, 641, 667, 768, 769, 1366] {
    tab.resize(width, 1024)
    expect (width, labeled_figures(tab)) == (width, Text(labeled))
  }
}

test "on every screen, by finger or mouse, a row's figures are all in sight with their labels" {
  set_time_limit(8m)
  tab = open_with_lesson_stopped(has_touch_screen: each(false, true), has_gpu: false)
  tab.click("Shake")
  labeled =
    "Quake: Strong, Liquid sand: 0%, Sinking: 0.0 cm, Tilt: 0°, Pipe rise: 0.0 cm, Volcanoes: 0"
  var unlabeled = List<(Int, Int)>()
  for (width, height) in screens() {
    tab.resize(width, height)
    if labeled_figures(tab) != labeled { unlabeled.push((width, height)) }
  }

  expect unlabeled == []
}

// A finger needs about this many pixels.
const fingertip = 44.0

// There's least room above and below the tank when it's in the middle of the screen.
test "on every screen, the whole picture fits, and leaves room for a finger wherever it's scrolled" {
  set_time_limit(8m)
  tab = open_with_lesson_stopped(has_touch_screen: each(false, true), has_gpu: false)
  var traps = List<(Int, Int)>()
  for (width, height) in screens() {
    tab.resize(width, height)
    tank = tab.bounding_box(css("#tank"))
    is_whole = (tank.width - tank.height * 2.0).abs() < 1.0
    if not is_whole or (F64(height) - tank.height) / 2.0 < fingertip { traps.push((width, height)) }
  }

  expect traps == []
}

// The top and the bottom of the larger strip of the screen that's above the tank or below it, if
// there's room for a finger there.
fn clear_of_tank(tab: BrowserTab, height: Int) -> (F64, F64)? {
  (tank, down) = (tab.bounding_box(css("#tank")), F64(height))
  (above, below) = (min(tank.y, down), min(down - tank.y - tank.height, down))
  if above >= max(below, fingertip) { return (0.0, above) }
  if below >= fingertip { (down - below, down) } else { none }
}

// Swipes toward a button until it's in view, each time from somewhere that's clear of the tank.
fn swipe_to(tab: BrowserTab, button: Str, width: Int, height: Int) -> Bool {
  for _ in 0..40 {
    if is_in_view(tab, button, width, height) { return true }
    (top, bottom) = clear_of_tank(tab, height) else return false
    (from, way) = if tab.bounding_box(button).y < 0.0 {
      (top + fingertip / 2.0, 150.0)
    } else {
      (bottom - fingertip / 2.0, -150.0)
    }

    (x, page) = (F64(width) / 2.0, tab.bounding_box(css("body")))
    tab.finger_down(css("body"), x - page.x, from - page.y)
    tab.finger_move(css("body"), x - page.x, (from + way).clamp(1.0, F64(height - 1)) - page.y)
    tab.finger_up()
  }

  false
}

test "on a sideways phone, Bring back shows the whole tank, and a finger can scroll on past it" {
  set_time_limit(24m)
  (width, height) = each((844, 390), (740, 360))
  tab = open_with_lesson_stopped(has_touch_screen: true)
  tab.resize(width, height)
  run_trial(tab)
  tab.tap("Dig")
  expect swipe_to(tab, "Bring back trial 1", width, height)
  tab.tap("Bring back trial 1")
  wait(200ms)
  expect is_in_view(tab, css("#tank"), width, height)
  expect swipe_to(tab, "Shake", width, height) and swipe_to(tab, "Undo", width, height)
  expect all_totals(tab) == town_totals
  run_trial(tab)
  expect rows(tab)[0][1..] == rows(tab)[1][1..]

  tab.tap("Bring back trial 1")
  wait(200ms)
  (left, top) = to_pixels(tab, 40.0, 45.0)
  tab.finger_down(css("#tank"), left, top)
  tab.finger_move(css("#tank"), left, to_pixels(tab, 40.0, 15.0).1)
  wait(200ms)
  tab.finger_up()
  expect sand(tab) < 16_544 and is_in_view(tab, css("#tank"), width, height)
}

test "sideways, a finger can get from the end of the notebook to every button, clear of the tank" {
  set_time_limit(12m)
  (width, height) = each((568, 320), (667, 375), (844, 390), (932, 430))
  tab = open_with_lesson_stopped(has_touch_screen: true, has_gpu: false)
  tab.resize(width, height)
  for step in ["Shake", "Rebuild", "Shake", "Rebuild", "Dig"] { tab.click(step) }
  tab.focus("Bring back trial 1")
  others = tab.texts(css(":is(header, .quake, .toolbar) button"))
  buttons = others + ["Compare trial 2"]
  expect buttons.filter(button => not swipe_to(tab, button, width, height)) == []
  expect others.size == 24 and all_totals(tab) == town_totals and tab.is_disabled("Undo")
}
