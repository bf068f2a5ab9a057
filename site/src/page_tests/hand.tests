// Working the tools, by pointer or keyboard.
import test_tabs { BrowserTab, css, wait }
import ./helpers {
  all_totals, caption, open_with_lesson_stopped, point_at, press, rows, town_totals, water,
}
import ./pixels { color, draw, is_clay }

with test_tabs

test "a tap on a trackpad, which is over before the next frame, still works the tool" {
  set_time_limit(8m)
  tab = open_with_lesson_stopped()
  tab.click("Clay")
  press(tab, 30.0, 12.0, time: 0ms)
  wait(200ms)
  expect tab.texts(css("h2")) == ["Clay: firm"]
}

test "in a quake the board says to wait, no gravel appears, and a thump is written down" {
  set_time_limit(8m)
  tab = open_with_lesson_stopped()
  tab.click("Gravel drain")
  tab.click("Shake")
  press(tab, 30.5, 4.0)
  draw(tab)
  expect caption(tab) == "Wait until the table stops. Only Thump works during a quake."
  expect is_clay(color(tab, 30.5, 25.8)) and tab.texts(css("h2")) == ["Packed sand: firm"]
  expect all_totals(tab) == town_totals

  tab.click("Thump")
  press(tab, 61.0, 18.0)
  tab.click("Rebuild")
  expect rows(tab)[0].starts_with("1 Town, thumped, cut short Strong")
}

test "no tool that's dragged through the tank in a quake changes the totals on the page" {
  set_time_limit(8m)
  tab = open_with_lesson_stopped()
  totals = all_totals(tab)
  tab.click("Shake")
  tools = tab.texts(css(".tools button"))
  for tool in tools {
    tab.click(tool)
    point_at(tab, 45.0, 32.0)
    tab.pointer_down()
    wait(100ms)
    point_at(tab, 48.0, 12.0)
    wait(100ms)
    tab.pointer_up()
    expect all_totals(tab) == totals
  }

  expect tools.size == 12 and tab.is_disabled("Shake")
}

// The magnifier starts at (20, 19), and each press of an arrow key moves it a centimeter.
fn nudge(tab: BrowserTab, key: Str, times: Int) {
  for _ in 0..times { tab.press(key) }
}

test "someone with only a keyboard can reach the tank, read the magnifier and thump" {
  set_time_limit(8m)
  tab = open_with_lesson_stopped()
  tab.press("tab")
  expect tab.is_focused(css("#tank"))
  nudge(tab, "up", 7)
  expect tab.texts(css("h2")) == ["Clay: firm"]

  nudge(tab, "down", 5)
  nudge(tab, "right", 12)
  tab.press("space")
  wait(600ms)
  expect tab.texts(css("h2")) == ["Loose sand: liquid"]
}

// The magnifier's title, whether each total differs from `before`, and the next row's name.
fn outcome(tab: BrowserTab, before: [Text]) -> (List<Text>, List<Bool>, Text) {
  (title, totals) = (tab.texts(css("h2")), all_totals(tab))
  tab.click("Shake")
  name = tab.texts(css("tbody tr:first-child td:nth-child(2)")).join("")
  tab.click("Town")
  if name.contains("altered") { tab.click("Throw it away") }
  (title, [totals[0] != before[0], totals[1] != before[1]], name)
}

test "every tool does from the keyboard what it does under the mouse" {
  set_time_limit(32m)
  tab = open_with_lesson_stopped()
  before = all_totals(tab)
  for tool in tab.texts(css(".tools button")) {
    tab.click(tool)
    press(tab, 33.0, 26.0, time: 200ms)
    by_mouse = outcome(tab, before)
    expect by_mouse.2.starts_with("Town, ")

    tab.focus(css("#tank"))
    nudge(tab, "right", 13)
    nudge(tab, "up", 7)
    tab.key_down("space")
    wait(200ms)
    tab.key_up("space")
    expect outcome(tab, before) == by_mouse
  }
}

test "Space pours until it comes up or the focus leaves, and doesn't start again after a quake" {
  set_time_limit(8m)
  tab = open_with_lesson_stopped()
  tab.click("Water")
  for ending in ["key", "focus", "quake"] {
    tab.click("Town")
    if ending != "key" { tab.click("Throw it away") }  // The last round watered the town.
    tab.focus(css("#tank"))
    if ending == "quake" {
      tab.click("Shake")
      tab.focus(css("#tank"))
    }

    nudge(tab, "up", 20)
    tab.key_down("space")
    wait(200ms)
    poured = water(tab)
    expect (poured > 13_357) == (ending != "quake")
    match ending {
      "key" => tab.key_up("space")
      "focus" => tab.press("tab")
      else => {
        wait(10s)
        tab.key_repeat("space")
      }
    }

    wait(300ms)
    expect water(tab) == poured
    if ending != "key" { tab.key_up("space") }
  }
}
