// Opening the page, doing what a pupil does there, and reading what it says.
import test_tabs { BoundingBox, BrowserTab, css, open_blank_tab, wait }

// A software GPU is slow, so the page has few frames, and only draws when a test looks at it. With
// no GPU, time never moves on.
pub fn open_with_lesson_playing(
  has_touch_screen: Bool = false,
  has_gpu: Bool = true,
) -> BrowserTab {
  tab = open_blank_tab()
  if has_touch_screen { tab.add_touch_screen() }
  if has_gpu {
    tab.add_gpu()
    tab.set_gpu_drawing(false)
    tab.set_frame_rate(10)
  }

  tab.resize(700, 1100)
  tab.visit("/")
  tab
}

pub fn open_with_lesson_stopped(
  has_touch_screen: Bool = false,
  has_gpu: Bool = true,
) -> BrowserTab {
  tab = open_with_lesson_playing(has_touch_screen: has_touch_screen, has_gpu: has_gpu)
  tab.click("Let me try")
  tab
}

pub fn open_watered_and_shaking() -> BrowserTab {
  tab = open_with_lesson_stopped()
  tab.click("Water")
  press(tab, 40.0, 45.0, time: 1s)
  tab.click("Shake")
  tab
}

pub fn open_with_longest_name(has_touch_screen: Bool = false) -> BrowserTab {
  tab = open_with_lesson_stopped(has_touch_screen: has_touch_screen)
  tab.click("Water")
  press(tab, 40.0, 45.0)
  sink_two_drains(tab)
  tab.click("Tamp")
  press(tab, 20.0, 30.0)
  tab.click("Thump")
  press(tab, 100.0, 15.0)
  tab.click("Shake")
  press(tab, 100.0, 15.0, time: 2s)
  tab.click("Rebuild")
  tab
}

// The canvas shows from -6 to 126 cm across the tank, and from 57 cm above its floor downward.
pub fn to_pixels(tab: BrowserTab, x: F64, y: F64) -> (F64, F64) {
  scale = tab.bounding_box(css("#tank")).width / 132.0
  ((x + 6.0) * scale, (57.0 - y) * scale)
}

pub fn point_at(tab: BrowserTab, x: F64, y: F64) {
  (left, top) = to_pixels(tab, x, y)
  tab.point_at(css("#tank"), left, top)
}

pub fn press(tab: BrowserTab, x: F64, y: F64, time: Duration = 100ms) {
  point_at(tab, x, y)
  tab.pointer_down()
  wait(time)
  tab.pointer_up()
}

// The pointer is put where the target is, whatever may be in front of it.
pub fn press_over(tab: BrowserTab, box: BoundingBox) {
  page = tab.bounding_box(css("dialog"))
  tab.point_at(css("dialog"), box.x + box.width / 2.0 - page.x, box.y + box.height / 2.0 - page.y)
  tab.pointer_down()
  tab.pointer_up()
}

// These are the middles of two columns, since a pixel at a column's edge may be in its neighbor.
pub fn sink_two_drains(tab: BrowserTab) {
  tab.click("Gravel drain")
  for x in [54.5, 68.5] { press(tab, x, 30.0) }
}

pub fn run_trial(tab: BrowserTab) {
  tab.click("Shake")
  wait(31s)
}

// What the board says.
pub fn caption(tab: BrowserTab) -> Text { tab.texts(css(".caption")).join("") }

// The number in a line such as "Weight above 1,200 Pa".
pub fn figure(tab: BrowserTab, selector: Str, label: Str, unit: Str) -> Int {
  line = tab.texts(css(selector, showing: label)).join("")
  line.replace(label, "").replace(unit, "").replace(",", "").trim().to_int() else panic("no number")
}

pub const town_totals: List<Text> = ["All the sand 16,544 mL", "All the water 13,357 mL"]

pub fn all_totals(tab: BrowserTab) -> List<Text> { tab.texts(css(".totals div")) }

pub fn sand(tab: BrowserTab) -> Int { figure(tab, ".totals div", "All the sand", "mL") }

pub fn water(tab: BrowserTab) -> Int { figure(tab, ".totals div", "All the water", "mL") }

// The notebook's rows, without their buttons.
pub fn rows(tab: BrowserTab) -> List<Text> {
  tab.texts(css(".notebook tbody td:not(:last-child)")).chunks(8).map(cells => cells.join(" "))
}

// The prepared tank, the tool and the strength.
pub fn chosen(tab: BrowserTab) -> List<Text> { tab.texts(css("button[aria-pressed=true]")) }

pub fn is_asking(tab: BrowserTab) -> Bool { tab.is_visible("Keep my tank") }

// The board only says so while Thump is in hand, so this picks it up.
pub fn is_held(tab: BrowserTab) -> Bool {
  tab.click("Thump")
  caption(tab).starts_with("This tank is held")
}

// The comparison's table, beginning with its header.
pub fn compared(tab: BrowserTab) -> List<Text> {
  cells = tab.texts(css("dialog :is(th, td)"))
  cells.chunks(tab.count(css("dialog th"))).map(line => line.join(" | "))
}

pub fn summaries(tab: BrowserTab) -> List<Text> { tab.texts(css("dialog dl > div")) }

pub fn verdict(tab: BrowserTab) -> List<Text> { tab.texts(css(".verdict p")) }

// What Compare shows for the town with and without `sink_two_drains`, as README.md does.
pub const two_drains_compared: List<Text> = [
  "Damage | Trial 1 | Trial 2 | Difference",
  "House at 20 | 4.1 cm, 9° | 4.0 cm, 8° | 0.1 cm less, 1° less",
  "Pipe at 40 | 11.9 cm | 1.6 cm | 10.3 cm less",
  "Tower at 61 | 6.0 cm, 14° | 1.1 cm, 0° | 4.9 cm less, 14° less",
  "Pipe at 82 | 12.0 cm | 2.8 cm | 9.2 cm less",
  "House at 101 | 4.1 cm, 4° | 4.0 cm, 4° | 0.1 cm less, same",
  "Liquid sand | 49% | 33% | 16 points less",
  "Volcanoes | 4 | 2 | 2 less",
]
