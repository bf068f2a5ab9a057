// Reading the picture on the two canvases.
import test_tabs { BrowserTab, TestColor, css, wait }
import ./helpers { to_pixels }

pub fn draw(tab: BrowserTab) {
  tab.set_gpu_drawing(true)
  wait(200ms)
  tab.set_gpu_drawing(false)
}

// The color at a place in the tank, averaged over a few pixels so that no one grain decides it.
pub fn color(tab: BrowserTab, x: F64, y: F64) -> TestColor {
  (left, top) = to_pixels(tab, x, y)
  seen = [(-1.0, -1.0), (1.0, -1.0), (-1.0, 1.0), (1.0, 1.0)].map(
    ((dx, dy)) => tab.color_at(css("#tank"), left + dx, top + dy)
  )
  TestColor { r: seen.sum(c => c.r) / 4, g: seen.sum(c => c.g) / 4, b: seen.sum(c => c.b) / 4 }
}

// The bluest of the pixels along a short upright line, for finding something thin, such as the
// water between two grains.
pub fn bluest(tab: BrowserTab, x: F64, y: F64) -> TestColor {
  (left, top) = to_pixels(tab, x, y)
  List.filled_by(9, k => tab.color_at(css("#tank"), left, top + F64(k - 4))).max_by(c => c.b)
    else panic("there are nine")
}

// How many of a row of points across the magnifier pass a test.
pub fn count_in_lens(tab: BrowserTab, passes: fn(TestColor) -> Bool) -> Int {
  List
    .filled_by(20, k => tab.color_at(css("#lens"), 25.0 + F64(k) * 4.0, 25.0 + F64(k) * 3.5))
    .count(passes)
}

pub fn is_air(c: TestColor) -> Bool { c.r < 70 and c.r < c.g < 100 and c.b < 100 }
pub fn is_loose_sand(c: TestColor) -> Bool { c.r > c.g > 135 and c.r > c.b + 35 }
pub fn is_packed_sand(c: TestColor) -> Bool { 85 < c.g < 130 and c.r > c.g + 20 and c.g > c.b + 20 }
pub fn is_clay(c: TestColor) -> Bool { c.r > c.g + 55 and 50 < c.g < 100 }
pub fn is_water(c: TestColor) -> Bool { c.b > 130 and c.b > c.r + 50 }
pub fn is_roof(c: TestColor) -> Bool { c.r > 150 and c.g < 70 and c.b < 60 }
pub fn is_lamp(c: TestColor) -> Bool { c.r > 240 and c.g > 200 and c.b < 160 }
pub fn is_cream(c: TestColor) -> Bool { c.r > 210 and c.g > 195 and 160 < c.b < 215 }
pub fn is_leaf(c: TestColor) -> Bool { c.g > c.r + 45 and c.g > c.b + 60 }
pub fn is_pipe(c: TestColor) -> Bool { c.r > 200 and 70 < c.g < 130 and c.b < 60 }
pub fn is_gray(c: TestColor) -> Bool { c.g > 85 and c.r <= c.g <= c.b < c.r + 50 }
pub fn is_liquid(c: TestColor) -> Bool { c.g > 140 and c.b > 130 and c.g > c.r + 15 }
