// What the picture shows of the soil, the water, the models and the tools.
import test_tabs { BrowserTab, css, wait }
import ./helpers {
  all_totals, caption, figure, open_with_lesson_stopped, point_at, press, rows, to_pixels,
}
import ./pixels {
  bluest, color, count_in_lens, draw, is_air, is_clay, is_cream, is_gray, is_lamp, is_leaf,
  is_liquid, is_loose_sand, is_packed_sand, is_pipe, is_roof, is_water,
}

with test_tabs

test "the island has water round it" {
  set_time_limit(8m)
  tab = open_with_lesson_stopped()
  tab.click("Island")
  draw(tab)
  expect is_water(color(tab, 5.0, 20.0))
  expect is_air(color(tab, 5.0, 27.0))
  expect is_loose_sand(color(tab, 50.0, 20.0))
}

test "each kind of model is drawn where it stands" {
  set_time_limit(8m)
  tab = open_with_lesson_stopped()
  draw(tab)
  expect is_leaf(color(tab, 6.0, 33.5))
  expect is_roof(color(tab, 20.0, 35.0))
  expect is_lamp(color(tab, 23.8, 30.7))
  expect is_pipe(color(tab, 40.0, 17.45))
  expect is_cream(color(tab, 59.5, 42.0))
}

test "a person can layer a tank, pour water on it and build on it" {
  set_time_limit(8m)
  tab = open_with_lesson_stopped()
  tab.click("Empty tank")
  for (tool, y) in [("Packed sand", 5.0), ("Loose sand", 9.5), ("Clay", 14.0)] {
    tab.click(tool)
    press(tab, 30.0, y, time: 1s)
  }

  tab.click("Water")
  expect caption(tab) == "Hold above the ground to pour water, or inside it to soak the soil below."
  press(tab, 100.0, 20.0, time: 3s)
  tab.click("House")
  press(tab, 70.0, 30.0)
  wait(1s)
  draw(tab)
  expect is_packed_sand(color(tab, 30.0, 3.6))
  expect is_loose_sand(color(tab, 30.0, 8.0))
  expect is_clay(color(tab, 30.0, 11.5))
  expect is_water(color(tab, 110.0, 1.0))
  expect is_roof(color(tab, 70.0, 7.5))
}

test "a thump turns the sand liquid under the pointer, and not across the tank" {
  set_time_limit(8m)
  tab = open_with_lesson_stopped()
  press(tab, 110.0, 18.0, time: 400ms)
  draw(tab)
  expect is_liquid(color(tab, 114.0, 21.0))
  expect is_loose_sand(color(tab, 6.0, 21.0))
  expect caption(tab).ends_with("That sand is liquid.")
}

test "a quake sinks the tower, floats a pipe and sets off volcanoes, until it's rebuilt" {
  set_time_limit(8m)
  tab = open_with_lesson_stopped()
  tab.click("Shake")
  wait(14s)
  draw(tab)
  expect is_air(color(tab, 57.0, 40.0)) and is_cream(color(tab, 61.5, 31.0))
  expect not is_pipe(color(tab, 40.0, 17.45)) and is_pipe(color(tab, 42.45, 26.3))

  // The tower's lights have gone out.
  expect not List.filled_by(12, k => color(tab, 59.0 + F64(k) * 0.8, 34.0)).any(is_lamp)

  // These are the crack, the cone and the spray.
  expect is_water(color(tab, 32.5, 24.2))
  expect is_loose_sand(color(tab, 30.8, 28.2))
  expect not is_air(color(tab, 32.5, 31.5))
  expect caption(tab).ends_with("Sand volcanoes!")
  expect rows(tab) == ["1 Town still measuring Strong 49% 5.7 cm 14° 12.0 cm 4"]

  tab.click("Rebuild")
  draw(tab)
  expect is_cream(color(tab, 59.5, 42.0)) and is_pipe(color(tab, 40.0, 17.45))
  expect is_air(color(tab, 32.5, 31.5))
}

test "a quake slides the table and turns the deep sand blue, and rebuilding leaves outlines" {
  set_time_limit(8m)
  tab = open_with_lesson_stopped()
  draw(tab)
  expect is_gray(color(tab, -0.4, 38.0))
  expect not is_water(bluest(tab, 8.0, 4.0))
  expect bluest(tab, 20.0, 20.4).b > 200                       // This is the magnifier's ring.
  expect count_in_lens(tab, c => c.r > 230 and c.g < 150) > 0  // This is a line of contact.

  tab.click("Violent")
  tab.click("Shake")
  wait(4800ms)
  draw(tab)
  expect is_air(color(tab, -0.4, 38.0))
  expect is_water(bluest(tab, 8.0, 4.0))

  wait(6s)
  tab.click("Rebuild")
  draw(tab)
  expect [39.2, 39.6, 40.0, 40.4].any(x => bluest(tab, x, 29.7).b > 150)
}

test "a drain, the tamper, a stream of sand and a model's preview show at the pointer" {
  set_time_limit(8m)
  tab = open_with_lesson_stopped()
  tab.click("Gravel drain")
  press(tab, 30.5, 35.0)
  tab.click("Tamp")
  point_at(tab, 82.0, 35.0)
  draw(tab)
  expect is_gray(color(tab, 30.5, 12.0))
  expect is_gray(color(tab, 86.0, 30.9))

  tab.click("House")
  point_at(tab, 40.0, 50.0)
  draw(tab)
  expect color(tab, 40.0, 35.0).r > 110
  expect is_air(color(tab, 86.0, 30.9))

  tab.click("Loose sand")
  point_at(tab, 40.5, 50.0)
  tab.pointer_down()
  draw(tab)
  expect is_loose_sand(color(tab, 40.5, 49.0))
}

test "a drain is outlined only where it has room" {
  set_time_limit(8m)
  tab = open_with_lesson_stopped()
  tab.click("Gravel drain")
  for (x, is_outlined) in [(0.5, true), (-3.0, false)] {
    point_at(tab, x, 40.0)
    draw(tab)
    expect [1.8, 2.0, 2.2].any(edge => color(tab, edge, 25.3).b > 100) == is_outlined
  }
}

// What the magnifier says at a place, if it says the same for two centimeters to each side.
fn is_read_as_liquid(tab: BrowserTab, x: F64, y: F64) -> Bool? {
  count = [(-2.0, -2.0), (2.0, -2.0), (-2.0, 2.0), (2.0, 2.0)].count(((dx, dy)) => {
    point_at(tab, x + dx, y + dy)
    tab.texts(css("h2"))[0].ends_with("liquid")
  })

  if count == 0 or count == 4 { count == 4 } else { none }
}

test "across the tank, the picture is liquid just where the magnifier says so" {
  set_time_limit(8m)
  tab = open_with_lesson_stopped()
  tab.click("Riverbed")
  tab.click("Shake")
  wait(4s)
  draw(tab)

  // These are clear of the models. The clock stands still while they're looked at.
  var answers = List<Bool>()
  for x in [8.0, 46.0, 60.0, 77.0, 96.0, 115.0] {
    for y in [2.5, 8.0, 17.0, 19.5] {
      answer = is_read_as_liquid(tab, x, y) else continue
      (left, top) = to_pixels(tab, x, y)

      // The liquid shows between the grains, which hide some of these pixels.
      pixels =
        List.filled_by(9, k => tab.color_at(css("#tank"), left + F64(k - 4), top + F64(k % 3)))
      expect if answer { pixels.count(is_liquid) >= 3 } else { not pixels.any(is_liquid) }
      answers.push(answer)
    }
  }

  expect answers.count(answer => answer) >= 5 and answers.count(answer => not answer) >= 12
}

test "the magnifier shows the cell that's pointed at, and the totals stay as they are in a thump" {
  set_time_limit(8m)
  tab = open_with_lesson_stopped()
  totals = all_totals(tab)
  point_at(tab, 70.0, 25.5)
  wait(500ms)
  draw(tab)
  expect tab.texts(css("h2")) == ["Clay: firm"]
  expect count_in_lens(tab, is_clay) > 8 and count_in_lens(tab, is_liquid) == 0

  point_at(tab, 70.0, 21.0)
  expect tab.texts(css("h2")) == ["Loose sand: firm"]

  // That's under about 4 cm of water, and about 6 cm of soil that's nearly twice as heavy.
  expect 340 < figure(tab, ".gauges div", "Water pressure", "Pa") < 440
  expect 1000 < figure(tab, ".gauges div", "Weight above", "Pa") < 1300

  press(tab, 70.0, 21.0, time: 600ms)
  draw(tab)
  expect tab.texts(css("h2")) == ["Loose sand: liquid"]
  expect count_in_lens(tab, is_loose_sand) > 3 and count_in_lens(tab, is_liquid) > 3
  expect all_totals(tab) == totals

  tab.click("Dry town")
  expect all_totals(tab) == [totals[0], "All the water 0 mL"]
}
