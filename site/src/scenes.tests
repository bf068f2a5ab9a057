import ./ground/material { looseness }
import ./ground/profile { Profile, to_centimeters }
import ./rules/survey { survey }

test "nothing is liquid in a tank that's just been prepared" {
  expect not survey(each(Scene.all).tank()).any(reading => reading.is_liquid)
}

test "the town has packed sand, then loose sand, then clay" {
  cells = Scene.town.tank().cells
  expect looseness(cells[place(60, 2)]) < 0.01
  expect looseness(cells[place(60, 15)]) > 0.99
  expect cells[place(60, 25)].has(:clay)
}

test "the pressure at rest is that of the depth of water" {
  tank = Scene.town.tank()
  top = Profile.of(tank).floors[place(60, 3)]
  expect (to_centimeters(top + tank.cells[place(60, 2)].pressure()) - 25.5).abs() < 0.01
}

test "the dry town has no water" {
  expect Scene.dry_town.tank().cells.all(cell => cell.water == 0)
}
