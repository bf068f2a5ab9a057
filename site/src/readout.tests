import shading { vec2 }
import ./rules/tank { Tank, place, pond_row }

test "the readout gives a cell's pressure and the weight above it, and what the tank holds" {
  var tank = Tank()
  tank.replace(place(0, 0), Cell { grains: centimeter, pores: 800_000, water: 804_000 })
  tank.replace(place(0, 1), Cell { soil: :clay, grains: 2 * centimeter })
  tank.replace(place(0, pond_row), Cell { water: 3 * centimeter })
  ground = Ground(tank)

  // The pressure is 2 cm of water, and the weight is 3 + 5.3 + 1.727.
  expect Readout.at(vec2(0.5, 1), ground)
    == Readout { title: "Loose sand: firm", pressure: 196, weight: 982 }
  expect Readout.at(vec2(0.5, 3), ground).title == "Clay: dry"
  expect Readout.at(vec2(0.5, 5), ground).title == "Point at some soil"
  expect (sand_milliliters(ground), water_milliliters(ground)) == (10, 38)
}
