import shading { vec2 }
import ./helpers { shaken }
import ./rules/tank { Tank, place, pond_row }

test "the readout gives a cell's pressure and the weight above it, and what the tank holds" {
  var tank = Tank()
  tank.replace(place(0, 0), Cell { grains: centimeter, pores: 800_000, water: 804_000 })
  tank.replace(place(0, 1), Cell { soil: :clay, grains: 2 * centimeter })
  tank.replace(place(0, pond_row), Cell { water: 3 * centimeter })
  ground = Ground(tank)

  // The pressure is 2 cm of water, and the weight is 3 + 5.3 + 1.727.
  expect Readout.at(vec2(0.5, 1), ground)
    == Readout { title: "Loose sand: firm", pressure: 196, weight: 982 }
  expect Readout.at(vec2(0.5, 3), ground).title == "Clay: dry"
  expect Readout.at(vec2(0.5, 5), ground).title == "Point at some soil"
  expect (sand_milliliters(ground), water_milliliters(ground)) == (10, 38)
}

test "all over a shaken riverbed, the readout is that of the cell that's pointed at" {
  ground = shaken(:riverbed, 5).ground
  var liquid = 0, sand = 0
  for column in 0..120 {
    var floor = 0
    for at in place(column, 0)..place(column, ground.profile.soil_rows[column]) {
      (cell, reading) = (ground.tank.cells[at], ground.readings[at])
      height = cell.grains + max(cell.pores, cell.water)
      readout = Readout.at(vec2(F32(column) + 0.9, F32(floor + height / 2) / 1e6), ground)
      floor += height
      expect readout.weight == reading.weight * 98 / 1_000_000
      expect readout.title.ends_with("sand: liquid") == reading.is_liquid
      if cell.soil == :sand { sand += cell.grains }
      if readout.is_liquid { liquid += cell.grains }
    }
  }

  expect liquid > 0 and ground.liquid_percent() == liquid * 100 / sand
}

test "the share that's liquid goes by the grains of sand, and is rounded down" {
  var tank = Tank()
  tank.replace(place(0, 0), Cell { grains: 2000, pores: 1600, water: 1700 })
  tank.replace(place(1, 0), Cell { grains: 1000, pores: 800 })
  tank.replace(place(2, 0), Cell { soil: :clay, grains: 9000, pores: 100, water: 900 })
  expect Ground(tank).liquid_percent() == 66
  expect Ground(Tank()).liquid_percent() == 0
}
