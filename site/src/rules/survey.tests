import ./tank { place, pond_row }

// This weighs 2,650 + 810, and its water pressure is 5,000.
const squeezed = Cell { grains: 1000, pores: 800, water: 810 }

test "sand is liquid when its pressure just matches the weight above, and not under one unit more" {
  var tank = Tank()
  tank.replace(place(3, 0), squeezed)
  tank.replace(place(3, 1), Cell { soil: :clay, grains: 1000 })
  tank.replace(place(3, pond_row), Cell { water: 600 })
  tank.set_load(3, 20)
  expect survey(tank)[place(3, 0)] == Reading { weight: 5000, is_liquid: true }

  tank.set_load(3, 21)
  expect survey(tank)[place(3, 0)] == Reading { weight: 5001, is_liquid: false }
}

test "clay, gravel, open water and one dry grain with nothing on it are not liquid" {
  var tank = Tank()
  tank.replace(place(0, 0), Cell { ..squeezed, soil: :clay })
  tank.replace(place(1, 0), Cell { ..squeezed, soil: :gravel })
  tank.replace(place(2, pond_row), Cell { water: 600 })
  tank.replace(place(3, 0), Cell { grains: 1 })
  expect not survey(tank).any(reading => reading.is_liquid)
}
