import ./cell { Soil }
import ./tank { place, pond_row }

// This weighs 2,650 + 810, and its water pressure is 5,000.
const squeezed = Cell { grains: 1000, pores: 800, water: 810 }

test "sand is liquid when its pressure just matches the weight above, and not under one unit more" {
  var tank = Tank()
  tank.replace(place(3, 0), squeezed)
  tank.replace(place(3, 1), Cell { soil: :clay, grains: 1000 })
  tank.replace(place(3, pond_row), Cell { water: 600 })
  tank.set_load(3, 20)
  expect survey(tank)[place(3, 0)] == Reading { weight: 5000, is_liquid: true }

  tank.set_load(3, 21)
  expect survey(tank)[place(3, 0)] == Reading { weight: 5001, is_liquid: false }
}

test "clay, gravel, open water and one dry grain with nothing on it are not liquid" {
  var tank = Tank()
  tank.replace(place(0, 0), Cell { ..squeezed, soil: :clay })
  tank.replace(place(1, 0), Cell { ..squeezed, soil: :gravel })
  tank.replace(place(2, pond_row), Cell { water: 600 })
  tank.replace(place(3, 0), Cell { grains: 1 })
  expect not survey(tank).any(reading => reading.is_liquid)
}

// Its water is close to what its pores hold, so that some of these are liquid and some aren't.
data Layer { soil: Soil, grains: u8, pores: u8, surplus: i8 }

fn Layer.cell(self) -> Cell {
  water = max(Int(@pores) + Int(@surplus) % 8, 0)
  Cell { soil: @soil, grains: @grains, pores: @pores, water }
}

test "the survey agrees with weighing one column by hand" (layers: [Layer; 6], pond: u8, load: u8) {
  var tank = Tank()
  for column in 0..3 {
    for row, layer in layers { tank.replace(place(column, row), layer.cell()) }
    tank.replace(place(column, pond_row), Cell { water: pond })
  }

  tank.set_load(1, load)
  readings = survey(tank)
  cells = layers.map(layer => layer.cell())
  weights = cells.map(cell => cell.grains * 265 / 100 + cell.water)
  for row, cell in cells {
    weight = Int(load) + pond + weights[row + 1..].sum() + weights[row] / 2
    surplus = cell.water - cell.pores
    is_liquid = cell.soil == :sand and cell.grains > 0 and surplus * 500 >= weight
    expect readings[place(1, row)] == Reading { weight, is_liquid }
    expect [0, 2].all(beside => readings[place(beside, row)].weight == weight - load)
  }
}
