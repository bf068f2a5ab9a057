fn tank_of(first: Cell, second: Cell) -> Tank {
  var tank = Tank()
  tank.replace(0, first)
  tank.replace(1, second)
  tank
}

test "water moves either way, and no more of it than there is" {
  var tank = tank_of(Cell { water: 10 }, Cell { water: 5 })
  tank.move_water(0, 1, 4)
  expect (tank.cells[0].water, tank.cells[1].water) == (6, 9)
  tank.move_water(0, 1, -100)
  expect (tank.cells[0].water, tank.cells[1].water) == (15, 0)
}

test "soil takes its share of pores and water with it" {
  var tank = tank_of(Cell { soil: :clay, grains: 100, pores: 80, water: 40 }, Cell {})
  tank.move_soil(0, 1, 25)
  expect tank.cells[0] == Cell { soil: :clay, grains: 75, pores: 60, water: 30 }
  expect tank.cells[1] == Cell { soil: :clay, grains: 25, pores: 20, water: 10 }
}

test "sand doesn't move into clay" {
  var tank = tank_of(Cell { grains: 100 }, Cell { soil: :clay, grains: 1 })
  tank.move_soil(0, 1, 25)
  expect (tank.cells[0].grains, tank.cells[1].grains) == (100, 1)
}

test "closing pores squeezes the water only once the air has gone" {
  var tank = tank_of(Cell { grains: 100, pores: 80, water: 70 }, Cell {})
  tank.close_pores(0, 10)
  expect (tank.cells[0].pressure(), tank.cells[0].height()) == (0, 170)
  tank.close_pores(0, 2)
  expect (tank.cells[0].pressure(), tank.cells[0].height()) == (1000, 170)
}
