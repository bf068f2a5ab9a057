import ../rules/cell { Cell, centimeter }
import ../scenes { Scene }
import ./material { Material, wetness }

fn seep_for(edit tank: Tank, steps: Int) {
  for step in 0..steps { seep(edit tank, Profile.of(tank), step % 2 == 0) }
}

// Ten centimeters of dry soil, under two of water.
fn flooded_bed(material: Material) -> Tank {
  var tank = Tank()
  for column in 0..columns {
    for row in 0..10 { tank.replace(place(column, row), material.cell(centimeter)) }
    tank.replace(place(column, pond_row), Cell { water: 2 * centimeter })
  }

  tank
}

test "a pond soaks into dry sand, and fills it from the bottom" {
  var tank = flooded_bed(:loose_sand)
  seep_for(edit tank, 600)
  expect tank.cells[place(50, pond_row)].water == 0
  expect wetness(tank.cells[place(50, 3)]) == 1.0
  expect 0.4 < wetness(tank.cells[place(50, 4)]) < 0.55
  expect wetness(tank.cells[place(50, 5)]) < 0.01
}

test "clay holds a pond for much longer" {
  var tank = flooded_bed(:clay)
  seep_for(edit tank, 600)
  expect tank.cells[place(50, pond_row)].water > centimeter / 2
}

test "pressure spreads from a squeezed cell, as far to the left as to the right" {
  var tank = Scene.town.tank(), calm = Scene.town.tank()
  tank.close_pores(place(60, 12), centimeter / 10)
  seep_for(edit tank, 20)
  seep_for(edit calm, 20)
  [far, left, middle, right] = [20, 56, 60, 64].map(column => {
    tank.cells[place(column, 12)].pressure() - calm.cells[place(column, 12)].pressure()
  }) else panic("there are four")

  expect far == 0
  expect middle > left > centimeter / 10
  expect (left - right).abs() < left / 4
}
