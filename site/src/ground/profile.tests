import ../rules/cell { Cell }
import ./material { Material }

test "cells of different heights stack up, and a pond is no part of the ground" {
  var tank = Tank()
  tank.replace(place(7, 0), Material.clay.cell(2 * centimeter))
  tank.replace(place(7, 1), Material.gravel.cell(centimeter / 2))
  tank.replace(place(7, pond_row), Cell { water: centimeter })
  profile = Profile.of(tank)
  expect (profile.surface(7), profile.soil_rows[7]) == (2.5, 2)
  expect profile.cell_at(vec2(7.5, 1.9)) == place(7, 0)
  expect profile.cell_at(vec2(7.5, 2.1)) == place(7, 1)
  expect profile.cell_at(vec2(7.5, 2.6)) is none
  expect profile.cell_at(vec2(8.5, 0)) is none
}
