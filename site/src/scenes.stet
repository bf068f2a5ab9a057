// The tanks that the teacher has prepared.
import shading { Vec2, sin, smoothstep, vec2 }
import ./ground/material { Material }
import ./ground/profile { from_centimeters }
import ./models { Kind }
import ./rules/cell { Cell, stiffness }
import ./rules/tank { Tank, columns, place, pond_row }

// `water_level` is in centimeters.
pub table Scene | title: Str   | water_level: F32 {
  town          | "Town"       | 25.5
  riverbed      | "Riverbed"   | 25.5
  island        | "Island"     | 25
  dry_town      | "Dry town"   | 0
  empty         | "Empty tank" | 0
}

pub fn Scene.tank(self) -> Tank {
  var tank = Tank()
  water_level = from_centimeters(@water_level)
  for column in 0..columns {
    x = F32(column) + 0.5
    var floor = 0
    for row in 0..pond_row {
      thickness = min(@depth_in_rows(x) - F32(row), 1) * unevenness(x, F32(row))
      if thickness < 0.01 { break }
      cell = flooded(@material(x, F32(row)).cell(from_centimeters(thickness)), water_level - floor)
      tank.replace(place(column, row), cell)
      floor += cell.height()
    }

    tank.replace(place(column, pond_row), Cell { water: max(water_level - floor, 0) })
  }

  tank
}

pub fn Scene.models(self) -> List<(Kind, Vec2)> {
  match self {
    :town | :dry_town => [
      on_top(:tree, 6), on_top(:house, 20), pipe(40), on_top(:tower, 61), pipe(82),
      on_top(:house, 101), on_top(:tree, 114),
    ]
    :riverbed => [
      on_top(:tower, 13), pipe(27), on_top(:house, 40), on_top(:tree, 53), on_top(:house, 67),
      pipe(87), on_top(:tower, 106),
    ]
    :island => [
      on_top(:house, 36), pipe(50), on_top(:tower, 64), on_top(:tree, 75), on_top(:house, 85),
    ]
    :empty => []
  }
}

fn on_top(kind: Kind, x: F32) -> (Kind, Vec2) { (kind, vec2(x, 0)) }

fn pipe(x: F32) -> (Kind, Vec2) { (:pipe, vec2(x, 15)) }

fn Scene.depth_in_rows(self, x: F32) -> F32 {
  match self {
    :town | :riverbed | :dry_town => 27
    :island => 14 + 13 * smoothstep(60, 24, (x - 60).abs())
    :empty => 0
  }
}

fn Scene.material(self, x: F32, row: F32) -> Material {
  packed_rows = if self == :riverbed { 4 + 20 * smoothstep(78, 40, x) } else { 6 }
  if row >= 24 and self != :island { return :clay }
  if row < packed_rows { :packed_sand } else { :loose_sand }
}

// Layers that were poured by hand are a little thicker in some places than in others.
fn unevenness(x: F32, row: F32) -> F32 {
  1 + 0.07 * sin(x * 0.085 + row * 0.23) + 0.04 * sin(x * 0.19 - row * 0.21 + 2)
}

// The cell as it would be at rest, with the water level this far above its underside.
fn flooded(cell: Cell, depth: Int) -> Cell {
  filling = cell.pores * depth.clamp(0, cell.height()) / cell.height()
  squeezed_in = max(depth - cell.height(), 0) / (stiffness + 1)
  Cell { ..cell, water: filling + squeezed_in }
}
