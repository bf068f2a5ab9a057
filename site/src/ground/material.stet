// What a tank can be filled with.
import ../rules/cell { Amount, Cell, Soil }

// `pores_percent` is the room between the grains, for each hundred of the grains' own volume.
pub table Material | soil: Soil | pores_percent: Int {
  loose_sand       | :sand      | 80
  packed_sand      | :sand      | 58
  clay             | :clay      | 58
  gravel           | :gravel    | 58
}

// A dry cell of this material.
pub fn Material.cell(self, height: Amount) -> Cell {
  grains = height * 100 / (100 + @pores_percent)
  Cell { soil: @soil, grains, pores: height - grains }
}

// The pores that a cell would lose if it were packed as tightly as it can be.
pub fn slack(cell: Cell) -> Amount {
  max(cell.pores - cell.grains * Material.packed_sand.pores_percent / 100, 0)
}

// This runs from 0.0 for packed sand to 1.0 for loose sand.
pub fn looseness(cell: Cell) -> F32 {
  span = Material.loose_sand.pores_percent - Material.packed_sand.pores_percent
  min(F32(slack(cell) * 100) / F32(max(cell.grains * span, 1)), 1.0)
}

// The share of a cell's pores that water fills.
pub fn wetness(cell: Cell) -> F32 { min(F32(cell.water) / F32(max(cell.pores, 1)), 1.0) }

// How far up a cell its water reaches.
pub fn water_height(cell: Cell) -> Int {
  if cell.air() == 0 { cell.height() } else { cell.height() * cell.water / cell.pores }
}

expect Material.loose_sand.cell(1800) == Cell { grains: 1000, pores: 800 }
expect looseness(Material.loose_sand.cell(1800)) == 1.0
expect looseness(Material.packed_sand.cell(1580)) == 0.0
expect wetness(Cell { grains: 10, pores: 8, water: 2 }) == 0.25
