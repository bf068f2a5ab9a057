// The words and figures that go with the magnifier.
import shading { Vec2 }
import ./ground/ground { Ground }
import ./ground/material { looseness, wetness }
import ./rules/cell { Cell, centimeter }

// For these figures, the tank measures this many centimeters from front to back.
const breadth = 10

// `pressure` and `weight` are in pascals.
pub data Readout { title: Text, is_liquid: Bool = false, pressure: Int = 0, weight: Int = 0 }

pub fn Readout.at(point: Vec2, ground: Ground) -> Readout {
  at = ground.profile.cell_at(point) else return Readout { title: "Point at some soil" }
  (cell, reading) = (ground.tank.cells[at], ground.readings[at])
  state = if reading.is_liquid { "liquid" } else if wetness(cell) < 0.01 { "dry" } else { "firm" }
  Readout {
    title: "{soil_name(cell)}: {state}",
    is_liquid: reading.is_liquid,
    pressure: pascals(cell.pressure()),
    weight: pascals(reading.weight),
  }
}

fn soil_name(cell: Cell) -> Str {
  match cell.soil {
    :sand if looseness(cell) > 0.7 => "Loose sand"
    :sand if looseness(cell) > 0.15 => "Settled sand"
    :sand => "Packed sand"
    :clay => "Clay"
    :gravel => "Gravel"
  }
}

fn pascals(amount: Int) -> Int { amount * 98 / centimeter }

pub fn sand_milliliters(ground: Ground) -> Int {
  ground.tank.cells.sum(cell => cell.grains_of(:sand)) * breadth / centimeter
}

pub fn water_milliliters(ground: Ground) -> Int {
  ground.tank.cells.sum(cell => cell.water) * breadth / centimeter
}
