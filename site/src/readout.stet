// The words and figures that go with the magnifier.
import shading { Vec2 }
import ./ground/ground { Ground }
import ./ground/material { looseness, wetness }
import ./rules/cell { Cell, centimeter }
import ./rules/survey { weight_above }

// For these figures, the tank measures this many centimeters from front to back.
const breadth = 10

// `pressure` and `weight` are in pascals.
pub data Readout { title: Text, is_liquid: Bool = false, pressure: Int = 0, weight: Int = 0 }

pub fn Readout.at(point: Vec2, ground: Ground) -> Readout {
  claim if ground.profile.cell_at(point) is some(at) {
    (cell, weight) = (ground.tank.cells[at], weight_above(ground.tank, at))

    // A centimeter of water presses with 98 pascals.
    result.pressure == cell.pressure() * 98 / 1_000_000
      and result.weight == weight * 98 / 1_000_000
      and result.is_liquid == (cell.has(:sand) and cell.pressure() >= weight)
  } else {
    not result.is_liquid and result.pressure == 0 and result.weight == 0
  }

  // A pupil never reads "liquid" over gauges that say otherwise.
  claim result.title.ends_with("liquid") == result.is_liquid
  claim if result.is_liquid { result.pressure >= result.weight }

  at = ground.profile.cell_at(point) else return Readout { title: "Point at some soil" }
  (cell, reading) = (ground.tank.cells[at], ground.readings[at])
  state = if reading.is_liquid { "liquid" } else if wetness(cell) < 0.01 { "dry" } else { "firm" }
  Readout {
    title: "{soil_name(cell)}: {state}",
    is_liquid: reading.is_liquid,
    pressure: pascals(cell.pressure()),
    weight: pascals(reading.weight),
  }
}

fn soil_name(cell: Cell) -> Str {
  match cell.soil {
    :sand if looseness(cell) > 0.7 => "Loose sand"
    :sand if looseness(cell) > 0.15 => "Settled sand"
    :sand => "Packed sand"
    :clay => "Clay"
    :gravel => "Gravel"
  }
}

fn pascals(amount: Int) -> Int { amount * 98 / centimeter }

pub fn sand_milliliters(ground: Ground) -> Int {
  claim result == ground.tank.total_grains(:sand) / 100_000

  ground.tank.cells.sum(cell => cell.grains_of(:sand)) * breadth / centimeter
}

pub fn water_milliliters(ground: Ground) -> Int {
  claim result == ground.tank.total_water() / 100_000

  ground.tank.cells.sum(cell => cell.water) * breadth / centimeter
}
