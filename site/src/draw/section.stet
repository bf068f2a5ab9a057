// The ground as the shaders see it.
import gpu
import graphics { Grid }
import shading { Vec2, fract, mix, saturate, vec2 }
import ../ground/ground { Ground }
import ../ground/material { looseness, wetness }
import ../ground/profile { to_centimeters }
import ../rules/survey { Reading }
import ../rules/tank { cell_count, columns, place, pond_row, rows }

// What a cell looks like. `top` is a height, and the other fields run from 0.0 to 1.0, so that
// neighbors can be blended. `strain` is the share of the grains' weight that the water carries.
pub data Patch {
  top: F32 = 0,
  clay: F32 = 0,
  gravel: F32 = 0,
  looseness: F32 = 0,
  wetness: F32 = 0,
  strain: F32 = 0,
  liquid: F32 = 0,
}

pub Patch is vector

// The grid is in the tank's order, so its x is a row and its y is a column.
pub type Section { patches: Grid<Patch> }

pub fn Section.new() -> Section { Section { patches: Grid.filled(rows, columns, Patch {}) } }

pub fn Section.show(edit self, ground: Ground, strains: [F32]) {
  @patches.cells = gpu.Buffer.of(patches_of(ground, strains))
}

spec fn shows(patch: Patch, reading: Reading) -> Bool {
  if reading.is_liquid { patch.liquid == 1 } else { patch.liquid == 0 }
}

fn patches_of(ground: Ground, strains: [F32]) -> List<Patch> {
  // The shaders are told that a cell of soil is liquid just when the survey says so.
  claim result.size == cell_count
  claim every at in 0..cell_count {
    at % rows >= ground.profile.soil_rows[at / rows] or shows(result[at], ground.readings[at])
  }

  var patches = List<Patch>()
  for column in 0..columns {
    // The empty cells look like the top one, so that nothing else blends into a slope.
    var patch = Patch {}
    for row in 0..pond_row {
      if row < ground.profile.soil_rows[column] {
        patch = patch_of(ground, strains, place(column, row))
      }

      patches.push(patch)
    }

    pond = ground.tank.cells[place(column, pond_row)]
    patches.push(Patch { ..patch, top: patch.top + to_centimeters(pond.water) })
  }

  patches
}

pub fn patch_of(ground: Ground, strains: [F32], at: Int) -> Patch {
  claim shows(result, ground.readings[at])

  cell = ground.tank.cells[at]
  Patch {
    top: to_centimeters(ground.profile.floors[at + 1]),
    clay: if cell.has(:clay) { 1 } else { 0 },
    gravel: if cell.has(:gravel) { 1 } else { 0 },
    looseness: looseness(cell),
    wetness: wetness(cell),
    strain: strains[at],
    liquid: if ground.readings[at].is_liquid { 1 } else { 0 },
  }
}

// The height of the top of a row, which runs straight from the middle of one column to the next.
fn Section.top(self, x: F32, row: Int) -> F32 {
  between = max(x - 0.5, 0)
  left = between.to_int_clamped(0, columns)
  mix(@patches.at(row, left).top, @patches.at(row, left + 1).top, fract(between))
}

fn Section.bottom(self, x: F32, row: Int) -> F32 {
  if row <= 0 { 0 } else { @top(x, row - 1) }
}

pub fn Section.surface(self, x: F32) -> F32 { @top(x, pond_row - 1) }

pub fn Section.water_level(self, x: F32) -> F32 { @top(x, pond_row) }

// A spot is a place that's fixed in the soil. Its y counts rows, so it rides on them as they bend.
pub fn Section.spot_at(self, point: Vec2) -> Vec2 {
  var rows_below: F32 = 0
  for stride in search_strides {
    tried = rows_below + stride
    if @bottom(point.x, tried.to_int_clamped(0, pond_row)) <= point.y { rows_below = tried }
  }

  row = rows_below.to_int_clamped(0, pond_row - 1)
  (bottom, top) = (@bottom(point.x, row), @top(point.x, row))
  vec2(point.x, rows_below + saturate((point.y - bottom) / max(top - bottom, 0.001)))
}

const search_strides: [F32; 6] = [32, 16, 8, 4, 2, 1]

pub fn Section.point_at(self, spot: Vec2) -> Vec2 {
  row = spot.y.to_int_clamped(0, pond_row - 1)
  vec2(spot.x, mix(@bottom(spot.x, row), @top(spot.x, row), fract(spot.y)))
}

pub fn Section.patch_at(self, spot: Vec2) -> Patch {
  @patches.sample(vec2(spot.y / F32(rows), spot.x / F32(columns)), (a, b, t) => a + (b - a) * t)
}
