// A tank together with what's been measured of it.
import shading { Vec2, saturate }
import ../rules/survey { Reading, is_right, survey }
import ../rules/tank { Tank, cell_count, pond_row, rows }
import ./material { water_height }
import ./profile { Profile }

pub type Ground {
  pub readonly tank: Tank,
  pub readonly readings: List<Reading>,
  pub readonly profile: Profile,
}
  // The readings are never out of date, so no cell stays liquid after its pressure has fallen.
  claim @readings.size == cell_count
  claim every at in 0..cell_count { is_right(@readings[at], @tank, at) }
  claim @profile == Profile.of(@tank)

  // Dry ground is never liquid.
  claim every at in 0..cell_count {
    if @tank.cells[at].water == 0 { not @readings[at].is_liquid }
  }

pub fn Ground.new(take tank: Tank) -> Ground {
  claim result.tank == tank

  (readings, profile) = (survey(tank), Profile.of(tank))
  Ground { tank, readings, profile }
}

// Lets `alter` change the tank, going by how it was last measured, and then measures it again.
pub fn Ground.change(edit self, alter: fn(edit Tank, [Reading], Profile)) {
  alter(edit @tank, @readings, @profile)
  (@readings, @profile) = (survey(@tank), Profile.of(@tank))
}

pub fn Ground.has_liquid(self) -> Bool { @readings.any(reading => reading.is_liquid) }

pub fn Ground.is_liquid_at(self, point: Vec2) -> Bool {
  claim if result { @has_liquid() }

  @profile.cell_at(point) is some(at) and @readings[at].is_liquid
}

// The grains in the liquid cells, among the first `count`.
spec fn Ground.liquid_grains(self, count: Int) -> Int {
  range_list(0, count).sum(at => if @readings[at].is_liquid { @tank.cells[at].grains } else { 0 })
}

// How much of the sand is liquid, from 0 to 100, rounded down.
pub fn Ground.liquid_percent(self) -> Int {
  spec sand = @tank.total_grains(:sand)
  claim if sand > 0 { result == 100 * @liquid_grains(cell_count) / sand }
  claim 0 <= result <= 100
  claim result == 0 or @has_liquid()

  var liquid = 0, all = 0
  for at, cell in @tank.cells {
    invariant liquid == @liquid_grains(at) and 0 <= liquid <= all

    all += cell.grains_of(:sand)
    if @readings[at].is_liquid { liquid += cell.grains }
  }

  liquid * 100 / max(all, 1)
}

// For each cell, the share of the grains above it that its water is holding up. That's 0.0 at rest,
// when the water carries only its own weight, and 1.0 when it carries everything.
pub fn Ground.strains(self) -> List<F32> {
  var strains = List.filled(cell_count, F32(0)), at_rest = 0
  for at, cell in reverse @tank.cells {
    if at % rows == pond_row { at_rest = 0 }
    if cell.grains > 0 {
      strains[at] = saturate(F32(cell.pressure() - at_rest) / F32(@readings[at].weight - at_rest))
    }

    at_rest += water_height(cell)
  }

  strains
}

// The average of those over all of the sand.
pub fn Ground.average_strain(self) -> F32 {
  var carried = 0.0, all = 0.0
  for at, strain in @strains() {
    sand = F64(@tank.cells[at].grains_of(:sand))
    carried += sand * F64(strain)
    all += sand
  }

  F32(carried / max(all, 1.0))
}
