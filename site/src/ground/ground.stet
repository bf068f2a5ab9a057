// A tank together with what's been measured of it.
import ../rules/survey { Reading, is_right, survey }
import ../rules/tank { Tank, cell_count }
import ./profile { Profile }

pub type Ground {
  pub readonly tank: Tank,
  pub readonly readings: List<Reading>,
  pub readonly profile: Profile,
}
  // The readings are never out of date, so no cell stays liquid after its pressure has fallen.
  claim @readings.size == cell_count
  claim every at in 0..cell_count { is_right(@readings[at], @tank, at) }

  // Dry ground is never liquid.
  claim every at in 0..cell_count {
    if @tank.cells[at].water == 0 { not @readings[at].is_liquid }
  }

pub fn Ground.new(take tank: Tank) -> Ground {
  claim result.tank == tank

  (readings, profile) = (survey(tank), Profile.of(tank))
  Ground { tank, readings, profile }
}
