// Liquid sand flows along its layer, away from wherever it's pressed hardest.
import ../rules/cell { centimeter }
import ../rules/survey { Reading }
import ../rules/tank { Tank, cell_count, columns, is_conserved, place }
import ./profile { Profile }

// The larger this is, the more slowly sand flows. If it were much less, a deep layer would
// overshoot at each step, and its surface would grow teeth.
const viscosity = 500
const thickest_cell = 2 * centimeter

// `lifts` has how hard each column is pushed up from inside, which draws sand in under it.
pub fn flow(edit tank: Tank, readings: [Reading], profile: Profile, lifts: [Int]) {
  claim is_conserved(old tank, tank)

  // Firm ground never flows away.
  claim every at in 0..min(cell_count, readings.size) {
    readings[at].is_liquid or tank.cells[at].grains >= (old tank).cells[at].grains
  }

  for column in 1..columns {
    for row in 0..min(profile.soil_rows[column - 1], profile.soil_rows[column]) {
      (left, right) = (place(column - 1, row), place(column, row))
      pull = lifts[column] - lifts[column - 1]
      push = thrust(readings, profile, left) - thrust(readings, profile, right) + pull
      (from, to) = if push > 0 { (left, right) } else { (right, left) }
      if readings[from].is_liquid and tank.cells[to].height() < thickest_cell {
        // Only a share moves, so a layer can be squeezed thin but never breaks.
        share = min(push.abs() * 2 / viscosity, centimeter / 10)
        tank.move_soil(from, to, tank.cells[from].grains * share / centimeter)
      }
    }
  }
}

// This is the same all through a pool of liquid sand that's level, which is 1.9 times as heavy as
// water.
fn thrust(readings: [Reading], profile: Profile, at: Int) -> Int {
  middle = (profile.floors[at] + profile.floors[at + 1]) / 2
  readings[at].weight + middle * 19 / 10
}
