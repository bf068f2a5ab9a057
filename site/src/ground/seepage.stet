// Water seeps from cell to cell. Pressure drives it through full pores, and it runs much more
// freely into pores that have air in them.
import ../rules/cell { Soil, stiffness }
import ../rules/tank { Tank, columns, is_conserved, place, pond_row }
import ./material { water_height }
import ./profile { Profile }

// `driven` is the share of a difference in pressure that passes to a neighbor in one step, and
// `soaking` is the same for a difference in level. Both are in thousandths.
data Ease { driven: Int, soaking: Int }

type Way = upright | sideways

// Soil that's laid in layers lets water along them more easily than through them.
table ease(soil: Soil, way: Way) -> Ease {
  :sand   | :upright  => Ease { driven: 140, soaking: 40 }
  :sand   | :sideways => Ease { driven: 500, soaking: 250 }
  :clay   | _         => Ease { driven: 12, soaking: 1 }
  :gravel | _         => Ease { driven: 800, soaking: 250 }
}

// Each exchange sees the result of the one before, which carries water a long way in one step, but
// favors one direction. So steps take turns to go backward.
pub fn seep(edit tank: Tank, profile: Profile, is_backward: Bool) {
  claim is_conserved(old tank, tank)

  for turn in 0..columns {
    column = in_order(turn, columns, is_backward)
    if column > 0 {
      for row in 0..min(profile.soil_rows[column - 1], profile.soil_rows[column]) {
        exchange(edit tank, profile, place(column - 1, row), place(column, row), :sideways)
      }
    }
  }

  for column, count in profile.soil_rows {
    for turn in 0..count {
      row = in_order(turn, count, is_backward)
      above = if row == count - 1 { pond_row } else { row + 1 }
      exchange(edit tank, profile, place(column, row), place(column, above), :upright)
    }

    drain(edit tank, profile, column)
  }
}

// Gravel that's open to the sky holds water back so little that any surplus goes straight up, to
// the nearest cell with air in it or else to the pond.
fn drain(edit tank: Tank, profile: Profile, column: Int) {
  claim is_conserved(old tank, tank)

  var outlet = place(column, pond_row)
  for at in reverse place(column, 0)..place(column, profile.soil_rows[column]) {
    if not tank.cells[at].has(:gravel) { return }
    if tank.cells[at].air() > 0 { outlet = at }
    climb = profile.floors[outlet] + water_height(tank.cells[outlet]) - profile.floors[at + 1]
    tank.move_water(at, outlet, max(tank.cells[at].pressure() - climb, 0) / stiffness)
  }
}

fn in_order(turn: Int, count: Int, is_backward: Bool) -> Int {
  if is_backward { count - 1 - turn } else { turn }
}

fn exchange(edit tank: Tank, profile: Profile, from: Int, to: Int, way: Way) {
  claim is_conserved(old tank, tank)

  (here, there) = (tank.cells[from], tank.cells[to])
  (leaving, entering) = (ease(here.soil, way), ease(there.soil, way))
  slower = if there.grains > 0 and entering.driven < leaving.driven { entering } else { leaving }

  drop = profile.floors[from] + water_height(here) - profile.floors[to] - water_height(there)
  resistance = if there.grains > 0 { there.pressure() } else { 0 }  // A pond is open to the air.
  driven = (drop + here.pressure() - resistance) * slower.driven / (1000 * stiffness)
  soaking = (drop * slower.soaking / 1000).clamp(-here.air(), there.air())
  tank.move_water(from, to, driven + soaking)
}
