// Shaking settles loose sand closer together, which squeezes the water between its grains.
import shading { noise, vec2 }
import ../rules/cell { Cell, stiffness }
import ../rules/survey { Reading }
import ../rules/tank { Tank, cell_count, is_conserved, place, rows }
import ../shaking { Shaking, step_seconds }
import ./material { looseness, slack }
import ./profile { Profile, to_centimeters }

// These are the shares of its slack that loose sand loses in a second: in a strong quake, and as
// its grains sink while it's liquid.
const shaken_rate: F32 = 0.19
const sinking_rate: F32 = 0.11

// No sand is poured evenly, so some pockets give way sooner than others.
const frailty: List<F32> = List.filled_by(cell_count, at => {
  0.55 + 0.9 * noise(vec2(F32(at / rows) * 0.07, F32(at % rows) * 0.12))
})

pub fn settle(edit tank: Tank, readings: [Reading], profile: Profile, shaking: Shaking) {
  claim is_conserved(old tank, tank)

  for column, count in profile.soil_rows {
    for at in place(column, 0)..place(column, count) {
      if not tank.cells[at].has(:sand) { continue }
      force = shaking.force_at(vec2(F32(column) + 0.5, to_centimeters(profile.floors[at])))
      rate =
        force * shaken_rate * frailty[at] + (if readings[at].is_liquid { sinking_rate } else { 0 })
      if rate > 0 {
        tank.close_pores(at, closing(tank.cells[at], readings[at].weight, rate))
      }
    }
  }
}

// Once the water carries all the weight, nothing presses the grains any closer until some leaks
// out.
fn closing(cell: Cell, weight: Int, rate: F32) -> Int {
  wanted = (F32(slack(cell)) * looseness(cell) * rate * step_seconds).to_int_clamped()
  most = cell.air() + (weight + weight / 32 - cell.pressure()) / stiffness
  max(min(wanted, most), 0)
}
