// Water that stands on the ground runs downhill, and sloshes when the table moves.
import ../rules/tank { Tank, columns, is_conserved, place, pond_row }
import ./profile { Profile, from_centimeters, to_centimeters }

// Lengths are in centimeters, and times in steps.
const gravity: F32 = 0.04

// Waves are faster in deeper water, and would outrun the steps if this weren't limited.
const greatest_depth: F32 = 6

// `speeds` has the rightward speed of the water between each column and the next.
pub type Currents { speeds: List<F32> }

pub fn Currents.new() -> Currents { Currents { speeds: List.filled(columns - 1, F32(0)) } }

// `sway` is how far right the table is. It's then speeding up to the left, so water piles up right.
pub fn Currents.run(edit self, edit tank: Tank, profile: Profile, sway: F32) {
  claim is_conserved(old tank, tank)

  var flows = List<F32>()
  for left in 0..columns - 1 {
    drop = water_level(tank, profile, left) - water_level(tank, profile, left + 1)
    depth = depth_between(tank, profile, left)
    drag = 0.012 + 0.01 / (depth + 0.02)
    @speeds[left] = (@speeds[left] + drop * gravity + sway * 0.012) * (1 - drag)

    // A little water moves by the drop alone, which smooths out the shortest ripples.
    flows.push((@speeds[left] + drop * 0.012) * depth)
  }

  for left, amount in flows {
    tank.move_water(place(left, pond_row), place(left + 1, pond_row), from_centimeters(amount))
  }
}

// The height of the pond's surface, or of the ground if that's bare.
pub fn water_level(tank: Tank, profile: Profile, column: Int) -> F32 {
  profile.surface(column) + to_centimeters(tank.cells[place(column, pond_row)].water)
}

fn depth_between(tank: Tank, profile: Profile, left: Int) -> F32 {
  level = max(water_level(tank, profile, left), water_level(tank, profile, left + 1))
  min(level - max(profile.surface(left), profile.surface(left + 1)), greatest_depth)
}
