// Soil or water on its way down from the hand.
import shading { Rgb, fract, mix, random, vec2 }
import ../ground/earthworks { brush_radius, fill_line }
import ../ground/ground { Ground }
import ../ground/ponds { water_level }
import ../ground/profile { column_at, tank_width }
import ../tools { Hand, Tool }
import ./soil
import ./spray { Drop }

pub fn stream(tool: Tool, hand: Hand, ground: Ground, time: F32) -> List<Drop> {
  color = poured_color(tool) else return []
  x = hand.at.x.clamp(brush_radius, tank_width - brush_radius)
  (column, profile) = (column_at(x), ground.profile)
  bottom = if tool == :water {
    water_level(ground.tank, profile, column)
  } else {
    profile.surface(column)
  }

  if hand.press != :in_air or bottom > min(hand.at.y, fill_line) - 0.5 { return [] }

  List.filled_by(220, k => {
    age = fract(time * 2.2 + random(2 * k))
    aside = (random(2 * k + 1) * 2 - 1) * brush_radius * (0.35 + 0.65 * age)
    Drop {
      at: vec2(x + aside, mix(hand.at.y, bottom, age * (0.4 + 0.6 * age))),
      velocity: vec2(0, -10 - 30 * age),
      radius: 0.3,
      color: (color * (0.7 + 0.5 * random(k))).opaque(),
    }
  })
}

fn poured_color(tool: Tool) -> Rgb? {
  match tool {
    :soil(:loose_sand) => soil.loose_sand
    :soil(:packed_sand) => soil.packed_sand
    :soil(:clay) => soil.clay
    :water => soil.shallow_water
    else => none
  }
}
