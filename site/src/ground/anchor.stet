// A point that's fixed in the soil, and goes up and down with it.
import shading { Vec2, vec2 }
import ../rules/tank { Tank, place }
import ./profile { Profile, column_at, count_soil_rows, to_centimeters }

// `rise` is measured from the underside of the row.
pub data Anchor { x: F32, row: Int, rise: F32 }

// A point in the open is anchored to the ground below it.
pub fn Anchor.new(point: Vec2, profile: Profile) -> Anchor {
  column = column_at(point.x)
  y = point.y.clamp(0, profile.surface(column))
  row = profile.row_at(column, y)
  Anchor { x: point.x, row, rise: y - to_centimeters(profile.floors[place(column, row)]) }
}

pub fn Anchor.point(self, profile: Profile) -> Vec2 {
  at = place(column_at(@x), @row)
  vec2(@x, min(to_centimeters(profile.floors[at]) + @rise, to_centimeters(profile.floors[at + 1])))
}

// An anchor that was left above the ground would ride up on any soil that came to fill the gap.
pub fn Anchor.is_in_air(self, tank: Tank) -> Bool {
  surface = on_surface(@x, tank)
  @row > surface.row or (@row == surface.row and @rise > surface.rise)
}

pub fn Anchor.dropped(self, tank: Tank) -> Anchor {
  claim not result.is_in_air(tank)

  if @is_in_air(tank) { on_surface(@x, tank) } else { self }
}

fn on_surface(x: F32, tank: Tank) -> Anchor {
  row = max(count_soil_rows(tank, column_at(x)) - 1, 0)
  Anchor { x, row, rise: to_centimeters(tank.cells[place(column_at(x), row)].height()) }
}

pub fn Anchor.raise(edit self, distance: F32, profile: Profile) {
  if distance != 0 { self = Anchor(@point(profile) + vec2(0, distance), profile) }
}
