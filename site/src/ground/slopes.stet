// Soil slides off any slope that's too steep for it.
import ../rules/cell { Soil, centimeter }
import ../rules/survey { Reading }
import ../rules/tank { Tank, columns, is_conserved, place, pond_row }
import ./profile { Profile, count_soil_rows }

table steepest_percent(soil: Soil, is_liquid: Bool) -> Int {
  _       | true  => 5
  :sand   | false => 60
  :gravel | false => 90
  :clay   | false => 220
}

pub fn slide(edit tank: Tank, readings: [Reading], profile: Profile) {
  claim is_conserved(old tank, tank)

  for column in 1..columns {
    drop = profile.floors[place(column - 1, pond_row)] - profile.floors[place(column, pond_row)]
    (high, low) = if drop > 0 { (column - 1, column) } else { (column, column - 1) }
    top = top_of(tank, high) else continue

    // A passing wave can make a thin top cell liquid, which isn't enough to bring a slope down.
    is_liquid = readings[top].is_liquid and readings[max(top - 1, place(high, 0))].is_liquid
    steepest = centimeter * steepest_percent(tank.cells[top].soil, is_liquid) / 100
    if drop.abs() > steepest {
      tank.move_soil(top, landing(tank, low, tank.cells[top].soil), (drop.abs() - steepest) / 8)
    }
  }
}

// A column's highest cell of soil.
pub fn top_of(tank: Tank, column: Int) -> Int? {
  count = count_soil_rows(tank, column)
  if count == 0 { none } else { place(column, count - 1) }
}

// The cell that soil joins when it lands on a column. That's one of the top two if it has room for
// more of the same, so that two soils that land by turns don't use up the rows.
pub fn landing(tank: Tank, column: Int, soil: Soil) -> Int {
  count = count_soil_rows(tank, column)
  for row in reverse max(count - 2, 0)..count {
    cell = tank.cells[place(column, row)]
    if cell.has(soil) and cell.height() < centimeter * 9 / 10 { return place(column, row) }
    if cell.height() > centimeter / 2 { break }
  }

  place(column, min(count, pond_row - 1))
}
