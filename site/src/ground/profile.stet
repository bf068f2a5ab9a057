// Where the cells are. Places are in centimeters from the tank's bottom left corner, with y up.
import shading { Vec2, vec2 }
import ../rules/cell { centimeter }
import ../rules/tank { Tank, cell_count, columns, place, pond_row, rows }

pub const tank_width: F32 = F32(columns)
pub const tank_height: F32 = 42

pub fn to_centimeters(amount: Int) -> F32 { F32(amount) / F32(centimeter) }

pub fn from_centimeters(length: F32) -> Int { (length * F32(centimeter)).to_int_clamped() }

// Beyond a wall, this is the column beside the wall.
pub fn column_at(x: F32) -> Int { x.to_int_clamped(0, columns - 1) }

// How many of a column's cells hold soil. They're always the lowest ones.
pub fn count_soil_rows(tank: Tank, column: Int) -> Int {
  claim 0 <= result <= pond_row
  claim result == 0 or tank.cells[place(column, result - 1)].grains > 0
  claim every row in result..pond_row { tank.cells[place(column, row)].grains == 0 }

  var count = pond_row
  while count > 0 and tank.cells[place(column, count - 1)].grains == 0 { count -= 1 }
  count
}

// `floors` has the height of each cell's underside, and `soil_rows` has a count for each column.
pub type Profile { pub readonly floors: List<Int>, pub readonly soil_rows: List<Int> }
  claim @floors.size == cell_count and @soil_rows.size == columns
  claim every count in @soil_rows { 0 <= count <= pond_row }

pub fn Profile.of(tank: Tank) -> Profile {
  // Each cell rests on the floor, or on the cell below it.
  claim every at in 0..cell_count {
    result.floors[at]
      == if at % rows == 0 { 0 } else { result.floors[at - 1] + tank.cells[at - 1].height() }
  }

  claim every column in 0..columns { result.soil_rows[column] == count_soil_rows(tank, column) }

  var floors = List.filled(cell_count, 0)
  for column in 0..columns {
    for at in place(column, 1)..place(column, rows) {
      floors[at] = floors[at - 1] + tank.cells[at - 1].height()
    }
  }

  Profile { floors, soil_rows: List.filled_by(columns, column => count_soil_rows(tank, column)) }
}

// The height of the ground, under any water that stands on it.
pub fn Profile.surface(self, column: Int) -> F32 {
  to_centimeters(@floors[place(column, pond_row)])
}

// The row of soil that's at this height, or the nearest one.
pub fn Profile.row_at(self, column: Int, y: F32) -> Int {
  floors = @floors[place(column, 0)..place(column, @soil_rows[column])]
  height = from_centimeters(y)
  max(floors.partition_point(floor => floor <= height) - 1, 0)
}

// The cell of soil at a point, unless that's in the open or outside the tank.
pub fn Profile.cell_at(self, point: Vec2) -> Int? {
  claim never panics
  claim if result is some(at) {
    0 <= at and at / rows == column_at(point.x) and at % rows < pond_row
  }

  claim (result is not none) == (0 <= point.x < 120 and 0 <= point.y < @surface(column_at(point.x)))

  // The point is neither under that cell nor in a cell above it.
  spec height = from_centimeters(point.y)
  claim if result is some(at) {
    (at % rows == 0 or @floors[at] <= height)
      and (at % rows + 1 >= @soil_rows[at / rows] or height < @floors[at + 1])
  }

  column = column_at(point.x)
  if not (0 <= point.x < tank_width and 0 <= point.y < @surface(column)) { return none }
  place(column, @row_at(column, point.y))
}

// The middle of a cell of soil.
pub fn Profile.middle_of(self, at: Int) -> Vec2 {
  vec2(F32(at / rows) + 0.5, to_centimeters(@floors[at] + @floors[at + 1]) / 2)
}
