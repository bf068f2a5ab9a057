// Liquid sand that's trapped under clay cracks it, and boils out as a little volcano.
import shading { exp, mix, random }
import ./ground/ground { Ground }
import ./ground/ponds { water_level }
import ./ground/profile { Profile, from_centimeters, to_centimeters }
import ./ground/slopes { landing }
import ./models { Model }
import ./rules/cell { centimeter, stiffness }
import ./rules/tank { Tank, cell_count, columns, is_conserved, place, pond_row, rows }
import ./shaking { step_seconds }

// A volcano draws on the cells within this many columns and rows of its root.
const reach = 16
const depth = 8

const wall_margin = 8
const least_spacing = 15

// A crack is narrow, so pressure beyond this drives no more water through it.
const choking_head = 5 * centimeter / 2

// A gush that's slower than this carries no sand.
pub const trickle: F32 = 0.2

const cracking_seconds: F32 = 0.9

// `row` is that of the sand just under the clay. `crack` grows to 1.0, where it reaches the
// surface. `gush` is the water that comes out, in square centimeters a second.
pub data Volcano { column: Int, row: Int, crack: F32 = 0, gush: F32 = 0 }

pub spec fn Volcano.root(self) -> Int { @column * rows + @row }

// The cell is liquid sand, with clay right over it.
pub spec fn is_trapped(ground: Ground, at: Int) -> Bool {
  0 <= at < cell_count - 1
    and ground.readings[at].is_liquid
    and ground.tank.cells[at + 1].has(:clay)
}

pub fn Volcano.has_erupted(self) -> Bool { @crack >= 1 }

pub fn Volcano.is_gushing(self) -> Bool { @gush > trickle }

// A volcano is gone once someone digs its clay away.
pub fn Volcano.has_clay(self, tank: Tank) -> Bool {
  tank.cells[place(@column, @row + 1)].has(:clay)
}

// Fresh clay in any of these cells would seal it.
pub fn Volcano.is_under_any(self, cells: [Int]) -> Bool {
  cells.any(at => at / rows == @column and at % rows > @row)
}

// Where the clay gives way next, if it's pushed hard enough anywhere. One crack opens at a time.
pub fn next_crack(ground: Ground, volcanoes: [Volcano], models: [Model]) -> Volcano? {
  claim if result is some(volcano) { is_trapped(ground, volcano.root()) }

  if not volcanoes.all(volcano => volcano.has_erupted()) { return none }
  var weakest: Volcano? = none, worst: F32 = 0
  for column in wall_margin..columns - wall_margin {
    is_crowded = volcanoes.any(other => (other.column - column).abs() < least_spacing)
      or models.any(model => model.distance_beside(F32(column) + 0.5) < 4.5)
    if is_crowded { continue }
    for row in 0..ground.profile.soil_rows[column] {
      push = overload(ground, place(column, row))
      if push > worst { (weakest, worst) = (Volcano { column, row }, push) }
    }
  }

  weakest
}

// How much harder a cell pushes than the clay over it can bear, which varies from place to place.
fn overload(ground: Ground, at: Int) -> F32 {
  if not (ground.readings[at].is_liquid and ground.tank.cells[at + 1].has(:clay)) { return 0 }
  toughness = 2 + 2 * random(at)
  to_centimeters(ground.tank.cells[at].pressure() - ground.readings[at].weight) - toughness
}

pub fn Volcano.step(edit self, edit tank: Tank, profile: Profile) {
  claim is_conserved(old tank, tank)
  claim @root() == old @root()

  if not @has_erupted() {
    @crack += step_seconds / cracking_seconds
    return
  }

  @let_water_out(edit tank, profile)
  @throw_sand(edit tank)
}

// Water leaves any sand near the root that has the pressure to lift it to the mouth.
fn Volcano.let_water_out(edit self, edit tank: Tank, profile: Profile) {
  claim is_conserved(old tank, tank)

  mouth = from_centimeters(water_level(tank, profile, @column))
  var total = 0
  for column in @column - 1..=@column + 1 {
    for at in place(column, max(@row - depth, 0))..=place(column, @row) {
      head = tank.cells[at].pressure() - max(mouth - profile.floors[at + 1], 0)
      amount = min(head, choking_head) / (stiffness * 9)
      if amount <= 0 or not tank.cells[at].has(:sand) { continue }
      tank.move_water(at, place(column, pond_row), amount)
      total += amount
    }
  }

  @gush = mix(@gush, to_centimeters(total) / step_seconds, 0.1)
}

// A fast enough gush carries sand out. It lands round the mouth, and slides down to make a cone.
fn Volcano.throw_sand(self, edit tank: Tank) {
  claim is_conserved(old tank, tank)

  if not @is_gushing() { return }
  scouring = (@gush - trickle) / 4200
  for column in max(@column - reach, 0)..min(@column + reach, columns) {
    share = scouring * (1 - (F32(column - @column) / F32(reach)).powi(2))
    rim = column.clamp(@column - 1, @column + 1)
    for at in place(column, max(@row - depth, 0))..=place(column, @row) {
      if not tank.cells[at].has(:sand) { continue }
      heap = landing(tank, rim, :sand)
      tank.move_soil(at, heap, (F32(tank.cells[at].grains) * share).to_int_clamped())

      // Some of its water runs off, which leaves it firm enough to stand.
      runoff = max(tank.cells[heap].water - tank.cells[heap].pores * 4 / 5, 0)
      tank.move_water(heap, place(rim, pond_row), runoff)
    }
  }
}

// The rising water bulges the clay and holds the cone up, or it would sink as fast as it grew.
pub fn Volcano.lift(self, column: Int) -> F32 {
  3.2 * min(@gush, 1) * exp(-(F32(column - @column) / 5).powi(2))
}
