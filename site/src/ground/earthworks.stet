// What a person can do to the ground. Unlike a shake, these add things and take things away.
import shading { Vec2 }
import ../rules/cell { Cell, centimeter }
import ../rules/tank { Tank, cell_count, columns, place, pond_row }
import ./material { Material, slack }
import ./ponds { water_level }
import ./profile { Profile, column_at, from_centimeters, tank_width }
import ./slopes { landing, top_of }

// Soil and water can be poured up to these heights, which leave room under the rim for sloshing.
pub const fill_line: F32 = 36
const overflow: F32 = 37

pub const brush_radius: F32 = 3
pub const drain_radius: F32 = 1
pub const tamper_radius: F32 = 5

pub spec fn gains_clay(before: Tank, after: Tank, at: Int) -> Bool {
  after.cells[at].grains_of(:clay) > before.cells[at].grains_of(:clay)
}

spec fn lays_no_clay(before: Tank, after: Tank) -> Bool {
  every at in 0..cell_count { not gains_clay(before, after, at) }
}

spec fn lays_only(material: Material, laid: [Int], before: Tank, after: Tank) -> Bool {
  every at in 0..cell_count {
    if gains_clay(before, after, at) { material == :clay and laid.has(at) }
  }
}

// Pours for one step, and returns the cells that it landed in. A heap stops growing when it reaches
// the pointer, so a level sweep leaves a level layer.
pub fn pour(edit tank: Tank, profile: Profile, material: Material, from: Vec2) -> List<Int> {
  claim lays_only(material, result, old tank, tank)

  var laid = List<Int>()
  for column in column_at(from.x - brush_radius)..=column_at(from.x + brush_radius) {
    room = min(from.y, fill_line) - profile.surface(column)
    at = landing(tank, column, material.soil)
    heap = tank.cells[at]
    if room < 0.01 or (heap.grains > 0 and heap.soil != material.soil) { continue }

    added = material.cell(from_centimeters(min(room, 0.4)))
    tank.replace(at, Cell {
      soil: added.soil,
      grains: heap.grains + added.grains,
      pores: heap.pores + added.pores,
      water: heap.water,
    })

    laid.push(at)
  }

  bail_out(edit tank, profile, 0, columns - 1, overflow)
  laid
}

// Takes away any pond that's above `level`, in the columns from `first` to `last`.
fn bail_out(edit tank: Tank, profile: Profile, first: Int, last: Int, level: F32) {
  claim lays_no_clay(old tank, tank)

  for column in first..=last {
    pond = place(column, pond_row)
    depth = from_centimeters(level - profile.surface(column))
    tank.replace(pond, Cell { water: depth.clamp(0, tank.cells[pond].water) })
  }
}

pub fn pour_water(edit tank: Tank, profile: Profile, from: Vec2) {
  claim lays_no_clay(old tank, tank)

  for column in column_at(from.x - brush_radius)..=column_at(from.x + brush_radius) {
    if water_level(tank, profile, column) >= min(from.y, overflow) { continue }
    pond = place(column, pond_row)
    tank.replace(pond, Cell { water: tank.cells[pond].water + centimeter / 4 })
  }
}

// Swaps the soil under the brush for another, and returns those cells.
pub fn paint(edit tank: Tank, profile: Profile, material: Material, center: Vec2) -> List<Int> {
  claim lays_only(material, result, old tank, tank)

  laid = under_brush(profile, center)
  for at in laid { tank.replace(at, swapped(tank.cells[at], material)) }
  laid
}

// Fills the pores from the pointer down to the floor, even if there's clay over them.
pub fn soak(edit tank: Tank, profile: Profile, from: Vec2) {
  claim lays_no_clay(old tank, tank)

  for at in shaft(profile, from.x, brush_radius) {
    if profile.floors[at] > from_centimeters(from.y) { continue }
    cell = tank.cells[at]
    tank.replace(at, Cell { ..cell, water: cell.water + cell.air() })
  }
}

// A drain is a shaft of gravel, from the surface to the floor.
pub fn sink_drain(edit tank: Tank, profile: Profile, x: F32) {
  claim lays_no_clay(old tank, tank)

  for at in shaft(profile, x, drain_radius) { tank.replace(at, swapped(tank.cells[at], :gravel)) }
}

// A drain needs soil that isn't a drain already. One stands wherever at least half of the soil is
// gravel, so a little sand on top doesn't hide it, and gravel that's spilled beside it isn't one.
pub fn has_room_for_drain(tank: Tank, x: F32) -> Bool {
  if not (0 <= x < tank_width) { return false }
  cells = tank.cells[place(column_at(x), 0)..place(column_at(x), pond_row)]
  soil = cells.sum(cell => cell.grains)
  soil > 0 and cells.sum(cell => cell.grains_of(:gravel)) * 2 < soil
}

// Tamps for one step, and mops up the water that this presses out.
pub fn tamp(edit tank: Tank, profile: Profile, x: F32) {
  claim lays_no_clay(old tank, tank)

  for at in shaft(profile, x, tamper_radius) {
    cell = tank.cells[at]
    tank.replace(at, as_wet_as(cell, Cell { ..cell, pores: cell.pores - slack(cell) / 10 }))
  }
}

// Digs down toward the pointer for one step, and bails out the water that's above it.
pub fn dig(edit tank: Tank, profile: Profile, to: Vec2) {
  claim lays_no_clay(old tank, tank)

  (first, last) = (column_at(to.x - brush_radius), column_at(to.x + brush_radius))
  bail_out(edit tank, profile, first, last, to.y)
  for column in first..=last {
    top = top_of(tank, column) else continue
    cell = tank.cells[top]
    kept =
      cell.grains * min(from_centimeters(to.y) - profile.floors[top], cell.height()) / cell.height()
    tank.replace(top, if kept > 0 { cell.portion(kept) } else { Cell {} })
  }
}

fn shaft(profile: Profile, x: F32, radius: F32) -> List<Int> {
  var cells = List<Int>()
  for column in column_at(x - radius)..=column_at(x + radius) {
    for row in 0..profile.soil_rows[column] { cells.push(place(column, row)) }
  }

  cells
}

fn under_brush(profile: Profile, center: Vec2) -> List<Int> {
  shaft(profile, center.x, brush_radius)
    .filter(at => (profile.middle_of(at) - center).length() < brush_radius)
}

// A cell that's too thin to hold one grain is made thicker, so as to leave no gap in its column.
fn swapped(cell: Cell, material: Material) -> Cell {
  as_wet_as(cell, material.cell(max(cell.grains + cell.pores, 10)))
}

// Gives a new cell the same wetness and the same pressure as the one that it replaces.
fn as_wet_as(former: Cell, fresh: Cell) -> Cell {
  if former.air() == 0 {
    return Cell { ..fresh, water: fresh.pores + former.water - former.pores }
  }

  Cell { ..fresh, water: fresh.pores * former.water / former.pores }
}
