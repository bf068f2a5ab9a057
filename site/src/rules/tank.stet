// The tank is a row of columns, and each column is a stack of cells. A cell is as tall as what it
// holds, so layers thin, swell and bend as soil moves along them, and an empty cell takes no room.
//
// Other modules can only change a tank through these methods. All but `replace` conserve it.
import ./cell { Amount, Cell, Soil }

pub const columns = 120
pub const rows = 48
pub const cell_count = columns * rows

// The last cell of each column is kept for the water that stands on the ground.
pub const pond_row = rows - 1

// `loads` has the weight of the models that stand on each column.
pub type Tank { pub readonly cells: List<Cell>, pub readonly loads: List<Amount> }
  where cells.size == cell_count and loads.size == columns

pub fn Tank.new() -> Tank {
  Tank { cells: List.filled(cell_count, Cell {}), loads: List.filled(columns, 0) }
}

// Where a cell is in `cells`. Row 0 is on the floor.
pub fn place(column: Int, row: Int) -> Int {
  claim if column >= 0 and 0 <= row < rows { result / rows == column and result % rows == row }

  column * rows + row
}

pub spec fn Tank.total_water(self) -> Int { @cells.sum(cell => cell.water) }

pub spec fn Tank.total_grains(self, soil: Soil) -> Int { @cells.sum(cell => cell.grains_of(soil)) }

// Both tanks have just as much water, sand, clay and gravel.
pub spec fn is_conserved(before: Tank, after: Tank) -> Bool {
  after.total_water() == before.total_water()
    and after.total_grains(:sand) == before.total_grains(:sand)
    and after.total_grains(:clay) == before.total_grains(:clay)
    and after.total_grains(:gravel) == before.total_grains(:gravel)
}

// Moves as much of `wanted` as there is. A negative amount goes the other way.
pub fn Tank.move_water(edit self, from: Int, to: Int, wanted: Int) {
  claim is_conserved(old self, self)

  moved = wanted.clamp(-@cells[to].water, @cells[from].water)
  if from == to { return }
  @cells[from].water -= moved
  @cells[to].water += moved
}

// Moves up to `wanted` grains, with their pores and their water. Different soils never mix.
pub fn Tank.move_soil(edit self, from: Int, to: Int, wanted: Int) {
  claim is_conserved(old self, self)
  claim every at in 0..cell_count { at == from or @cells[at].grains >= (old @cells)[at].grains }

  grains = min(wanted, @cells[from].grains)
  if grains <= 0 or from == to { return }
  (source, target) = (@cells[from], @cells[to])
  if target.grains > 0 and target.soil != source.soil { return }

  moved = source.portion(grains)
  @cells[from] = Cell {
    soil: source.soil,
    grains: source.grains - moved.grains,
    pores: source.pores - moved.pores,
    water: source.water - moved.water,
  }

  @cells[to] = Cell {
    soil: source.soil,
    grains: target.grains + moved.grains,
    pores: target.pores + moved.pores,
    water: target.water + moved.water,
  }
}

// Settles a cell's grains closer together. Its water stays, and is squeezed if it no longer fits.
pub fn Tank.close_pores(edit self, at: Int, amount: Amount) {
  claim is_conserved(old self, self)

  @cells[at].pores -= min(amount, @cells[at].pores)
}

pub fn Tank.set_load(edit self, column: Int, load: Amount) {
  claim is_conserved(old self, self)

  @loads[column] = load
}

// This is how a person puts things in the tank and takes them out.
pub fn Tank.replace(edit self, at: Int, cell: Cell) { @cells[at] = cell }
