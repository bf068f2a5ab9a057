// Weighs the ground, to find which cells are liquid. Nothing else decides that.
import ./cell { Amount, Cell }
import ./tank { Tank, cell_count, rows }

// `weight` is all that lies above the middle of the cell.
pub data Reading { weight: Int = 0, is_liquid: Bool = false }

// The models on a cell's column, the soil and the water over the cell, and its own upper half.
pub spec fn weight_above(tank: Tank, at: Int) -> Int {
  column = at / rows
  tank.loads[column]
    + tank.cells[at + 1..(column + 1) * rows].sum(cell => cell.weight())
    + tank.cells[at].weight() / 2
}

// Sand is liquid just while its water pressure matches or exceeds the weight above it. Clay sticks
// together and gravel locks together, so neither is ever liquid.
pub spec fn is_right(reading: Reading, tank: Tank, at: Int) -> Bool {
  cell = tank.cells[at]
  reading.weight == weight_above(tank, at)
    and reading.is_liquid == (cell.has(:sand) and cell.pressure() >= weight_above(tank, at))
}

pub fn survey(tank: Tank) -> List<Reading> {
  claim result.size == cell_count
  claim every at in 0..cell_count { is_right(result[at], tank, at) }

  // Dry ground is never liquid, and nor is damp ground that has any air left in it.
  claim every at in 0..cell_count {
    if result[at].is_liquid { tank.cells[at].water > tank.cells[at].pores }
  }

  var readings = List.filled(cell_count, Reading {})
  var above: Amount = 0
  for at in reverse 0..cell_count {
    invariant every done in at..cell_count { is_right(readings[done], tank, done) }
    invariant if at % rows != 0 {
      above
        == tank.loads[at / rows] + tank.cells[at..(at / rows + 1) * rows].sum(cell => cell.weight())
    }

    if at % rows == rows - 1 { above = tank.loads[at / rows] }
    cell = tank.cells[at]
    weight = above + cell.weight() / 2
    readings[at] = Reading { weight, is_liquid: cell.has(:sand) and cell.pressure() >= weight }
    above += cell.weight()
  }

  readings
}
