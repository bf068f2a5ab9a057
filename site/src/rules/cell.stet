// One cell of ground: some grains, the pores between them, and the water in those pores.

// Every cell is a centimeter wide, so one whole number serves as a volume and as a height. Weights
// and pressures use it too, as the height of water that would press as hard.
pub const centimeter = 1_000_000

pub type Amount = Int where it >= 0

// How much the pressure rises for each unit of water that the pores have no room for.
pub const stiffness = 500

pub type Soil = sand | clay | gravel

// Loose sand and packed sand are the same soil, with more or less room between the grains.
pub data Cell { soil: Soil = :sand, grains: Amount = 0, pores: Amount = 0, water: Amount = 0 }

// The claims about the whole tank are written with the formulas below. So each has its own claim,
// which shares no constant with it, or a slip in one would change the code and its rule together.

pub fn Cell.has(self, soil: Soil) -> Bool {
  claim result == (@grains_of(soil) > 0)

  @grains > 0 and @soil == soil
}

pub fn Cell.grains_of(self, soil: Soil) -> Amount {
  claim if soil == @soil { result == @grains } else { result == 0 }

  if @soil == soil { @grains } else { 0 }
}

// Water can't be compressed, so ground only settles once its water has found a way out.
pub fn Cell.height(self) -> Amount {
  claim result == @grains + @water + @air()

  @grains + max(@pores, @water)
}

// Grains are 2.65 times as heavy as water.
pub fn Cell.weight(self) -> Amount {
  claim result * 100 <= @grains * 265 + @water * 100 < (result + 1) * 100

  @grains * 53 / 20 + @water
}

// The room that's left for more water.
pub fn Cell.air(self) -> Amount {
  claim if @water < @pores { result + @water == @pores } else { result == 0 }

  max(@pores - @water, 0)
}

pub fn Cell.pressure(self) -> Amount {
  claim (result > 0) == (@water > @pores)
  claim if @water > @pores { result == 500 * (@water - @pores) }

  max(@water - @pores, 0) * stiffness
}

// Some of the cell's grains, with their share of its pores and its water.
pub fn Cell.portion(self, grains: Amount) -> Cell {
  require 0 < grains <= @grains
  claim result.soil == @soil and result.grains == grains
  claim result.pores <= @pores and result.water <= @water

  Cell { soil: @soil, grains, pores: @pores * grains / @grains, water: @water * grains / @grains }
}
