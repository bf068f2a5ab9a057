import shading { Vec2, vec2 }
import ./rules/cell { Soil }
import ./scenes { Scene }
import ./shaking { Strength, steps_per_second }
import ./tools { Tool }
import ./world { World }

pub fn run(edit world: World, seconds: Int) {
  for _ in 0..seconds * steps_per_second { world.step() }
}

// A prepared tank, some time after a quake began.
pub fn shaken(scene: Scene, seconds: Int, strength: Strength = :strong) -> World {
  var world = World(scene)
  world.shake(strength)
  run(edit world, seconds)
  world
}

// The water, and then each soil's grains.
pub fn contents(world: World) -> List<Int> {
  cells = world.ground.tank.cells
  var totals: List<Int> = [cells.sum(cell => cell.water)]
  for soil in Soil.all {
    totals.push(cells.filter(cell => cell.soil == soil).sum(cell => cell.grains))
  }

  totals
}

pub fn use_tool(edit world: World, tool: Tool, at: Vec2, steps: Int = 1) {
  press = world.press(tool, at)
  for _ in 0..steps {
    world.apply(tool, at, press)
    world.step()
  }
}

// Drags a tool across the whole tank at one height, in ten seconds.
pub fn sweep(edit world: World, tool: Tool, y: F32) {
  press = world.press(tool, vec2(0, y))
  for step in 0..600 {
    world.apply(tool, vec2(F32(step) / 5, y), press)
    world.step()
  }
}
