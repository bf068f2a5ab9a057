import shading { vec2 }
import ./ground/earthworks { has_room_for_drain }
import ./ground/material { looseness, wetness }
import ./ground/ponds { water_level }
import ./helpers { contents, run, sweep, use_tool }
import ./rules/cell { Cell }
import ./rules/tank { Tank, place }
import ./scenes { Scene }
import ./world { World }

// How far the town's tower sinks in a strong quake.
fn tower_sinking(take world: World) -> F32 {
  world.shake(:strong)
  run(edit world, 15)
  tower = world.models[3]
  tower.start.at.y - tower.pose(world.ground.profile).at.y
}

test "drains beside the tower, or tamping under it, save it from the same quake" {
  var drained = World(:town), tamped = World(:town)
  use_tool(edit drained, :drain, vec2(54, 30))
  use_tool(edit drained, :drain, vec2(68, 30))
  sweep(edit tamped, :tamp, 30)
  expect tower_sinking(World(:town)) > 4
  expect tower_sinking(drained) < 2
  expect tower_sinking(tamped) < 0.3
}

test "a tank that's layered and wetted by hand turns liquid, but not before it's wetted" {
  var world = World(:empty)
  sweep(edit world, :soil(:packed_sand), 4)
  sweep(edit world, :soil(:loose_sand), 14)
  sweep(edit world, :soil(:clay), 17)
  cells = world.ground.tank.cells
  expect (world.ground.profile.surface(60) - 17).abs() < 0.1
  expect looseness(cells[place(60, 1)]) < 0.01 and looseness(cells[place(60, 9)]) > 0.99
  expect cells[place(60, world.ground.profile.row_at(60, 16))].has(:clay)

  var dry = copy world
  sweep(edit world, :water, 15)
  world.shake(:strong)
  dry.shake(:strong)
  run(edit world, 6)
  run(edit dry, 6)
  expect world.ground.liquid_percent() > 10 and dry.ground.liquid_percent() == 0
}

test "water that's poured on sand soaks down to the floor" {
  var world = World(:empty)
  sweep(edit world, :soil(:loose_sand), 8)
  use_tool(edit world, :water, vec2(60, 30), steps: 120)
  run(edit world, 10)
  expect wetness(world.ground.tank.cells[place(60, 0)]) == 1.0
  expect wetness(world.ground.tank.cells[place(60, 5)]) < 0.05
}

test "a press in the ground swaps the soil there, and leaves it as wet" {
  var world = World(:town)
  use_tool(edit world, :soil(:clay), vec2(30, 12))
  expect world.ground.tank.cells[place(30, 12)].has(:clay)
  expect world.ground.tank.cells[place(30, 17)].has(:sand)
  expect wetness(world.ground.tank.cells[place(30, 12)]) == 1.0
}

test "digging takes away a model that it starts on, and can empty the tank" {
  var world = World(:island)
  use_tool(edit world, :dig, vec2(64, 40))
  expect world.models.map(model => model.kind.name).join(" ") == "house pipe tree house"
  for _ in 0..2 { sweep(edit world, :dig, -1) }
  expect contents(world)[1..] == [0, 0, 0]
}

test "a model can't be put where another is" {
  var world = World(:town)
  use_tool(edit world, :model(:house), vec2(66, 30))
  use_tool(edit world, :model(:pipe), vec2(42, 16))
  expect world.models.size == 7
  use_tool(edit world, :model(:house), vec2(40, 30))
  use_tool(edit world, :model(:pipe), vec2(61, 16))
  expect world.models.size == 9
}

test "soil that's poured into a full tank doesn't lift its water over the rim" {
  var world = World(:island)
  for _ in 0..2 { sweep(edit world, :water, 50) }
  sweep(edit world, :soil(:clay), 50)
  run(edit world, 5)
  for column in 0..120 {
    expect water_level(world.ground.tank, world.ground.profile, column) < 38
  }
}

test "digging leaves a level floor at the pointer's height" {
  var world = World(:dry_town)
  sweep(edit world, :dig, 20.3)
  for column in 0..120 {
    expect (world.ground.profile.surface(column) - 20.3).abs() < 0.6
  }

  expect (world.ground.profile.surface(119) - 20.3).abs() < 0.01
}

test "a drain still stands under a thin cover, but not once it's been dug out and filled in" {
  var world = World(:dry_town)
  use_tool(edit world, :drain, vec2(30.5, 30))
  expect [28.5, 29.5, 31.5, 32.5].map(x => world.has_room_for(:drain, vec2(F32(x), 30)))
    == [true, false, false, true]

  use_tool(edit world, :soil(:clay), vec2(30.5, 30), steps: 30)
  expect world.ground.profile.surface(30) > 29 and not world.has_room_for(:drain, vec2(30.5, 30))

  use_tool(edit world, :dig, vec2(30.5, 3), steps: 60)
  use_tool(edit world, :soil(:loose_sand), vec2(30.5, 30), steps: 90)
  expect world.ground.tank.cells[place(30, 0)].has(:gravel)
  expect world.has_room_for(:drain, vec2(30.5, 30))
}

test "gravel that has slid off a drain isn't another drain" {
  var world = World(:dry_town)
  use_tool(edit world, :drain, vec2(30.5, 30))
  use_tool(edit world, :dig, vec2(35.5, 22), steps: 10)
  run(edit world, 1)
  expect world.ground.tank.cells[place(33, 0)..place(34, 0)].any(cell => cell.has(:gravel))
  expect [32.5, 33.5].all(x => world.has_room_for(:drain, vec2(F32(x), 30)))
}

test "a drain stands where just half of the soil is gravel, and not with one grain less" {
  var tank = Tank()
  tank.replace(place(9, 0), Cell { soil: :gravel, grains: 1000 })
  tank.replace(place(9, 1), Cell { soil: :clay, grains: 1000 })
  expect not has_room_for_drain(tank, 9.5)

  tank.replace(place(9, 2), Cell { grains: 1 })
  expect has_room_for_drain(tank, 9.5)
}

// A row names its tank by the tools that were used, so each has to keep to its own job.
test "tamping, watering and putting down a model neither add soil nor take any away" (
  scene: Scene,
  kind: Kind,
  x: u8,
  y: u8,
) {
  set_time_limit(120s)
  var world = World(scene)
  at = vec2(F32(x) * 0.6 - 15, F32(y) * 0.25 - 10)
  for tool in [Tool.tamp, :water, :model(kind)] {
    before = contents(world)
    use_tool(edit world, tool, at, steps: 2)
    after = contents(world)
    expect after[1..] == before[1..]
    expect match tool {
      :tamp => after[0] <= before[0]
      :water => after[0] >= before[0]
      else => after[0] == before[0]
    }
  }
}

test "a pipe that's dug down to, and covered again, stays at the bottom of its trench" {
  var world = World(:dry_town)
  for _ in 0..2 { sweep(edit world, :dig, 6) }
  sweep(edit world, :soil(:loose_sand), 25)
  pipe = world.models[2].pose(world.ground.profile)
  expect world.ground.profile.surface(40) > 15 and (pipe.at.y - 6).abs() < 0.1
}
