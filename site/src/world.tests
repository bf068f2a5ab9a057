import shading { vec2 }
import ./ground/ponds { water_level }
import ./helpers { contents, run, shaken }
import ./rules/tank { place }

test "a strong quake turns the town's loose sand liquid, and a gentle one hardly does" {
  expect shaken(:town, 5).ground.liquid_percent() > 35
  expect shaken(:town, 5, strength: :gentle).ground.liquid_percent() < 5
}

test "the riverbed's packed bank stays firm beside its liquid channel" {
  readings = shaken(:riverbed, 5).ground.readings
  expect readings[place(112, 20)].is_liquid
  expect not readings[place(8, 20)].is_liquid
}

test "dry sand settles, and is never liquid" {
  var world = World(:dry_town)
  before = world.ground.profile.surface(60)
  world.shake(:violent)
  for _ in 0..600 {
    world.step()
    expect not world.ground.readings.any(reading => reading.is_liquid)
  }

  expect world.ground.profile.surface(60) < before - 0.5
}

test "a quake and a thump change the ground, but not how much there is of anything" {
  var world = World(each(Scene.town, Scene.island))
  before = world
  world.shake(:violent)
  world.thump(vec2(3, 20))
  run(edit world, 12)
  expect contents(world) == contents(before)
  expect world.ground.tank != before.ground.tank
}

test "the same quake does just the same thing" {
  expect shaken(:town, 6).ground.tank == shaken(:town, 6).ground.tank
}

test "left alone, the water carries none of the sand's weight" {
  var world = World(each(Scene.all))
  run(edit world, 3)
  expect world.ground.strains().all(strain => strain < 0.03)
}

test "the island stands until it's shaken, and then its shore slumps into the water" {
  var calm = World(:island)
  before = calm.ground.profile
  run(edit calm, 12)
  expect (calm.ground.profile.surface(26) - before.surface(26)).abs() < 0.05

  after = shaken(:island, 12).ground.profile
  expect after.surface(26) < before.surface(26) - 2
  expect after.surface(6) > before.surface(6) + 1
}

test "the island's water sloshes in a quake, and is level again afterward" {
  expect waviness(shaken(:island, 3)) > 0.3
  expect waviness(shaken(:island, 30)) < 0.05
}

fn waviness(world: World) -> F32 {
  levels =
    List.filled_by(15, column => water_level(world.ground.tank, world.ground.profile, column))
  (levels.max() else 0) - (levels.min() else 0)
}

test "liquid sand under water flows smoothly, even in a violent quake" {
  profile = shaken(:island, each(4, 7), strength: :violent).ground.profile
  for column in 1..20 {
    beside = (profile.surface(column - 1) + profile.surface(column + 1)) / 2
    expect (profile.surface(column) - beside).abs() < 0.2
  }
}
