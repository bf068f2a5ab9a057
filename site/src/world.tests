import shading { vec2 }
import ./helpers { contents, run, shaken }
import ./rules/tank { place }

test "a strong quake turns the town's loose sand liquid, and a gentle one hardly does" {
  expect shaken(:town, 5).ground.liquid_percent() > 35
  expect shaken(:town, 5, strength: :gentle).ground.liquid_percent() < 5
}

test "the riverbed's packed bank stays firm beside its liquid channel" {
  readings = shaken(:riverbed, 5).ground.readings
  expect readings[place(112, 20)].is_liquid
  expect not readings[place(8, 20)].is_liquid
}

test "dry sand settles, and is never liquid" {
  var world = World(:dry_town)
  before = world.ground.profile.surface(60)
  world.shake(:violent)
  for _ in 0..600 {
    world.step()
    expect not world.ground.readings.any(reading => reading.is_liquid)
  }

  expect world.ground.profile.surface(60) < before - 0.5
}

test "a quake and a thump change the ground, but not how much there is of anything" {
  var world = World(each(Scene.town, Scene.island))
  before = world
  world.shake(:violent)
  world.thump(vec2(3, 20))
  run(edit world, 12)
  expect contents(world) == contents(before)
  expect world.ground.tank != before.ground.tank
}

test "the same quake does just the same thing" {
  expect shaken(:town, 6).ground.tank == shaken(:town, 6).ground.tank
}

test "left alone, the water carries none of the sand's weight" {
  var world = World(each(Scene.all))
  run(edit world, 3)
  expect world.ground.strains().all(strain => strain < 0.03)
}
