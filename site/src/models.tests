import ./helpers { run, shaken }
import ./rules/tank { place }
import ./scenes { Scene }
import ./world { World }

// How far each model of a kind has risen, from left to right.
fn rises(world: World, kind: Kind) -> List<F32> {
  world.models
    .filter(model => model.kind == kind)
    .map(model => model.pose(world.ground.profile).at.y - model.start.at.y)
}

test "nothing sinks or floats in a tank that's left alone" {
  var world = World(each(Scene.town, Scene.island))
  run(edit world, 10)
  for kind in Kind.all { expect rises(world, kind).all(rise => rise.abs() < 0.1) }
}

test "buildings sink and a pipe floats over the loose riverbed, and not on its packed bank" {
  world = shaken(:riverbed, 15)
  (towers, pipes) = (rises(world, :tower), rises(world, :pipe))
  expect towers[0].abs() < 0.5 and towers[1] < -3
  expect pipes[0].abs() < 0.5 and pipes[1] > 8
  expect world.models[6].pose(world.ground.profile).tilt.abs() > 0.1
}

test "a building adds to the weight above the cells under it, and no others" {
  var world = World(:town)
  before = world.ground.readings
  world.step()
  for (column, load) in [(60, 4_500_000), (40, 0)] {
    added = world.ground.readings[place(column, 3)].weight - before[place(column, 3)].weight
    expect (added - load).abs() < 20_000
  }
}

test "a model that's put down beyond a wall of an empty tank stands on the floor inside it" {
  profile = World(:empty).ground.profile
  expect Model(:house, vec2(-9, 50), profile).pose(profile) == Pose { at: vec2(7.5, 0), tilt: 0 }
}
