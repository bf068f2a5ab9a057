import ./helpers { run, shaken }
import ./rules/tank { place }
import ./scenes { Scene }
import ./world { World }

// How far each model of a kind has risen, from left to right.
fn rises(world: World, kind: Kind) -> List<F32> {
  world.models
    .filter(model => model.kind == kind)
    .map(model => model.pose(world.ground.profile).at.y - model.start.at.y)
}

test "nothing sinks or floats in a tank that's left alone" {
  var world = World(each(Scene.town, Scene.island))
  run(edit world, 10)
  for kind in Kind.all { expect rises(world, kind).all(rise => rise.abs() < 0.1) }
}

test "buildings sink and a pipe floats over the loose riverbed, and not on its packed bank" {
  world = shaken(:riverbed, 15)
  (towers, pipes) = (rises(world, :tower), rises(world, :pipe))
  expect towers[0].abs() < 0.5 and towers[1] < -3
  expect pipes[0].abs() < 0.5 and pipes[1] > 8
  expect world.models[6].pose(world.ground.profile).tilt.abs() > 0.1
}

test "a building adds to the weight above the cells under it, and no others" {
  var world = World(:town)
  before = Ground(Scene.town.tank()).readings
  world.step()
  for (column, load) in [(60, 4_500_000), (40, 0)] {
    added = world.ground.readings[place(column, 3)].weight - before[place(column, 3)].weight
    expect (added - load).abs() < 20_000
  }
}

test "a model that's put down beyond a wall of an empty tank stands on the floor inside it" {
  profile = World(:empty).ground.profile
  expect Model(:house, vec2(-9, 50), profile).pose(profile) == Pose { at: vec2(7.5, 0), tilt: 0 }
}

test "a model weighs on the ground from the moment that it stands there, until it's taken away" {
  var world = World(:town)
  expect world.ground.tank.loads[60] == 4_500_000

  _ = world.press(:dig, vec2(61, 35))
  expect world.ground.tank.loads[60] == 0

  _ = world.press(:model(:house), vec2(61, 35))
  expect world.ground.tank.loads[60] == 3_000_000
}

test "a model's load is centered where it's drawn, and stays there through a quake" (
  kind: Kind,
  x: u8,
) {
  var world = World(:empty)
  _ = world.press(:model(kind), vec2(F32(x) * 0.6 - 15, 10))
  before = world.ground.tank.loads
  world.shake(:violent)
  for _ in 0..3 { world.step() }

  middle = world.models[0].pose(world.ground.profile).at.x
  for column, load in world.ground.tank.loads {
    beside = (F32(column) + 0.5 - middle).abs() - kind.width / 2
    expect (load - before[column]).abs() < 100
    if beside < 4.9 { expect (load > 0) == (kind != :pipe) }
    if beside > 5.1 { expect load == 0 }
  }
}

test "two models that stand close together both weigh on the column between them" {
  var world = World(:empty)
  _ = world.press(:model(:house), vec2(24, 10))
  _ = world.press(:model(:tower), vec2(36.5, 10))

  // The column's middle is 1 cm from each of them, where half of a load is felt.
  expect world.ground.tank.loads[30] == 1_500_000 + 2_250_000
}

test "in a violent quake, models on dry sand go down with it, and not into it" {
  (before, after) = (World(:dry_town), shaken(:dry_town, 10, strength: :violent))
  expect after.models.map(model => (model.left, model.right))
    == before.models.map(model => (model.left, model.right))
  expect rises(after, :tower)[0] < -0.5
}

test "models on the riverbed's firm bank keep their places, while the channel's don't" {
  (before, after) = (World(:riverbed), shaken(:riverbed, 5))
  for (i, is_held) in [(0, true), (1, true), (5, false), (6, false)] {
    (was, now) = (before.models[i], after.models[i])
    expect (now.left == was.left, now.right == was.right) == (is_held, is_held)
  }
}

// The claims on where a model is anchored share `dropped` with the code.
test "a foot drops just as far as the ground that's been dug from under it" (x: u8, y: u8) {
  var world = World(:dry_town)
  (before, profile) = (world.models, world.ground.profile)
  for _ in 0..30 { world.apply(:dig, vec2(F32(x) / 2, F32(y) / 8), :in_ground) }
  after = world.ground.profile
  for i, model in world.models {
    for (was, foot) in [(before[i].left, model.left), (before[i].right, model.right)] {
      height = min(was.point(profile).y, after.surface(column_at(was.x)))
      expect foot.x == was.x and (foot.point(after).y - height).abs() < 0.001
    }
  }
}
