import ./ground/slopes { top_of }
import ./helpers { run, shaken }
import ./scenes { Scene }

test "volcanoes break through the town's clay, heap sand on it, and die down" {
  var world = shaken(:town, 10)
  expect world.volcanoes.size >= 3
  expect world.volcanoes.all(volcano => volcano.gush > 0.5)

  run(edit world, 35)
  expect world.ground.liquid_percent() == 0
  for volcano in world.volcanoes {
    (profile, column) = (world.ground.profile, volcano.column)
    expect volcano.gush < 0.3
    expect top_of(world.ground.tank, column + 1) is some(top)
      and world.ground.tank.cells[top].has(:sand)
    expect profile.surface(column + 1) > profile.surface(column + 4) + 0.7
  }
}

test "there are no volcanoes without water, or without clay to trap it" {
  expect shaken(each(Scene.dry_town, Scene.island), 10).volcanoes.is_empty()
}
