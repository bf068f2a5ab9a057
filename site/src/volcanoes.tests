import shading { vec2 }
import ./ground/material { Material }
import ./ground/slopes { top_of }
import ./helpers { run, shaken, use_tool }
import ./scenes { Scene }

test "volcanoes break through the town's clay, heap sand on it, and die down" {
  var world = shaken(:town, 10)
  expect world.volcanoes.size >= 3
  expect world.volcanoes.all(volcano => volcano.gush > 0.5)

  run(edit world, 35)
  expect world.ground.liquid_percent() == 0
  for volcano in world.volcanoes {
    (profile, column) = (world.ground.profile, volcano.column)
    expect volcano.gush < 0.3
    expect top_of(world.ground.tank, column + 1) is some(top)
      and world.ground.tank.cells[top].has(:sand)
    expect profile.surface(column + 1) > profile.surface(column + 4) + 0.7
  }
}

test "there are no volcanoes without water, or without clay to trap it" {
  expect shaken(each(Scene.dry_town, Scene.island), 10).volcanoes.is_empty()
}

// The presses are in the air, the cone, the clay and the sand, over one volcano and to each side.
test "a press of Clay seals a volcano just when it lays clay in its column, above its root" {
  set_time_limit(2m)
  wreck = shaken(:town, each(10, 45))
  profile = wreck.ground.profile
  volcano = wreck.volcanoes.first() else panic("the town has four")
  root = place(volcano.column, volcano.row)
  layers = profile.soil_rows[volcano.column] - volcano.row - 1
  above_root = List.filled_by(layers, k => profile.middle_of(root + 1 + k))
  for across in -6..=6 {
    for y in 15..34 {
      at = vec2(F32(volcano.column + across) + 0.5, F32(y))
      var world = copy wreck
      is_covered = match world.press(:soil(:clay), at) {
        :in_air => world.ground.profile.surface(volcano.column) > profile.surface(volcano.column)
        :in_ground => above_root.any(middle => (middle - at).length() < 3)
      }

      expect world.volcanoes == wreck.volcanoes.filter(other => other != volcano or not is_covered)
    }
  }
}

test "where a volcano is sealed, liquid sand can crack the clay again, from the root up" {
  var world = shaken(:town, 6)
  _ = world.press(:soil(:clay), vec2(49.5, 34))
  expect world.volcanoes.map(volcano => volcano.column) == [72, 89, 32]

  for _ in 0..180 {
    if world.volcanoes.size == 3 { world.step() }
  }

  expect world.volcanoes.last() is some(fresh) and fresh.column == 49 and not fresh.has_erupted()
}

test "no other soil seals a volcano that it's poured on" {
  wreck = shaken(:town, 10)
  for material in [Material.loose_sand, :packed_sand] {
    var world = copy wreck
    use_tool(edit world, :soil(material), vec2(49.5, 34), steps: 30)
    expect world.ground.profile.surface(49) > 31 and world.volcanoes.size == 4
  }
}
