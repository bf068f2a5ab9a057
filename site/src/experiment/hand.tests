test "a drain is refused where one already stands" {
  var experiment = Experiment(:town)
  experiment.obey(:pick(:drain))
  experiment.tap(54.5, 30)
  with_one = experiment.state.world
  experiment.tap(54.5, 30)
  experiment.tap(55.2, 12)
  expect experiment.state.world == with_one

  experiment.tap(68.5, 30)
  experiment.obey(:shake)
  expect experiment.totals().0 == 15_712 and experiment.names() == ["Town, 2 drains"]
}

test "a drain is refused where there's no soil above or below the pointer" {
  var experiment = Experiment(:empty)
  experiment.obey(:pick(:drain))
  experiment.tap(30, 30)
  experiment.tap(60, 30)
  experiment.obey(:shake)
  expect experiment.names() == ["Empty tank"]

  // The first two are beyond the walls, and the last is under the floor.
  experiment.obey(:choose(:town))
  experiment.tap(-3, 20)
  experiment.tap(123, 20)
  experiment.tap(30, -3)
  experiment.obey(:shake)
  expect experiment.names()[1] == "Town, 1 drain"
}

test "a house that has no room isn't building, so Rebuild still gives back the town" {
  var experiment = Experiment(:town)
  experiment.give([:pick(:model(:house)), :shake])

  // The row is still open at the first of these presses.
  for seconds in [12, 19] {
    experiment.wait_seconds(seconds)
    experiment.tap(61, 30)
  }

  experiment.obey(:shake)
  expect experiment.names() == ["Town", "Town, already shaken"]
  expect figures(experiment.trials[0]) == plain_figures
  experiment.obey(:rebuild)
  expect experiment.state.world == World(:town)
}

test "a drain or a model counts as building just when it appears, and only once in a place" (
  scene: Scene,
  strokes: [Stroke; 5],
) {
  set_time_limit(120s)
  var experiment = Experiment(scene)
  for stroke in strokes {
    experiment.obey(:pick(stroke.tool))
    for click in 0..2 {
      before = copy experiment
      experiment.obey(:press(stroke.at()))
      if stroke.tool is not :drain | :model(_) { continue }

      if experiment.state.world == before.state.world {
        expect experiment.state.changes == before.state.changes
        expect experiment.state.phase == before.state.phase
      } else if stroke.tool == :drain {
        expect click == 0 and experiment.state.changes.drains == before.state.changes.drains + 1
      } else {
        expect click == 0 and experiment.state.changes.is_altered
      }
    }

    experiment.wait(3)
  }
}

test "wherever keeping a tool down would change the ground, so does the shortest tap" (
  scene: Scene,
  strokes: [Stroke; 8],
) {
  set_time_limit(120s)
  var idle = Experiment(scene)
  prepared = copy idle
  idle.step()
  for stroke in strokes {
    var kept_down = copy prepared, tapped = copy prepared
    kept_down.give([:pick(stroke.tool), :press(stroke.at())])
    tapped.make(:stroke(stroke))
    kept_down.step()
    tapped.step()
    expect (tapped.state.world.ground.tank == idle.state.world.ground.tank)
      == (kept_down.state.world.ground.tank == idle.state.world.ground.tank)
  }
}

test "a press of Dig that misses isn't building, so Rebuild still gives back the town" {
  var experiment = Experiment(:town)
  experiment.give([:pick(:dig), :shake])
  experiment.wait_seconds(11)
  experiment.obey(:press(vec2(40, 50)))
  experiment.wait(6)
  experiment.give([:release, :shake, :rebuild])
  expect experiment.names() == ["Town", "Town, already shaken, cut short"]
  expect experiment.state.world == World(:town)
}

test "a tool that's dragged from the air into the ground is building once it gets there" {
  var experiment = Experiment(:town)
  experiment.tap(61, 18)
  experiment.give([:pick(:dig), :press(vec2(40, 50)), :move(vec2(40, 25))])
  experiment.wait(6)
  dug = experiment.state.world.ground.tank
  experiment.give([:release, :shake, :rebuild])
  expect experiment.names() == ["Town, altered, already shaken, cut short"]
  expect experiment.state.world.ground.tank == dug
}

test "a press of any tool gets into the tank's name just when it changes the tank" (
  scene: Scene,
  strokes: [Stroke; 8],
) {
  set_time_limit(120s)
  prepared = Experiment(scene)

  // The last of these takes away the town's tower, and touches no soil.
  for stroke in strokes[..] + [Stroke { tool: :dig, x: 127, y: 200 }] {
    var experiment = copy prepared
    experiment.give([:pick(stroke.tool), :press(stroke.at())])
    expect (experiment.state.changes == Changes {})
      == (experiment.state.world == prepared.state.world)
  }
}

fn Experiment.volcano_columns(self) -> List<Int> {
  @state.world.volcanoes.map(volcano => volcano.column).sorted()
}

test "clay that's poured over a wreck seals the volcanoes under it, and the rest gush again" {
  set_time_limit(4m)
  var wreck = Experiment(:town)
  wreck.give([:shake, :pick(:soil(:clay))])
  wreck.wait_seconds(60)
  expect wreck.volcano_columns() == [32, 49, 72, 89]

  var capped = copy wreck, half_capped = copy wreck
  capped.drag(vec2(0, 34), 120, 10)
  damage = capped.run_trial().damage
  expect damage.liquid_percent == 0 and not damage.had_liquid and damage.volcanoes == 0

  half_capped.drag(vec2(0, 34), 60, 5)
  expect half_capped.volcano_columns() == [72, 89]
  expect half_capped.run_trial().damage.volcanoes == 2
  expect half_capped.volcano_columns() == [72, 89]

  expect wreck.run_trial().damage.volcanoes == 4
}

test "clay that's swapped for clay seals a volcano, which is building though no cell changes" {
  set_time_limit(2m)
  var experiment = Experiment(:town)
  experiment.give([:pick(:soil(:clay)), :set_strength(:violent)])
  for y in [F32(32), 28] { experiment.drag(vec2(0, y), 120, 10) }
  experiment.obey(:shake)
  experiment.wait_seconds(11)
  wreck = experiment.state.world
  experiment.tap(89.5, 27)  // The clay is thicker than the brush here.
  expect experiment.state.world.ground.tank.cells == wreck.ground.tank.cells
  expect experiment.volcano_columns() == [32, 49, 72] and wreck.volcanoes.size == 4

  experiment.give([:shake, :rebuild])
  expect experiment.volcano_columns() == [32, 49, 72]
}
