import ../rules/tank { place }

test "a rebuilt tank suffers the same damage from the same quake, and less once it has drains" {
  var experiment = Experiment(:town)
  first = experiment.run_trial()
  expect first.damage.sinking() > 4 and first.damage.pipe_rise() > 8 and first.damage.volcanoes == 4

  experiment.obey(:rebuild)
  expect experiment.ghosts[3].1.at.y < 23
  expect experiment.run_trial().damage == first.damage

  experiment.obey(:rebuild)
  experiment.obey(:pick(:drain))
  for x in [12, 30, 50, 72, 91, 109] { experiment.obey(:press(vec2(F32(x), 30))) }
  third = experiment.run_trial()
  expect (third.number, third.description()) == (3, "Town, 6 drains")
  expect third.damage.sinking() < 2 and third.damage.pipe_rise() < 2 and third.damage.volcanoes == 0
}

test "one rebuilding undoes a thump and a quake, and keeps what was built before them" {
  var experiment = Experiment(:town)
  for command in [Command.pick(:tamp), :press(vec2(30, 30)), :release, :pick(:thump)] {
    experiment.obey(command)
  }

  built = experiment.state.world.ground.tank
  experiment.obey(:press(vec2(80, 20)))
  experiment.wait(60)
  experiment.obey(:shake)
  experiment.wait(60)
  experiment.obey(:rebuild)
  expect experiment.state.world.ground.tank == built
  expect experiment.trials[0].description() == "Town, tamped, already shaken, cut short"
  expect experiment.can_shake() and not experiment.can_rebuild()
}

test "a tank that was built on in the middle of a thump is rebuilt without any shaking" {
  var experiment = Experiment(:town)
  for tool in [Tool.thump, :drain] {
    experiment.obey(:pick(tool))
    experiment.obey(:press(vec2(30, 20)))
  }

  experiment.give([:shake, :rebuild])
  expect experiment.state.world.ground.tank.cells[place(30, 5)].has(:gravel)
  expect experiment.state.world.shaking.thumps.is_empty()
  expect experiment.can_shake() and not experiment.can_rebuild()
}

test "Rebuild gives back whatever was built, however it was thumped and shaken afterward" (
  scene: Scene,
  strokes: [Stroke; 3],
  thumps: [(u8, u8); 2],
  is_thumped_first: Bool,
) {
  set_time_limit(120s)
  var experiment = Experiment(scene)
  for stroke in strokes.filter(stroke => stroke.tool != :thump) {
    experiment.give([:pick(stroke.tool), :press(stroke.at())])
    experiment.wait(2)
  }

  experiment.obey(:pick(:thump))
  (built, changes) = (experiment.state.world, experiment.state.changes)
  for (x, y) in thumps {
    if not is_thumped_first { experiment.obey(:shake) }
    experiment.obey(:press(Stroke { tool: :thump, x, y }.at()))
    experiment.wait(3)
    experiment.obey(:shake)
  }

  experiment.obey(:rebuild)
  expect experiment.state.world == built and experiment.state.changes == changes
}

test "Rebuild undoes building on a wreck, unless the wreck has been shaken again since" {
  is_shaken_again = each(false, true)
  var experiment = Experiment(:town)
  experiment.obey(:shake)
  experiment.wait_seconds(11)
  experiment.obey(:pick(:drain))
  experiment.tap(30, 30)
  wreck = experiment.state.world
  if is_shaken_again { experiment.obey(:shake) }
  experiment.wait(5)
  experiment.obey(:rebuild)
  expect experiment.state.world == if is_shaken_again { wreck } else { World(:town) }

  experiment.obey(:shake)
  expect experiment.names().last()
    == if is_shaken_again { "Town, 1 drain, already shaken" } else { "Town" }
}

test "a tool that's down through Rebuild doesn't go on to work on the rebuilt tank" {
  var experiment = Experiment(:town)
  experiment.tap(61, 18)
  experiment.give([:pick(each(Tool.dig, Tool.tamp)), :press(vec2(26, 8)), :rebuild])
  experiment.wait_seconds(1)
  experiment.give([:release, :shake])
  expect experiment.names() == ["Town"]
  expect experiment.totals() == (16_544, 13_357)
}

test "Bring back gives a row's tank, its name, its quake and its outlines, and nothing to rebuild" {
  set_time_limit(2m)
  var experiment = Experiment(:town)
  experiment.sink_two_drains()
  built = experiment.state.world
  first = experiment.run_trial()
  left = experiment.state.world.poses()
  experiment.wait_seconds(1)

  experiment.give([:choose(:island), :set_strength(:violent), :shake, :bring_back(1)])
  expect experiment.state.world == built and experiment.ghosts == left and left != built.poses()
  expect (experiment.state.scene, experiment.strength) == (:town, :strong)
  expect experiment.can_shake() and not experiment.can_rebuild()
  expect repeats(experiment.run_trial(), first)
  expect experiment.names() == ["Town, 2 drains", "Island, cut short", "Town, 2 drains"]
}

test "a wreck that's brought back repeats its row after a wait, and Rebuild then gives that wreck" {
  set_time_limit(2m)
  var experiment = Experiment(:town)
  experiment.obey(:shake)
  experiment.wait_seconds(31)
  experiment.sink_two_drains()
  wreck = experiment.state.world
  second = experiment.run_trial()
  expect second.damage.models[3].sinking.to_fixed(1) == "0.5"

  experiment.give([:choose(:dry_town), :bring_back(2)])
  expect experiment.totals().0 == 15_700
  experiment.wait_seconds(20)
  expect repeats(experiment.run_trial(), second)
  expect experiment.names()[2] == "Town, 2 drains, already shaken"

  experiment.obey(:rebuild)
  expect experiment.state.world == wreck
}

test "an open row's own tank can be brought back, which closes the row or cuts it short" {
  (seconds, name) = each((4, "Town, 2 drains, cut short"), (12, "Town, 2 drains"))
  var experiment = Experiment(:town)
  experiment.sink_two_drains()
  built = experiment.state.world
  experiment.obey(:shake)
  experiment.wait_seconds(seconds)
  (open, left) = (experiment.trials[0], experiment.state.world.poses())
  experiment.obey(:bring_back(1))
  expect open.progress == :running and experiment.names() == [name]
  expect experiment.state.world == built and experiment.ghosts == left

  closed = experiment.trials[0]
  expect closed.progress != :running and closed.damage == open.damage
  again = experiment.run_trial()
  expect again.strains[..closed.strains.size] == closed.strains[..]
  expect experiment.trials[0] == closed
}

test "a tool that's down through Bring back doesn't go on to work on that tank" {
  var experiment = Experiment(:town)
  experiment.give([:shake, :rebuild, :pick(:dig), :press(vec2(90, 54)), :bring_back(1)])
  experiment.obey(:move(vec2(26, 8)))
  experiment.wait(5)
  expect experiment.state.world == World(:town) and experiment.state.is_held()
}

test "a row that has dropped out of the notebook can't be brought back" {
  var experiment = Experiment(:town)
  for _ in 0..20 { experiment.give([:shake, :rebuild]) }
  experiment.obey(:shake)
  before = copy experiment
  experiment.obey(:bring_back(each(1, 22)))
  expect experiment == before
}

// The quake may begin while a thump is still spreading, or while a tool is down.
test "whatever was done to a tank, it repeats its row when it's brought back, after any wait" (
  scene: Scene,
  strength: Strength,
  strokes: [Stroke; 3],
  waits: u8,
) {
  set_time_limit(120s)
  var experiment = Experiment(scene)
  for stroke in strokes {
    experiment.give([:pick(stroke.tool), :press(stroke.at())])
    experiment.step()
  }

  experiment.give([:set_strength(strength), :shake])
  experiment.wait(13)
  shaken = experiment.state.world
  experiment.give([:choose(:island), :set_strength(:gentle), :bring_back(1)])
  experiment.wait(waits)
  experiment.obey(:shake)
  experiment.wait(13)
  expect experiment.state.world == shaken
  experiment.obey(:rebuild)
  expect repeats(experiment.trials[1], experiment.trials[0])
}
