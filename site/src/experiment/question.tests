import ../commentary { commentary }

// What's been done is noted here from the tank itself, as an onlooker would.
test "a command is one to ask about just when it would lose work, which the board never suggests" (
  scene: Scene,
  strokes: [Stroke; 6],
) {
  set_time_limit(120s)
  var experiment = Experiment(scene)
  var is_altered = false, is_shaken = false, is_built_since = false
  for stroke in strokes {
    before = experiment.state.world
    experiment.make(:stroke(stroke))
    experiment.obey(:pick(:thump))
    if stroke.tool == :thump {
      (is_shaken, is_built_since) = (true, false)
    } else if experiment.state.world != before {
      is_built_since = true
      is_altered = is_altered or stroke.tool is not :drain | :tamp
    }

    expect experiment.would_lose_work(:choose(:town)) == is_altered
    expect experiment.would_lose_work(:rebuild) == (is_shaken and is_built_since)

    // The board speaks of liquid sand before anything else, and digging can leave some.
    is_firm = experiment.state.world.ground.liquid_percent() == 0
    expect commentary(experiment).contains("Rebuild")
      == (is_firm and is_shaken and not is_built_since)
  }
}

test "Bring back is one to ask about just when no row has what was built in an altered tank" {
  set_time_limit(2m)
  asked: List<List<Move>> = [
    [:water(20)],
    [:water(20), :thump(30)],
    [:water(20), :thump(30), :rebuild],
    [:water(20), :whole_quake, :drain(40)],
    [:water(20), :whole_quake, :drain(40), :thump(50)],
    [:water(20), :whole_quake, :drain(40), :thump(50), :rebuild],
    [:water(20), :whole_quake, :rebuild, :drain(50)],
    [:water(20), :whole_quake, :bring_back(2), :drain(50)],
    [:water(20), :thump(30), :drain(40), :rebuild],
    [:whole_quake, :water(30)],
    [:water(20), :thump(30), :whole_quake],
    [:water(20), :thump(30), :whole_quake, :rebuild],
    [:whole_quake, :water(30), :thump(40), :whole_quake],
  ]

  spared: List<List<Move>> = [
    [],
    [:drain(20)],
    [:water(20), :whole_quake],
    [:water(20), :whole_quake, :dig_in_air],
    [:water(20), :whole_quake, :thump(40)],
    [:water(20), :whole_quake, :rebuild],
    [:water(20), :whole_quake, :drain(40), :rebuild],
    [:water(20), :whole_quake, :bring_back(2)],
    [:water(20), :whole_quake, :bring_back(2), :thump(50), :rebuild],
    [:water(20), :whole_quake, :drain(40), :whole_quake],
    [:thump(20), :water(30), :rebuild],
    [:water(20), :whole_quake, :whole_quake],
    [:water(20), :thump(30), :whole_quake, :bring_back(2)],
    [:water(20), :whole_quake, :bring_back(2), :thump(50), :whole_quake],
    [:water(20), :thump(30), :whole_quake, :rebuild, :whole_quake],
  ]

  expect asked.filter(moves => not town_after(moves).would_lose_work(:bring_back(1))) == []
  expect spared.filter(moves => town_after(moves).would_lose_work(:bring_back(1))) == []
  expect town_after([:water(20), :whole_quake, :bring_back(2)]).would_lose_work(:choose(:island))
}

test "Bring back asks about a tank that was thumped before its quake, until a row has it as built" {
  set_time_limit(2m)
  var experiment = watered_town()
  experiment.obey(:pick(:thump))
  experiment.tap(60, 18)
  _ = experiment.run_trial()
  expect experiment.would_lose_work(:bring_back(1))
  experiment.obey(:rebuild)
  expect experiment.would_lose_work(:bring_back(1))

  expect experiment.run_trial().description() == "Town, altered"
  for number in [1, 2] {
    expect not experiment.would_lose_work(:bring_back(number))
    experiment.obey(:bring_back(number))
  }

  experiment.tap(60, 18)
  _ = experiment.run_trial()
  expect not experiment.would_lose_work(:bring_back(1))
}

test "Bring back asks once aftershocks have pushed out the row of the unshaken tank" {
  set_time_limit(4m)
  var experiment = watered_town()
  watered = experiment.state.world
  for quakes in 1..=21 {
    experiment.make(:whole_quake)
    expect experiment.would_lose_work(:bring_back(min(quakes, 2))) == (quakes == 21)
  }

  experiment.obey(:rebuild)
  expect experiment.state.world == watered and experiment.would_lose_work(:bring_back(2))
}

test "Bring back asks about a tank that Undo gave back, just if no row that has it is left" {
  (quakes, has_twin) = each((19, false), (20, false), (20, true))
  var experiment = Experiment(:town)
  experiment.give([:pick(:water), :press(vec2(40, 45))])
  for number in 1..=quakes {
    experiment.give([:shake, if has_twin and number == 1 { :rebuild } else { :choose(:town) }])
  }

  experiment.give([:bring_back(1), :pick(:drain), :press(vec2(54.5, 30)), :shake])
  experiment.wait_seconds(11)
  experiment.obey(:undo)
  expect experiment.state.is_held()
  expect experiment.would_lose_work(:bring_back(2)) == (quakes == 20 and not has_twin)
}

test "Bring back doesn't ask about a tank whose spreading thump is all that Rebuild took from it" {
  var experiment = watered_town()
  experiment.obey(:pick(:thump))
  experiment.tap(60, 18)
  experiment.wait(6)
  experiment.give([:shake, :bring_back(1), :shake, :rebuild])
  expect experiment.trials.all(trial => trial.start.value != experiment.state.world)
  expect not experiment.would_lose_work(:bring_back(1))
}

type MoveOnNotebook = Move where it is not :stroke(_) | :dig_in_air | :whole_quake | :undo

fn without_shaking(take world: World) -> World {
  world.stop_shaking()
  world
}

// The onlooker watches the tank until it's thumped or shaken, and again once it's been built on or
// replaced, and then tries every row's Bring back.
test "whatever is done, Bring back asks just when no row gives the tank as an onlooker saw it built" (
  moves: [MoveOnNotebook; 8],
) {
  set_time_limit(120s)
  var experiment = Experiment(:town)
  experiment.make(:water(40))
  var built = copy experiment, is_watching = true
  for move in moves {
    before = copy experiment
    experiment.make(move)
    if experiment.state.world != before.state.world { is_watching = move is not :thump(_) | :shake }
    experiment.step()
    if is_watching { built = copy experiment }

    is_in_notebook = experiment.trials.any(trial => {
      var back = copy experiment
      back.obey(:bring_back(trial.number))
      back.state.changes == built.state.changes
        and without_shaking(back.state.world) == without_shaking(built.state.world)
    })

    expect experiment.would_lose_work(:bring_back(1)) == not is_in_notebook
  }
}
