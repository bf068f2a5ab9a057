import ../comparison { Comparison, compare, first_partner, texts }

test "the notebook keeps its last 20 rows, as they stood, and goes on counting" {
  var experiment = Experiment(:town), all = List<Trial>()
  for number in 1..=23 {
    experiment.give([:choose(Scene.all[number % 3]), :shake])
    experiment.wait(2)
    experiment.obey(:rebuild)
    all.push(experiment.trials.last() else panic("it was just shaken"))
    expect experiment.trials == all[max(number - 20, 0)..]
  }

  expect experiment.trials.map(trial => trial.number) == List.filled_by(20, i => i + 4)
}

test "the first press after the table stops closes the row as it stood, and then takes effect" {
  (tool, at) = each((Tool.dig, vec2(26, 8)), (Tool.thump, vec2(26, 8)), (Tool.tamp, vec2(66, 30)))
  var experiment = Experiment(:town)
  experiment.obey(:shake)
  experiment.wait_seconds(12)
  noted = experiment.trials[0]
  expect noted.progress == :running and figures(noted) == "49% 5.6 cm 14° 12.0 cm 4"

  var untouched = copy experiment
  experiment.give([:pick(tool), :press(at)])
  experiment.wait_seconds(1)
  untouched.wait_seconds(1)
  expect experiment.state.world.ground.tank != untouched.state.world.ground.tank
  expect (experiment.state.world.ground.profile.surface(26) < 15) == (tool == :dig)

  experiment.obey(:release)
  experiment.wait_seconds(18)
  expect experiment.trials[0].damage == noted.damage
  expect experiment.trials[0].strains == noted.strains and experiment.names() == ["Town"]
}

test "a row that's closed at the very moment that the table stops isn't cut short" {
  var experiment = Experiment(:town)
  experiment.give([:pick(:dig), :shake])
  experiment.wait_for_table()
  experiment.tap(26, 8)
  expect experiment.trials[0].progress == :finished
}

test "a row says once that it was thumped during its quake, and the next row doesn't" {
  var experiment = Experiment(:town)
  experiment.give([:set_strength(:gentle), :shake])
  for seconds in [2, 1] {
    experiment.wait_seconds(seconds)
    experiment.tap(61, 18)
  }

  experiment.wait_seconds(2)
  expect experiment.names() == ["Town, thumped"] and experiment.trials[0].damage.liquid_percent > 0
  experiment.obey(:rebuild)
  expect figures(experiment.run_trial()).starts_with("0% 0.0 cm")
  expect experiment.names() == ["Town, thumped, cut short", "Town"]
}

test "a row says thumped after already shaken, and an aftershock's row doesn't inherit it" {
  var experiment = Experiment(:town)
  experiment.tap(61, 18)
  experiment.obey(:shake)
  experiment.tap(61, 18)
  experiment.wait_seconds(10)
  experiment.obey(:shake)
  expect experiment.names() == ["Town, already shaken, thumped", "Town, already shaken"]
}

fn Experiment.second_beside_first(self) -> Comparison {
  compare(@trials, 2, 1) else panic("there are two trials")
}

test "drains in a wreck aren't a fair test" {
  set_time_limit(2m)
  var experiment = Experiment(:town)
  first = experiment.run_trial()
  experiment.wait_seconds(1)
  experiment.sink_two_drains()
  second = experiment.run_trial()
  expect first_partner(second, experiment.trials) == 1
  comparison = experiment.second_beside_first()
  expect comparison.differences == [:drains, :shaken] and comparison.is_unfair()
  expect texts(second.damage, first.damage)[2].starts_with("Tower at 61 | 6.0 cm, 14° | 0.5 cm")
}

test "a second pipe at 40 and a house that was taken away have no partners" {
  set_time_limit(2m)
  var experiment = Experiment(:town)
  first = experiment.run_trial()
  experiment.obey(:rebuild)
  for (tool, at) in [(Tool.model(:pipe), vec2(40, 8)), (Tool.dig, vec2(101, 33))] {
    experiment.give([:pick(tool), :press(at)])
    experiment.wait(6)
  }

  second = experiment.run_trial()
  expect first_partner(second, experiment.trials) == 1
  expect first_partner(first, experiment.trials) is none
  comparison = experiment.second_beside_first()
  expect comparison.differences == [:altered] and not comparison.is_unfair()

  shown = texts(second.damage, first.damage)
  expect shown.size == 8
  expect shown[1] == "Pipe at 40 | 11.9 cm | 11.7 cm | 0.2 cm less"
  expect shown[2] == "Pipe at 40 | — | 0.3 cm | "
  expect shown[5] == "House at 101 | 4.1 cm, 4° | — | "
}
