import ../commentary { commentary }
import ../helpers { contents }
import ../rules/tank { place }

test "whatever is built, a quake conserves it and leaves no gap in any column" (
  scene: Scene,
  strokes: [Stroke; 5],
) {
  set_time_limit(120s)
  var experiment = Experiment(scene)
  for stroke in strokes {
    experiment.obey(:pick(stroke.tool))
    experiment.obey(:press(stroke.at()))
    experiment.wait(6)
  }

  experiment.obey(:release)
  before = contents(experiment.state.world)
  for command in [Command.set_strength(:violent), :shake, :pick(:thump), :press(vec2(60, 20))] {
    experiment.obey(command)
  }

  experiment.wait(30)
  expect contents(experiment.state.world) == before
  for column, count in experiment.state.world.ground.profile.soil_rows {
    expect experiment.state.world.ground.tank.cells[place(column, 0)..place(column, count)].all(
      cell => cell.grains > 0
    )
  }
}

test "an empty tank can be shaken" {
  var experiment = Experiment(:empty)
  expect experiment.run_trial().strains.all(strain => strain == 0)
}

test "the damage hardly depends on how long the tank stood before the quake" {
  var prompt = Experiment(:town), late = Experiment(:town)
  late.wait(601)
  (first, second) = (prompt.run_trial().damage, late.run_trial().damage)
  expect (first.sinking() - second.sinking()).abs() < 0.1
    and (first.tilt() - second.tilt()).abs() < 0.5
  expect (first.pipe_rise() - second.pipe_rise()).abs() < 0.1
    and first.volcanoes == second.volcanoes
}

test "no pipe rises in a dry tank, even as a trench caves in on it" {
  var experiment = Experiment(:dry_town)
  experiment.give([:pick(:dig), :press(vec2(40, 3))])
  experiment.wait(90)
  expect figures(experiment.run_trial()) == "0% 1.2 cm 1° 0.0 cm 0"
}

test "the riverbed's row has all of its sinking, though little of its sand stays liquid for long" {
  var experiment = Experiment(:riverbed)
  expect figures(experiment.run_trial()) == "23% 5.5 cm 16° 11.6 cm 2"
}

fn Experiment.says_to_wait(self) -> Bool {
  commentary(self).starts_with("Wait until the table stops")
}

test "a drain that's pressed in a quake only moves the magnifier" {
  var experiment = Experiment(:town)
  experiment.give([:pick(:drain), :shake])
  experiment.wait_seconds(1)
  experiment.tap(54, 20)
  experiment.tap(68, 20)
  expect experiment.totals() == (16_544, 13_357)
  expect not experiment.state.world.ground.tank.cells.any(cell => cell.has(:gravel))
  expect experiment.says_to_wait() and experiment.probe == vec2(68, 20)

  experiment.wait_seconds(30)
  expect experiment.totals() == (16_544, 13_357) and not experiment.says_to_wait()
  expect experiment.names() == ["Town"] and figures(experiment.trials[0]) == plain_figures
}

test "a tamper that's pressed in a quake does nothing until it's pressed again" {
  var experiment = Experiment(:town)
  experiment.give([:pick(:tamp), :shake])
  experiment.wait_seconds(5)
  experiment.obey(:press(vec2(61, 30)))
  for _ in 5..31 {
    experiment.obey(:move(vec2(61, 30)))
    experiment.wait_seconds(1)
    expect experiment.totals() == (16_544, 13_357)
  }

  expect experiment.names() == ["Town"] and figures(experiment.trials[0]) == plain_figures
  experiment.give([:release, :press(vec2(61, 30))])
  experiment.wait_seconds(1)
  expect experiment.totals().1 < 13_357
}

test "water that's being poured stops when a quake starts, and doesn't start again" {
  var experiment = watered_town()
  poured = experiment.totals()
  expect poured.1 > 13_357

  experiment.obey(:shake)
  experiment.wait_seconds(15)
  expect experiment.totals() == poured
}

test "the board says to wait once this quake has stopped a tool, unless Thump is in hand" {
  var experiment = Experiment(:town)
  experiment.give([:pick(:dig), :shake])
  expect commentary(experiment).starts_with("Shaking settles")
  experiment.tap(30, 20)
  expect experiment.says_to_wait()
  experiment.obey(:pick(:thump))
  expect not experiment.says_to_wait()

  experiment.give([:pick(:dig), :rebuild])
  expect not experiment.says_to_wait()
  experiment.obey(:shake)
  expect not experiment.says_to_wait()
  experiment.give([:choose(:island), :press(vec2(30, 20)), :shake])
  expect experiment.says_to_wait()
}
