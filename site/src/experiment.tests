import ./helpers { contents }
import ./rules/tank { place }

fn Experiment.wait(edit self, steps: Int) {
  for _ in 0..steps { @step() }
}

fn Experiment.run_trial(edit self) -> Trial {
  @obey(:shake)
  while @trials[@trials.size - 1].progress == :running { @step() }
  @trials[@trials.size - 1]
}

test "a rebuilt tank suffers the same damage from the same quake, and less once it has drains" {
  var experiment = Experiment(:town)
  first = experiment.run_trial()
  expect first.damage.sinking > 4 and first.damage.pipe_rise > 8 and first.damage.volcanoes == 4

  experiment.obey(:rebuild)
  expect experiment.ghosts[3].1.at.y < 23
  expect experiment.run_trial().damage == first.damage

  experiment.obey(:rebuild)
  experiment.obey(:pick(:drain))
  for x in [12, 30, 50, 72, 91, 109] { experiment.obey(:press(vec2(F32(x), 30))) }
  third = experiment.run_trial()
  expect (third.number, third.description()) == (3, "Town, 6 drains")
  expect third.damage.sinking < 2 and third.damage.pipe_rise < 2 and third.damage.volcanoes == 0
}

test "one rebuilding undoes a thump and a quake, and keeps what was built before them" {
  var experiment = Experiment(:town)
  for command in [Command.pick(:tamp), :press(vec2(30, 30)), :release, :pick(:thump)] {
    experiment.obey(command)
  }

  built = experiment.world.ground.tank
  experiment.obey(:press(vec2(80, 20)))
  experiment.wait(60)
  experiment.obey(:shake)
  experiment.wait(60)
  experiment.obey(:rebuild)
  expect experiment.world.ground.tank == built
  expect experiment.trials[0].description() == "Town, tamped, already shaken, cut short"
  expect experiment.can_shake() and not experiment.can_rebuild()
}

test "a tank that was built on in the middle of a quake is rebuilt without the quake" {
  var experiment = Experiment(:town)
  experiment.obey(:shake)
  for tool in [Tool.drain, :thump] {
    experiment.obey(:pick(tool))
    experiment.obey(:press(vec2(30, 20)))
  }

  experiment.obey(:rebuild)
  expect experiment.world.ground.tank.cells[place(30, 5)].has(:gravel)
  expect experiment.can_shake() and not experiment.can_rebuild()
}

test "the damage hardly depends on how long the tank stood before the quake" {
  var prompt = Experiment(:town), late = Experiment(:town)
  late.wait(601)
  (first, second) = (prompt.run_trial().damage, late.run_trial().damage)
  expect (first.sinking - second.sinking).abs() < 0.1 and (first.tilt - second.tilt).abs() < 0.5
  expect (first.pipe_rise - second.pipe_rise).abs() < 0.1 and first.volcanoes == second.volcanoes
}

test "an empty tank can be shaken" {
  var experiment = Experiment(:empty)
  expect experiment.run_trial().strains.all(strain => strain == 0)
}

// The places run from well outside the tank on one side to well outside it on the other.
data Stroke { tool: Tool, x: u8, y: u8 }

test "whatever is built, a quake conserves it and leaves no gap in any column" (
  scene: Scene,
  strokes: [Stroke; 5],
) {
  set_time_limit(120s)
  var experiment = Experiment(scene)
  for stroke in strokes {
    experiment.obey(:pick(stroke.tool))
    experiment.obey(:press(vec2(F32(stroke.x) * 0.6 - 15, F32(stroke.y) * 0.25 - 10)))
    experiment.wait(6)
  }

  experiment.obey(:release)
  before = contents(experiment.world)
  for command in [Command.set_strength(:violent), :shake, :pick(:thump), :press(vec2(60, 20))] {
    experiment.obey(command)
  }

  experiment.wait(30)
  expect contents(experiment.world) == before
  for column, count in experiment.world.ground.profile.soil_rows {
    expect experiment.world.ground.tank.cells[place(column, 0)..place(column, count)].all(
      cell => cell.grains > 0
    )
  }
}
