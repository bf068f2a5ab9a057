import ../commentary { commentary }

test "a tank that's rebuilt or brought back is held until it's thumped, altered or shaken" {
  var experiment = watered_town()
  watered = experiment.state.world
  experiment.give([:shake, each(Command.rebuild, Command.bring_back(1))])
  experiment.give([:set_strength(:gentle), :rebuild, :pick(:thump)])
  expect commentary(experiment).starts_with("This tank is held")

  // The house has no room, and Dig is down in the air.
  experiment.give([:pick(:model(:house)), :press(vec2(61, 30)), :pick(:dig), :press(vec2(90, 54))])
  experiment.wait_seconds(1)
  expect experiment.state.world == watered and commentary(experiment).starts_with("Drag to dig")

  ending: List<Command> = each(
    [Command.move(vec2(90, 25))],
    [Command.pick(:model(:tree)), :press(vec2(33, 30))],
    [Command.pick(:soil(:clay)), :press(vec2(30, 12))],
    [Command.pick(:thump), :press(vec2(30, 20))],
    [Command.shake],
    [Command.choose(:town)],
  )

  experiment.give(ending)
  experiment.step()
  experiment.obey(:pick(:thump))
  before = experiment.state.world
  experiment.step()
  expect experiment.state.world != before and not commentary(experiment).contains("held")
}

test "the board explains the tool in hand while a tank is held, even one that's liquid and gushing" {
  var experiment = Experiment(:town)
  experiment.obey(:shake)
  experiment.wait_seconds(11)
  experiment.give([:shake, :bring_back(2), :pick(:drain)])
  expect experiment.state.world.volcanoes.any(volcano => volcano.is_gushing())
  expect commentary(experiment).starts_with("Press to sink a shaft of gravel")
  experiment.tap(110.5, 30)
  experiment.obey(:pick(:tamp))
  expect commentary(experiment).starts_with("Hold and drag to pack the sand")
  experiment.tap(10, 30)
  experiment.obey(:pick(:thump))
  expect commentary(experiment).starts_with("This tank is held")
}

test "two drains in a rebuilt town do as much after a wait as they do in a fresh one" {
  set_time_limit(2m)
  var experiment = Experiment(:town)
  expect figures(experiment.run_trial()) == plain_figures
  experiment.obey(:rebuild)
  experiment.sink_two_drains()
  expect experiment.totals() == (15_712, 13_272)
  experiment.wait_seconds(20)
  expect figures(experiment.run_trial()) == "33% 4.0 cm 8° 2.8 cm 2"
  expect experiment.names() == ["Town", "Town, 2 drains"]
}

// The water is still seeping a second later, and goes on for a long time.
fn watered_dry_town() -> Experiment {
  var experiment = Experiment(:dry_town)
  experiment.obey(:pick(:water))
  experiment.drag(vec2(0.5, 25), 119.5, 3)
  experiment.wait_seconds(1)
  experiment
}

fn liquid_and_rise(trial: Trial) -> (Int, Text) {
  (trial.damage.liquid_percent, trial.damage.pipe_rise().to_fixed(1))
}

test "a rebuilt tank repeats its row after a wait, even if it was watered and that was undone" {
  set_time_limit(4m)
  var experiment = watered_dry_town()
  first = experiment.run_trial()
  expect liquid_and_rise(first) == (24, "2.7")
  experiment.give([:rebuild, :pick(:thump)])
  expect commentary(experiment).starts_with("This tank is held")
  experiment.wait_seconds(20)
  expect repeats(experiment.run_trial(), first)

  experiment.give([:rebuild, :pick(:water), :press(vec2(60, 45))])
  experiment.wait(6)
  experiment.give([:release, :pick(:thump)])
  poured = experiment.state.world.ground.tank
  experiment.step()
  expect experiment.state.world.ground.tank != poured
    and not commentary(experiment).contains("held")

  experiment.obey(:undo)
  experiment.wait_seconds(20)
  expect repeats(experiment.run_trial(), first)
}

test "a drain or tamping helps a seeping tank just as much, however long the pupil takes" {
  set_time_limit(4m)
  (tool, at, name, liquid, rise) = each(
    (Tool.drain, vec2(110.5, 30), "Dry town, altered, 1 drain", 18, "2.2"),
    (Tool.tamp, vec2(61, 30), "Dry town, altered, tamped", 20, "0.4"),
  )

  var experiment = watered_dry_town()
  _ = experiment.run_trial()
  for (button, seconds) in [(Command.rebuild, 20), (:bring_back(1), 0), (:bring_back(1), 20)] {
    experiment.obey(button)
    experiment.wait_seconds(seconds)
    experiment.give([:pick(tool), :press(at)])
    experiment.wait_seconds(1)
    experiment.obey(:release)
    experiment.wait_seconds(seconds)
    trial = experiment.run_trial()
    expect trial.description() == name and liquid_and_rise(trial) == (liquid, Text(rise))
    expect repeats(trial, experiment.trials[1])
  }
}

fn Experiment.try_remedy(edit self, stroke: Stroke, is_undone: Bool) {
  @give([:pick(stroke.tool), :press(stroke.at())])
  @wait(2)
  @obey(if is_undone { :undo } else { :release })
}

// The new row, as far as its second sample.
fn Experiment.start_trial(edit self) -> Trial? {
  @obey(:shake)
  @wait(13)
  @trials.last()
}

// The strokes leave the ground on the move, and the pupil may also take a remedy back.
test "after Rebuild or Bring back, only the drains and tamping decide the next row, and no wait" (
  scene: Scene,
  strokes: [Stroke; 3],
  is_rebuilt: Bool,
  remedies: [(Bool, u8, Bool); 3],
) {
  set_time_limit(120s)
  var prompt = Experiment(scene)
  for stroke in strokes {
    prompt.give([:pick(stroke.tool), :press(stroke.at())])
    prompt.step()
  }

  prompt.give([:shake, if is_rebuilt { :rebuild } else { :bring_back(1) }])
  var slow = copy prompt
  for (is_drain, x, is_undone) in remedies {
    stroke = Stroke { tool: if is_drain { :drain } else { :tamp }, x, y: 160 }
    slow.wait(3)
    prompt.try_remedy(stroke, is_undone)
    slow.try_remedy(stroke, is_undone)
  }

  slow.wait(3)
  expect slow.start_trial() == prompt.start_trial()
}
