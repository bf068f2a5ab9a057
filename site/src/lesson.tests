import ./helpers { contents }

test "each of the lesson's trials shows what the teacher says that it does" {
  set_time_limit(8m)
  var lesson = Lesson(repeats: true), experiment = Experiment(:empty), before = List<Int>()
  while experiment.trials.size < 7 {
    was_quaking = experiment.state.world.is_quaking()
    lesson.step(edit experiment)
    if experiment.state.world.is_quaking() and not was_quaking {
      before = contents(experiment.state.world)
    }

    experiment.step()

    // Not a grain or a drop is lost.
    if was_quaking and experiment.can_shake() { expect contents(experiment.state.world) == before }
  }

  expect experiment.trials.map(trial => trial.description()).join("; ")
    == "Town; Town, 6 drains; Town, tamped; Dry town; Riverbed; Island; Town"
  [plain, drained, tamped, dry, riverbed, island, _] =
    experiment.trials.map(trial => trial.damage) else panic("there are seven")
  expect plain.sinking() > 4 and plain.pipe_rise() > 8 and plain.volcanoes > 2
  expect drained.sinking() < plain.sinking() / 3 and drained.volcanoes == 0
  expect tamped.liquid_percent < plain.liquid_percent / 2
  expect dry.liquid_percent == 0 and dry.sinking() > 0.5
  expect riverbed.tilt() > 15
  expect island.liquid_percent > 30 and island.volcanoes == 0
}
