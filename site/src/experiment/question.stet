// Which commands would lose a person's work, and so have to be asked about first.
part of experiment

// Drains and tamping are quickly done again, so a tank that has only those isn't worth a question.
pub fn Experiment.would_lose_work(self, command: Command) -> Bool {
  // Bring back doesn't ask if any row began with the tank as it was built.
  spec built = @as_built()
  claim if command is :bring_back(_) and result {
    every trial in @trials {
      trial.scene != @state.scene or trial.changes != built.1 or trial.start.value != built.0
    }
  }

  match command {
    :rebuild => @state.phase is :built_on(_)
    :choose(_) => @state.changes.is_altered
    :bring_back(_) => @state.changes.is_altered and not @is_in_notebook()
    else => false
  }
}

// Whether a row began with the tank as it was last built or brought back, before any thump or
// quake.
fn Experiment.is_in_notebook(self) -> Bool {
  built = if @state.phase is :disturbed(kept) {
    kept
  } else {
    Blueprint { world: @state.world, changes: @state.changes }
  }

  @trials.any(
    trial => (trial.scene, trial.changes) == (@state.scene, built.changes)
      and trial.start.is_same_but_for_old_thumps(built.world)
  )
}

spec fn command_keeps_question_rules(
  before: Experiment,
  command: Command,
  after: Experiment,
) -> Bool {
  if before.would_lose_work(command) { return true }

  // Unless it's one to ask about, no command loses an altered tank. Bring back may replace one that
  // the notebook has as built, and Undo takes back a press.
  keeps_altered_tank = if before.state.changes.is_altered and not before.undoes(command) {
    if before.brings_back(command) {
      can_give_back(after.trials, before)
    } else {
      after.state.changes.is_altered
    }
  }

  // Nor does Rebuild undo anything but shaking.
  keeps_building = if command is :rebuild {
    after.conserves(before) and after.state.changes.tells_of_same_building(before.state.changes)
  }

  keeps_altered_tank and keeps_building
}

// The tank as it was last built or brought back, before any thump or quake, and its name then.
spec fn Experiment.as_built(self) -> (World, Changes) {
  if @state.phase is :disturbed(kept) {
    (kept.world, kept.changes)
  } else {
    (@state.world, @state.changes)
  }
}

// Bringing back one of these rows would give that tank and its name, to the last grain and drop.
spec fn can_give_back(trials: [Trial], experiment: Experiment) -> Bool {
  (world, changes) = experiment.as_built()
  any trial in trials {
    trial.scene == experiment.state.scene
      and trial.changes == changes
      and trial.start.stilled() == world.stilled()
  }
}
