// The three ways to replace the tank: Rebuild, Bring back and choosing a prepared one.
part of experiment

pub fn Experiment.can_rebuild(self) -> Bool { @state.can_rebuild() }

fn Experiment.rebuild(edit self) {
  claim has_rows_after(@trials, old self, :rebuild)

  if not @can_rebuild() { return }
  @let_go()
  @close_trial()
  @ghosts = @state.world.poses()
  @history = History()
  @state.rebuild()
}

fn Experiment.bring_back(edit self, number: Int) {
  claim has_rows_after(@trials, old self, :bring_back(number))

  trial = @trial(number) else return
  @close_trial()
  self = Experiment {
    state: TankState.brought_back(trial),
    strength: trial.strength,
    tool: @tool,
    trials: @trials,
    ghosts: trial.poses,
  }
}

fn Experiment.choose(edit self, scene: Scene) {
  claim has_rows_after(@trials, old self, :choose(scene))

  @close_trial()
  self = Experiment { ..Experiment(scene), strength: @strength, tool: @tool, trials: @trials }
}

spec fn command_keeps_rebuild_rules(
  before: Experiment,
  command: Command,
  after: Experiment,
) -> Bool {
  (was, now) = (before.state, after.state)
  is_other_tank = before.replaces_tank(command) or before.undoes(command)

  // The first thump or quake since the tank was built on keeps it, just as it was, for Rebuild.
  keeps_blueprint = if before.disturbs(command) and not was.is_disturbed() {
    identical(now.blueprint(), some(Blueprint { world: was.world, changes: was.changes }))
  } else {
    is_other_tank or identical(now.blueprint(), was.blueprint())
  }

  // The tank then counts as disturbed until a press builds on it.
  notes_disturbance = is_other_tank
    or now.is_disturbed()
      == (before.disturbs(command) or (was.is_disturbed() and not before.builds(command, after)))

  // Rebuild gives back that very tank, under the name that it had, and with its table still.
  gives_blueprint = if command is :rebuild {
    if was.blueprint() is some(kept) {
      identical(now.world, kept.world.stilled())
        and now.changes == kept.changes
        and now.blueprint() is none
    } else {
      identical(after, before)
    }
  }

  // Bring back gives the very tank that the row's quake began with, under the name that it had.
  gives_rows_tank = if command is :bring_back(number) {
    if before.trial(number) is some(row) {
      identical(now.world, row.start.value)
        and (now.scene, now.changes, after.strength) == (row.scene, row.changes, row.strength)
        and identical(after.ghosts, row.poses)
        and after.hand is none
        and now.blueprint() is none
    } else {
      identical(after, before)
    }
  }

  // Choosing a prepared tank gives a fresh one, and only Bring back can also change which it is.
  gives_prepared_tank = if command is :choose(scene) {
    after.is_prepared_as(scene)
  } else {
    before.brings_back(command) or now.scene == was.scene
  }

  keeps_blueprint
    and notes_disturbance
    and gives_blueprint
    and gives_rows_tank
    and gives_prepared_tank
}

// Time doesn't change what Rebuild brings back. A tool that's down is noted just when it builds.
spec fn step_keeps_rebuild_rules(before: Experiment, after: Experiment) -> Bool {
  (was, now) = (before.state, after.state)
  now.scene == was.scene
    and identical(now.blueprint(), was.blueprint())
    and now.is_disturbed() == (was.is_disturbed() and not before.builds_in_next_step())
}

spec fn Experiment.is_prepared_as(self, scene: Scene) -> Bool {
  @state.scene == scene
    and identical(@state.world, World(scene))
    and @state.changes == Changes {}
    and @state.phase is :undisturbed
    and @history.presses.is_empty()
}
