// Shaking the table, which begins a trial.
part of experiment

pub fn Experiment.can_shake(self) -> Bool { not @state.world.is_quaking() }

fn Experiment.shake(edit self) {
  claim has_rows_after(@trials, old self, :shake)
  claim if old @can_shake() { @has_new_row(old self) }

  if not @can_shake() { return }
  @was_made_to_wait = @is_tool_at_work()
  @let_go()
  @close_trial()
  prove every i, was in old @trials {
    @trials[i].progress == if was.progress == :running { :finished } else { was.progress }
  }

  number = (@trials.last()?.number else 0) + 1
  @trials.push(Trial(number, @state.scene, @strength, @state.changes, @state.world))
  if @trials.size > most_trials { _ = @trials.remove(0) }
  @state.shake(@strength)
}

spec fn command_keeps_quake_rules(before: Experiment, command: Command, after: Experiment) -> Bool {
  (was, now) = (before.state.world, after.state.world)

  // Only replacing the tank stops a quake.
  goes_on = now.is_quaking()
    == (before.starts_quake(command) or (was.is_quaking() and not before.replaces_tank(command)))

  // A quake or a thump starts on the ground as it stood.
  starts_as_it_stood = if before.disturbs(command) {
    now.ground.tank.cells == was.ground.tank.cells
  }

  // What a quake does depends on nothing but that tank and its strength, so it can be repeated.
  is_repeatable = if before.starts_quake(command) {
    now.shaking.quake?.strength == before.strength and identical(now, was.shaken(before.strength))
  }

  goes_on and starts_as_it_stood and is_repeatable
}
