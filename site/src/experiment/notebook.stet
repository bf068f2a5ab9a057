// The notebook, which has a row for each of the last 20 trials.
part of experiment

const most_trials = 20

pub fn Experiment.trial(self, number: Int) -> Trial? {
  claim if result is some(found) {
    found.number == number and any row in @trials { identical(row, found) }
  } else {
    every row in @trials { row.number != number }
  }

  @trials.first_where(trial => trial.number == number)
}

fn Experiment.close_trial(edit self) {
  claim are_closed(@trials)

  if edit @trials.last() is some(trial) and trial.progress == :running { trial.close(@state.world) }
}

fn Experiment.mark_trial_thumped(edit self) {
  if edit @trials.last() is some(trial) and trial.progress == :running { trial.is_thumped = true }
}

spec fn command_keeps_notebook_rules(
  before: Experiment,
  command: Command,
  after: Experiment,
) -> Bool {
  // Each quake gets a blank row, which is named for the tank as it stood just before.
  starts_quake = before.starts_quake(command)
  adds_row = after.trials.size == min(before.trials.size + if starts_quake { 1 } else { 0 }, 20)
    and if starts_quake { after.has_new_row(before) }

  // All that a command can do to an open row is to mark it as thumped, or to close it.
  keeps_rows = has_rows_after(after.trials, before, command)

  // A press or Undo leaves each trial's figures and its line as they stood, and cuts none short.
  keeps_figures = if command is :press(_) | :undo {
    after.trials.size == before.trials.size and every i, was in before.trials {
      identical(after.trials[i].damage, was.damage)
        and identical(after.trials[i].strains, was.strains)
        and (after.trials[i].progress == :cut_short) == (was.progress == :cut_short)
    }
  }

  // During a quake, a trial that goes on watching a world that a command changed is marked thumped.
  is_untouched = identical(after.state.world, before.state.world)
  marks_thump = if before.state.world.is_quaking() and not is_untouched {
    every trial in after.trials { trial.progress != :running or trial.is_thumped }
  }

  // Once the table is still, no command changes the world and leaves a trial watching it.
  stops_watching = after.state.world.is_quaking() or is_untouched or are_closed(after.trials)

  adds_row and keeps_rows and keeps_figures and marks_thump and stops_watching
}

spec fn step_keeps_notebook_rules(before: Experiment, after: Experiment) -> Bool {
  after.trials.size == before.trials.size and every i, was in before.trials {
    // A trial that's closed stays as it is. While one is open, each step follows from the tank and
    // that row alone, so it can be repeated. Either keeps its name.
    after.trials[i].is_named_like(was)
      and if was.progress == :running {
        identical(after.state.world, before.state.world.stepped())
          and identical(after.trials[i], was.after_watching(after.state.world))
      } else {
        identical(after.trials[i], was)
      }
  }
}

spec fn Experiment.has_new_row(self, before: Experiment) -> Bool {
  @trials.last() is some(row)
    and row.number == (before.trials.last()?.number else 0) + 1
    and row.is_blank_for(
      before.state.scene, before.strength, before.state.changes, before.state.world,
    )
}

spec fn has_rows_after(trials: [Trial], before: Experiment, command: Command) -> Bool {
  lost = if before.starts_quake(command) and before.trials.size == 20 { 1 } else { 0 }
  every i in lost..before.trials.size {
    was = before.trials[i]
    identical(
      trials[i - lost],
      if was.progress == :running { before.row_after(was, command) } else { was },
    )
  }
}

spec fn Experiment.row_after(self, row: Trial, command: Command) -> Trial {
  replaces_tank = @replaces_tank(command)
  is_pressed = @tool_used(command) is not none
  if @state.world.is_quaking() {
    Trial {
      ..row,
      is_thumped: row.is_thumped or is_pressed,
      progress: if replaces_tank { :cut_short } else { :running },
    }
  } else {
    is_closed = replaces_tank or is_pressed or command is :shake or @undoes(command)
    Trial { ..row, progress: if is_closed { :finished } else { :running } }
  }
}

// A closed row is never changed. Only the oldest can be lost, when a full notebook gets a new one.
spec fn keeps_closed_rows(before: [Trial], after: [Trial]) -> Bool {
  is_oldest_lost = before.size == 20 and after.size == 20 and after[19].number > before[19].number
  lost = if is_oldest_lost { 1 } else { 0 }
  after.size >= before.size and every i in lost..before.size {
    before[i].progress == :running or identical(after[i - lost], before[i])
  }
}

spec fn are_closed(trials: [Trial]) -> Bool {
  every trial in trials { trial.progress != :running }
}
