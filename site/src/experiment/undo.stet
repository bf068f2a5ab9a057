// Taking back a press.
part of experiment

// Undo waits for the table to stop, so that sand and water are conserved through every shake.
pub fn Experiment.can_undo(self) -> Bool {
  claim result == @undoes(:undo)

  not @history.presses.is_empty() and not @state.world.is_quaking()
}

fn Experiment.undo(edit self) {
  claim has_rows_after(@trials, old self, :undo)

  if not @can_undo() { return }
  @let_go()
  @close_trial()
  found = @history.take_back() else panic("there's a press to take back")
  @state = found.value
}

spec fn command_keeps_undo_rules(before: Experiment, command: Command, after: Experiment) -> Bool {
  // A press of a building tool keeps the very tank that it found, and counts once it changes that.
  // Presses are forgotten just when the tank is replaced.
  found = Frozen.of(before.state)
  keeps_presses = if before.builds(command, after) {
    after.history.has_counted(found, before.history)
  } else if before.sets_tool_to_work(command) {
    identical(after.history.presses, before.history.presses)
      and identical(after.history.pending, some(found))
  } else if before.replaces_tank(command) {
    after.history.presses.is_empty()
  } else {
    before.undoes(command) or identical(after.history, before.history)
  }

  // Undo gives back the latest of those, and lets go. The tool and the strength stay.
  gives_back_latest = if before.undoes(command) {
    latest = before.history.presses.size - 1
    identical(after.state, before.history.presses[latest].value)
      and identical(after.history.presses[..], before.history.presses[..latest])
      and after.hand?.press is none
      and (after.tool, after.strength) == (before.tool, before.strength)
  } else {
    command is not :undo or identical(after, before)
  }

  keeps_presses and gives_back_latest
}

// However long it lasts, a press counts once, with the tank that it found.
spec fn step_keeps_undo_rules(before: Experiment, after: Experiment) -> Bool {
  if before.builds_in_next_step() and before.history.pending is some(found) {
    after.history.has_counted(found, before.history)
  } else {
    identical(after.history, before.history)
  }
}

spec fn can_come_back(found: TankState, scene: Scene) -> Bool {
  found.scene == scene and not found.world.is_quaking()
}

// Whatever a press built, Undo leaves no trace of it in the tank, its name, Rebuild or the
// question. Nothing calls this. It's here for its claim, which is about two commands in a row.
pub fn undo_leaves_no_trace(before: Experiment, at: Vec2, button: Command) -> ProofOnly<Bool> {
  claim result

  var after = copy before
  after.obey(:press(at))
  has_built = after.state.world.is_built_on_since(before.state.world)
  after.obey(:undo)
  proof_only(
    if has_built {
      after.would_lose_work(button) == before.would_lose_work(button)
        and identical(after, Experiment {
          ..before,
          hand: after.hand,
          probe: after.probe,
          trials: after.trials,
          history: after.history,
        })
    }
  )
}
