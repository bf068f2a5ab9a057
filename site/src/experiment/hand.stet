// What the hand does with a tool, and how that gets into the tank's name.
part of experiment

fn Experiment.press(edit self, at: Vec2) {
  claim has_rows_after(@trials, old self, :press(at))

  @hand = Hand { at }
  if @state.world.is_quaking() and @tool != :thump {
    @was_made_to_wait = true
    return
  }

  if not @state.world.has_room_for(@tool, at) { return }

  if @state.world.is_quaking() { @mark_trial_thumped() } else { @close_trial() }
  if @tool != :thump { @history.begin_press(Frozen.of(@state)) }
  @use_tool()
}

// A press and each step of time that it lasts both work the tool through this.
fn Experiment.use_tool(edit self) {
  proved require @tool == :thump or (not @state.world.is_quaking() and are_closed(@trials))

  if edit @hand is some(hand) and @state.use_tool(@tool, edit hand) { @history.count_press() }
}

fn Experiment.let_go(edit self) {
  if edit @hand is some(hand) { hand.press = none }
}

pub fn Experiment.look_at(edit self, point: Vec2) {
  if @state.world.ground.profile.cell_at(point) is not none { @probe = point }
}

// Thump does all that it does as it's pressed.
pub fn Experiment.is_tool_at_work(self) -> Bool { @tool != :thump and @hand?.press is not none }

spec fn command_keeps_hand_rules(before: Experiment, command: Command, after: Experiment) -> Bool {
  (was, now) = (before.state, after.state)
  is_other_tank = before.replaces_tank(command) or before.undoes(command)
  (disturbs, sets_tool_to_work) = (before.disturbs(command), before.sets_tool_to_work(command))

  // A refused press leaves the tank, the notebook and Rebuild as they were, and works no tool.
  refusal_changes_nothing = if command is :press(at) and before.refuses(at) {
    identical(after, Experiment {
      ..before,
      hand: Hand { at },
      probe: after.probe,
      was_made_to_wait: after.was_made_to_wait,
    })
  }

  // Any other press of a building tool sets it to work, and no other command does.
  only_press_starts_tool = if sets_tool_to_work {
    after.is_tool_at_work()
  } else {
    before.is_tool_at_work() or not after.is_tool_at_work()
  }

  // Nothing touches the tank that's on the table but a quake or a press that's accepted.
  leaves_tank_alone =
    is_other_tank or disturbs or sets_tool_to_work or identical(now.world, was.world)

  // The tank's name tells of all that's been done to it, and of nothing else.
  name = if before.builds(command, after) {
    was.changes.after_building_with(before.tool)
  } else {
    Changes { ..was.changes, is_shaken: was.changes.is_shaken or disturbs }
  }

  names_tank = is_other_tank or now.changes == name

  refusal_changes_nothing and only_press_starts_tool and leaves_tank_alone and names_tank
}

spec fn step_keeps_hand_rules(before: Experiment, after: Experiment) -> Bool {
  (was, now) = (before.state.changes, after.state.changes)

  // A tool that's down gets into the tank's name just when it changes the tank.
  names_tank = now
    == if before.builds_in_next_step() { was.after_building_with(before.tool) } else { was }

  // However long it lasts, one press sinks one drain.
  names_tank and now.drains == was.drains
}

spec fn Experiment.refuses(self, at: Vec2) -> Bool {
  (@state.world.is_quaking() and @tool != :thump) or not @state.world.has_room_for(@tool, at)
}
