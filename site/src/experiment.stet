// A tank that can be shaken, put back as it was, changed and shaken again, with a record of each
// try. This file has the commands, and the words that the rules use for them. Each part has one
// subject's code, and its rules for a command and for a step of time.
import shading { Vec2, vec2 }
import ./history { History }
import ./models { Kind, Pose }
import ./rules/tank { is_conserved }
import ./scenes { Scene }
import ./shaking { Strength }
import ./tank_state { Blueprint, TankState, fits_name }
import ./tools { Hand, Tool }
import ./trial { Changes, Trial }
import ./world { World }

part experiment/hand
part experiment/hold
part experiment/notebook
part experiment/quake
part experiment/question
part experiment/rebuild
part experiment/undo

// `bring_back` has a trial's number.
pub type Command =
  | choose(Scene)
  | bring_back(Int)
  | set_strength(Strength)
  | shake
  | rebuild
  | undo
  | pick(Tool)
  | move(Vec2)
  | press(Vec2)
  | release
  | leave

// Rebuild and Bring back may have nothing to give, so `Experiment.replaces_tank` says if one does.
pub spec fn Command.may_replace_tank(self) -> Bool {
  self is :choose(_) | :bring_back(_) | :rebuild
}

// `probe` is where the magnifier looks, which is the last soil that the hand was over. `ghosts` are
// where the models had ended up when the tank was last rebuilt, or in the trial that it was brought
// back from. `was_made_to_wait` says that the latest quake has refused a press, or made the hand
// let go of a building tool.
pub type Experiment {
  pub readonly state: TankState,
  pub readonly strength: Strength = :strong,
  pub readonly tool: Tool = :thump,
  pub readonly hand: Hand? = none,
  pub readonly probe: Vec2 = vec2(20, 19),
  pub readonly trials: List<Trial> = [],
  pub readonly ghosts: List<(Kind, Pose)> = [],
  pub readonly was_made_to_wait: Bool = false,
  history: History<Frozen<TankState>> = History(),
}
  // No tool is at work during a quake, or while a trial is still being watched.
  claim if @is_tool_at_work() { not @state.world.is_quaking() and are_closed(@trials) }

  // A row's tank fits its name, as the one on the table does, and its table is still.
  claim every trial in @trials {
    fits_name(trial.start.value, trial.scene, trial.changes) and not trial.start.is_quaking()
  }

  // No row waits on a tank that's held.
  claim if @state.is_held() { are_closed(@trials) }

  // Undo never gives back another prepared tank, or a table that's shaking.
  claim every found in @history.presses { can_come_back(found.value, @state.scene) }
  claim if @history.pending is some(found) { can_come_back(found.value, @state.scene) }

  // The notebook has the last 20 trials, numbered in order, and only the newest can still be open.
  claim @trials.size <= 20
  claim every i in 1..@trials.size {
    @trials[i].number == @trials[i - 1].number + 1 and @trials[i - 1].progress != :running
  }

  claim every pub method { keeps_closed_rows(old @trials, @trials) }

// Both tanks have just as much water, sand, clay and gravel.
pub spec fn Experiment.conserves(self, before: Experiment) -> Bool {
  is_conserved(before.state.world.ground.tank, @state.world.ground.tank)
}

// The notebook has no fewer rows, and its numbers haven't started again.
pub spec fn Experiment.keeps_notebook(self, before: Experiment) -> Bool {
  @trials.size >= before.trials.size
    and (before.trials.is_empty() or @trials[0].number >= before.trials[0].number)
}

// It's the same prepared tank, and its name still tells of all that had been done to it.
pub spec fn Experiment.keeps_tank(self, before: Experiment) -> Bool {
  @state.scene == before.state.scene and @state.changes.includes(before.state.changes)
}

// These ask about the commands that a function has given so far.
pub spec fn may_have_replaced_tank() -> Bool {
  any Experiment.obey(_, command) returned _ { command.may_replace_tank() }
}

pub spec fn has_pressed() -> Bool {
  any Experiment.obey(_, command) returned _ { command is :press(_) }
}

// A tool is down, and will change the tank if it's left there.
spec fn Experiment.builds_in_next_step(self) -> Bool {
  @hand is some(hand)
    and hand.press is some(press)
    and @state.world.after_applying(@tool, hand.at, press).is_built_on_since(@state.world)
}

// These say what a command would do to the tank, if it were given now.
spec fn Experiment.starts_quake(self, command: Command) -> Bool {
  command is :shake and not @state.world.is_quaking()
}

spec fn Experiment.brings_back(self, command: Command) -> Bool {
  command is :bring_back(number) and @trial(number) is not none
}

spec fn Experiment.rebuilds(self, command: Command) -> Bool {
  command is :rebuild and @state.blueprint() is not none
}

spec fn Experiment.replaces_tank(self, command: Command) -> Bool {
  command is :choose(_) or @brings_back(command) or @rebuilds(command)
}

spec fn Experiment.undoes(self, command: Command) -> Bool {
  command is :undo and @history.presses.size > 0 and not @state.world.is_quaking()
}

spec fn Experiment.tool_used(self, command: Command) -> Tool? {
  if command is :press(at) and not @refuses(at) { @tool } else { none }
}

spec fn Experiment.disturbs(self, command: Command) -> Bool {
  @starts_quake(command) or @tool_used(command) == :thump
}

spec fn Experiment.sets_tool_to_work(self, command: Command) -> Bool {
  @tool_used(command) is some(tool) and tool != :thump
}

// A press only counts as building if it changes something.
spec fn Experiment.builds(self, command: Command, after: Experiment) -> Bool {
  @sets_tool_to_work(command) and after.state.world.is_built_on_since(@state.world)
}

pub fn Experiment.new(scene: Scene) -> Experiment {
  claim result.is_prepared_as(scene)

  Experiment { state: TankState(scene) }
}

pub fn Experiment.obey(edit self, command: Command) {
  spec replaces_tank = (old self).replaces_tank(command)

  // Sand and water are conserved, unless the tank is replaced, or a building tool is pressed or its
  // press is undone.
  claim @conserves(old self)
    or replaces_tank
    or (old self).undoes(command)
    or (command is :press(_) and old @tool != :thump)

  // During a quake, the only way to other totals is to replace the whole tank.
  claim if old @state.world.is_quaking() and not replaces_tank { @conserves(old self) }

  // Each subject's rules are in its own part.
  claim command_keeps_hand_rules(old self, command, self)
  claim command_keeps_hold_rules(old self, command, self)
  claim command_keeps_notebook_rules(old self, command, self)
  claim command_keeps_quake_rules(old self, command, self)
  claim command_keeps_question_rules(old self, command, self)
  claim command_keeps_rebuild_rules(old self, command, self)
  claim command_keeps_undo_rules(old self, command, self)

  match command {
    :choose(scene) => @choose(scene)
    :bring_back(number) => @bring_back(number)
    :set_strength(strength) => @strength = strength
    :shake => @shake()
    :rebuild => @rebuild()
    :undo => @undo()
    :pick(tool) => (@tool, @hand) = (tool, @hand.map(hand => Hand { at: hand.at }))
    :move(at) => @hand = Hand { at, press: @hand?.press }
    :press(at) => @press(at)
    :release => @let_go()
    :leave => @hand = none
  }

  if command is :move(at) | :press(at) { @look_at(at) }
}

pub fn Experiment.step(edit self) {
  // Sand and water are conserved unless a tool is at work, and always through a quake.
  claim @conserves(old self) or old @is_tool_at_work()
  claim if old @state.world.is_quaking() { @conserves(old self) }

  // Time changes nothing but the tank, the notebook and the presses that Undo can take back.
  claim identical(self, Experiment {
    ..old self,
    state: @state,
    trials: @trials,
    history: @history,
  })

  // Each subject's rules are in its own part.
  claim step_keeps_hand_rules(old self, self)
  claim step_keeps_hold_rules(old self, self)
  claim step_keeps_notebook_rules(old self, self)
  claim step_keeps_rebuild_rules(old self, self)
  claim step_keeps_undo_rules(old self, self)

  if @hand?.press is not none { @use_tool() }
  @state.step()
  if edit @trials.last() is some(trial) and trial.progress == :running { trial.watch(@state.world) }
}
