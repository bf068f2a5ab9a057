// A tank that's rebuilt or brought back is held, which means that time stands still for it.
// TankState's phase does that, and these are its rules.
part of experiment

spec fn command_keeps_hold_rules(before: Experiment, command: Command, after: Experiment) -> Bool {
  if before.undoes(command) { return true }

  // The hold lasts until the tank is thumped, shaken, altered or replaced.
  drains_or_tamps = before.tool_used(command) is some(:drain | :tamp)
  starts_hold = before.rebuilds(command) or before.brings_back(command)
  ends_hold = command is :choose(_)
    or before.disturbs(command)
    or (before.builds(command, after) and not drains_or_tamps)
  lasts = after.state.is_held() == (starts_hold or (before.state.is_held() and not ends_hold))

  // Until then, only a drain or the tamper changes anything in it.
  stays_still = if after.state.is_held() and not (starts_hold or drains_or_tamps) {
    identical(after.state.world, before.state.world)
  }

  lasts and stays_still
}

spec fn step_keeps_hold_rules(before: Experiment, after: Experiment) -> Bool {
  // A tool that's down ends the hold when it builds, unless it's the tamper.
  builds = before.builds_in_next_step()
  lasts = after.state.is_held() == (before.state.is_held() and (before.tool == :tamp or not builds))

  // Nothing moves in a tank that's held, except what the tamper packs.
  stays_still = if after.state.is_held() and not builds { identical(after, before) }
  only_tool_works = if after.state.is_held()
      and before.hand is some(hand)
      and hand.press is some(press) {
    identical(after.state.world, before.state.world.after_applying(before.tool, hand.at, press))
  }

  lasts and stays_still and only_tool_works
}

// After Rebuild or Bring back, a pupil may sink drains, tamp and undo, in any order and with any
// steps of time between, which are none here. Time then changes nothing at all, unless the tamper
// is down, so no wait can change the next row. Nothing calls this. It's here for its claim.
pub fn waiting_changes_nothing(
  before: Experiment,
  button: Command,
  commands: [Command?],
) -> ProofOnly<Bool> {
  claim result

  is_bringing_back = button is :bring_back(number) and before.trial(number) is not none
  is_rebuilding = button is :rebuild and before.can_rebuild()
  if not (is_bringing_back or is_rebuilding) { return proof_only(true) }

  var after = copy before
  after.obey(button)
  for next in commands {
    invariant after.state.is_held()
      and (after.tool is :drain | :tamp or not after.is_tool_at_work())
    invariant every found in after.history.presses { found.is_held() }
    invariant if after.history.pending is some(found) { found.is_held() }

    match next {
      none => after.step()
      some(:choose(_) | :shake) => {}
      some(:press(_)) if after.tool is not :drain | :tamp => {}
      some(command) => after.obey(command)
    }
  }

  var later = copy after
  later.step()
  proof_only((after.tool == :tamp and after.is_tool_at_work()) or identical(later, after))
}
