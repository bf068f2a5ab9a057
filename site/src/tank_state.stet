// The tank that's on the table: what's in it, its name, and what Rebuild would put back. Undo keeps
// all of that as one value. Two kinds of thing are done to a tank. A thump or a quake disturbs it,
// and any other tool builds on it.
import ./rules/tank { is_conserved }
import ./scenes { Scene }
import ./shaking { Strength }
import ./tools { Hand, Tool }
import ./trial { Changes, Trial }
import ./world { World }

// A tank as it was last built, just before something disturbed it.
pub data Blueprint { world: World, changes: Changes }

// Each case that has a blueprint has something to rebuild.
pub type Phase =
  | held                  // Time stands still, since it's been rebuilt or brought back.
  | undisturbed           // Time runs, but nothing has disturbed it since it was put on the table.
  | disturbed(Blueprint)  // It's been disturbed since it was last built on.
  | built_on(Blueprint)   // It's been built on since it was last disturbed.

pub type TankState {
  pub readonly scene: Scene,
  pub readonly world: World,
  pub readonly changes: Changes = Changes {},
  pub readonly phase: Phase = :undisturbed,
}
  // From a thump or a quake until it's next built on, the tank has just as much of everything as
  // before, and its name only differs in whether it's been shaken.
  claim if @world.is_quaking() { @phase is :disturbed(_) }
  claim if @phase is :disturbed(kept) { is_conserved(kept.world.ground.tank, @world.ground.tank) }
  claim if @phase is :disturbed(kept) { @changes.tells_of_same_building(kept.changes) }

  // A tank whose name tells of no building has just what the teacher put in it.
  claim fits_name(@world, @scene, @changes)
  claim if @phase is :disturbed(kept) | :built_on(kept) {
    fits_name(kept.world, @scene, kept.changes)
  }

pub spec fn fits_name(world: World, scene: Scene, changes: Changes) -> Bool {
  changes.drains > 0
    or changes.is_tamped
    or changes.is_altered
    or is_conserved(scene.tank(), world.ground.tank)
}

pub fn TankState.new(scene: Scene) -> TankState { TankState { scene, world: World(scene) } }

// The tank that a trial's quake began with.
pub fn TankState.brought_back(trial: Trial) -> TankState {
  proved require fits_name(trial.start.value, trial.scene, trial.changes)
  proved require not trial.start.is_quaking()

  TankState { scene: trial.scene, world: trial.start.value, changes: trial.changes, phase: :held }
}

pub fn TankState.is_held(self) -> Bool { @phase is :held }

pub spec fn TankState.is_disturbed(self) -> Bool { @phase is :disturbed(_) }

pub spec fn TankState.blueprint(self) -> Blueprint? {
  if @phase is :disturbed(kept) | :built_on(kept) { kept } else { none }
}

// Time stands still for a held tank, since fresh ground goes on seeping, and a wait would change
// what its quake does.
pub fn TankState.step(edit self) {
  if not @is_held() { @world.step() }
}

pub fn TankState.shake(edit self, strength: Strength) {
  @disturb()
  @world.shake(strength)
}

// Presses the tool, or works it for one more step if it's already down. Returns true if that built.
pub fn TankState.use_tool(edit self, tool: Tool, edit hand: Hand) -> Bool {
  proved require tool == :thump or not @world.is_quaking()

  if tool == :thump and hand.press is none { @disturb() }
  before = @world
  if hand.press is some(press) {
    @world.apply(tool, hand.at, press)
  } else {
    hand.press = @world.press(tool, hand.at)
  }

  if not @world.is_built_on_since(before) { return false }
  @changes.add(tool)
  @phase = match replace(edit @phase, :undisturbed) {
    :held if not tool.alters() => :held
    :held | :undisturbed => :undisturbed
    :disturbed(kept) | :built_on(kept) => :built_on(kept)
  }

  true
}

// This keeps the tank for Rebuild, and ends any hold. An aftershock doesn't replace the blueprint,
// so one rebuilding undoes any number of shakes.
fn TankState.disturb(edit self) {
  if @phase is not :disturbed(_) {
    @phase = :disturbed(Blueprint { world: @world, changes: @changes })
  }

  @changes.is_shaken = true
}

pub fn TankState.can_rebuild(self) -> Bool { @phase is :disturbed(_) | :built_on(_) }

pub fn TankState.rebuild(edit self) {
  proved require @can_rebuild()

  if replace(edit @phase, :held) is :disturbed(kept) | :built_on(kept) {
    (@world, @changes) = (kept.world, kept.changes)
  }

  @world.stop_shaking()
}
