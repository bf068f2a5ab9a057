// The record of one quake, for comparing with another.
import math { tau }
import ./models { Kind, Pose }
import ./scenes { Scene }
import ./shaking { Strength, steps_per_second }
import ./tools { Tool }
import ./world { World }

pub const longest_trial_seconds = 30
pub const samples_per_second = 5

// What's been done to a tank since it was prepared.
pub data Changes {
  drains: Size = 0,
  is_tamped: Bool = false,
  is_altered: Bool = false,
  is_shaken: Bool = false,
}

pub fn Changes.add(edit self, tool: Tool) {
  match tool {
    :thump => @is_shaken = true
    :drain => @drains += 1
    :tamp => @is_tamped = true
    :soil(_) | :water | :dig | :model(_) => @is_altered = true
  }
}

pub spec fn Changes.after_building_with(self, tool: Tool) -> Changes {
  Changes {
    ..self,
    drains: @drains + if tool == :drain { 1 } else { 0 },
    is_tamped: @is_tamped or tool == :tamp,
    is_altered: @is_altered or tool is :soil(_) | :water | :dig | :model(_),
  }
}

pub spec fn Changes.includes(self, earlier: Changes) -> Bool {
  @drains >= earlier.drains
    and (@is_tamped or not earlier.is_tamped)
    and (@is_altered or not earlier.is_altered)
    and (@is_shaken or not earlier.is_shaken)
}

pub spec fn Changes.tells_of_same_building(self, other: Changes) -> Bool {
  self == Changes { ..other, is_shaken: @is_shaken }
}

// The worst that's happened to one model. Only a building sinks or tilts, and only a pipe rises.
// Lengths are in centimeters, and `tilt` is in degrees. `across` is to the nearest centimeter.
pub data ModelDamage { kind: Kind, across: Int, sinking: F32 = 0, tilt: F32 = 0, rise: F32 = 0 }

// Each of these is the worst that the trial has seen. `liquid_percent` is rounded down, so it can
// be 0 though `had_liquid`. `models` are in the order that they were put in the tank.
pub data Damage {
  liquid_percent: Int = 0,
  had_liquid: Bool = false,
  volcanoes: Int = 0,
  models: List<ModelDamage>,
}

fn Damage.new(world: World) -> Damage {
  Damage {
    models: world.models.map(model => ModelDamage {
      kind: model.kind,
      across: model.start.at.x.round().to_int_clamped(),
    }),
  }
}

pub fn Damage.sinking(self) -> F32 {
  claim is_greatest(result, @models.map(model => model.sinking))

  greatest(@models.map(model => model.sinking))
}

pub fn Damage.tilt(self) -> F32 {
  claim is_greatest(result, @models.map(model => model.tilt))

  greatest(@models.map(model => model.tilt))
}

pub fn Damage.pipe_rise(self) -> F32 {
  claim is_greatest(result, @models.map(model => model.rise))

  greatest(@models.map(model => model.rise))
}

// A row that has no such models shows 0.
spec fn is_greatest(most: F32, figures: [F32]) -> Bool {
  most >= 0
    and (most == 0 or any figure in figures { figure == most })
    and every figure in figures { not (figure > most) }
}

fn greatest(figures: [F32]) -> F32 {
  claim is_greatest(result, figures)

  var most: F32 = 0
  for figure in figures {
    if figure > most { most = figure }
  }

  most
}

// `changes` were made before the quake, and `is_thumped` says that the glass was thumped during it.
// `start` is the tank as it stood when the quake began, and `poses` are where the trial has left
// its models. `strains` has samples of the share of the sand's weight that the water carried.
pub data Trial {
  number: Int,
  scene: Scene,
  strength: Strength,
  changes: Changes,
  start: Frozen<World>,
  poses: List<(Kind, Pose)>,
  is_thumped: Bool = false,
  progress: Progress = :running,
  steps: Int = 0,
  damage: Damage,
  strains: List<F32> = [],
}

pub type Progress = running | finished | cut_short

// A blank row, for a quake that's about to begin.
pub fn Trial.new(
  number: Int,
  scene: Scene,
  strength: Strength,
  changes: Changes,
  world: World,
) -> Trial {
  Trial {
    number,
    scene,
    strength,
    changes,
    start: Frozen.of(world),
    poses: world.poses(),
    damage: Damage(world),
  }
}

pub spec fn Trial.is_blank_for(
  self,
  scene: Scene,
  strength: Strength,
  changes: Changes,
  world: World,
) -> Bool {
  identical(self, Trial {
    number: @number,
    scene,
    strength,
    changes,
    start: Frozen.of(world),
    poses: world.poses(),
    damage: Damage(world),
  })
}

// Both rows have the same number, and the same words for their tank and their quake.
pub spec fn Trial.is_named_like(self, other: Trial) -> Bool {
  (@number, @scene, @strength, @changes, @is_thumped)
      == (other.number, other.scene, other.strength, other.changes, other.is_thumped)
    and (@progress == :cut_short) == (other.progress == :cut_short)
}

// Notes one more step. A trial is finished once the table is still and the ground is firm again.
pub fn Trial.watch(edit self, world: World) {
  // Each sample for the chart also notes the most sand that's been liquid.
  claim @damage.liquid_percent
    == if @strains.size > old @strains.size {
      max(old @damage.liquid_percent, world.ground.liquid_percent())
    } else {
      old @damage.liquid_percent
    }

  // It also notes whether there was any, however little.
  claim @damage.had_liquid
    == (old @damage.had_liquid or (@strains.size > old @strains.size and world.ground.has_liquid()))

  // For 30 seconds, a row stays open while the table shakes or any sand is liquid.
  claim if old @steps < 1800 and (world.is_quaking() or world.ground.has_liquid()) {
    @progress == old @progress
  }

  if @steps % (steps_per_second / samples_per_second) == 0 {
    @strains.push(world.ground.average_strain())
    @damage.measure(world)
    is_calm = not world.is_quaking() and not world.ground.has_liquid()
    if is_calm or @steps >= longest_trial_seconds * steps_per_second { @progress = :finished }
  }

  @poses = world.poses()
  @steps += 1
}

pub spec fn Trial.after_watching(self, world: World) -> Trial {
  var trial = self
  trial.watch(world)
  trial
}

// Ends a trial's measuring before it has finished by itself. It's only cut short if the table is
// still shaking, since nearly all the damage is done by the time that the table stops.
pub fn Trial.close(edit self, world: World) {
  @progress = if world.is_quaking() { :cut_short } else { :finished }
}

fn Damage.measure(edit self, world: World) {
  @liquid_percent = max(@liquid_percent, world.ground.liquid_percent())
  if world.ground.has_liquid() { @had_liquid = true }
  @volcanoes = max(@volcanoes, world.volcanoes.count(volcano => volcano.is_gushing()))

  // No model comes or goes while a row is open.
  for i, model in world.models {
    @models[i].measure(model.start, model.pose(world.ground.profile))
  }
}

fn ModelDamage.measure(edit self, start: Pose, pose: Pose) {
  if @kind == :pipe { @rise = max(@rise, pose.at.y - start.at.y) }
  if @kind is :house | :tower {
    @sinking = max(@sinking, start.at.y - pose.at.y)
    @tilt = max(@tilt, (pose.tilt - start.tilt).abs() * 360 / tau)
  }
}

// The tank as it was for this trial, as in "Town, 2 drains, tamped".
pub fn Trial.description(self) -> Text {
  var text: Text = @scene.title
  if @changes.is_altered { text.add(", altered") }
  if @changes.drains > 0 { text.add(", {@changes.drains.with_noun("drain", "drains")}") }
  if @changes.is_tamped { text.add(", tamped") }
  if @changes.is_shaken { text.add(", already shaken") }
  if @is_thumped { text.add(", thumped") }
  if @progress == :cut_short { text.add(", cut short") }
  text
}
