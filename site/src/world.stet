// Everything that's in the tank, and how it moves on.
import shading { Vec2 }
import ./ground/earthworks
import ./ground/flow { flow }
import ./ground/ground { Ground }
import ./ground/ponds { Currents }
import ./ground/profile { column_at, from_centimeters }
import ./ground/seepage { seep }
import ./ground/settling { settle }
import ./ground/slopes { slide }
import ./models { Kind, Model, Pose }
import ./rules/tank { Tank, cell_count, columns, is_conserved, rows }
import ./scenes { Scene }
import ./shaking { Quake, Shaking, Strength, Thump, step_seconds }
import ./tools { Press, Tool }
import ./volcanoes { Volcano, is_trapped, next_crack }

pub type World {
  pub readonly ground: Ground,
  pub readonly models: List<Model>,
  pub readonly volcanoes: List<Volcano> = [],
  pub readonly shaking: Shaking = Shaking {},
  currents: Currents = Currents(),
  steps: Int = 0,
}
  // Each column always carries just the models that are in the tank now.
  claim carries(@ground.tank, @models)

  // No model is anchored to soil that has gone.
  claim supports(@ground.tank, @models)

spec fn supports(tank: Tank, models: [Model]) -> Bool {
  every model in models {
    not model.left.is_in_air(tank) and not model.right.is_in_air(tank)
  }
}

spec fn carries(tank: Tank, models: [Model]) -> Bool {
  every column in 0..columns {
    tank.loads[column] == models.sum(model => model.load(column))
  }
}

spec fn stand_alike(before: [Model], after: [Model]) -> Bool {
  after.size == before.size and every i, was in before { after[i].stands_like(was) }
}

// Each has kept its place in the soil, or has dropped onto the ground because that soil has gone.
spec fn are_anchored(before: [Model], after: [Model], tank: Tank) -> Bool {
  after.size == before.size and every i, was in before {
    after[i].kind == was.kind
      and identical(after[i].left, was.left.dropped(tank))
      and identical(after[i].right, was.right.dropped(tank))
  }
}

// No volcano is left under clay that the tool laid, and no other tool seals one. None is added.
spec fn seals_only_with_clay(tool: Tool, before: World, after: World) -> Bool {
  are_uncovered(after.volcanoes, before.ground.tank, after.ground.tank)
    and (tool == :soil(:clay) or identical(after.volcanoes, before.volcanoes))
    and every volcano in after.volcanoes {
      any was in before.volcanoes { identical(volcano, was) }
    }
}

// No cell that's above the root of any of these volcanoes has gained clay.
spec fn are_uncovered(volcanoes: [Volcano], before: Tank, after: Tank) -> Bool {
  every volcano in volcanoes {
    every at in 0..cell_count {
      if at / rows == volcano.column and at % rows > volcano.row {
        not earthworks.gains_clay(before, after, at)
      }
    }
  }
}

// All the rest of the ground follows from its cells and its models.
proof fn same_ground(before: World, after: World) {
  require after.ground.tank.cells == before.ground.tank.cells
  require identical(after.models, before.models)
  claim identical(after.ground, before.ground)
}

pub fn World.new(scene: Scene) -> World {
  var ground = Ground(scene.tank())
  models =
    scene.models().map(((kind, point)) => Model(kind, point, ground.profile).dropped(ground.tank))
  reload(edit ground, models)
  World { ground, models }
}

pub fn World.shake(edit self, strength: Strength) {
  claim is_conserved(old @ground.tank, @ground.tank)
  claim stand_alike(old @models, @models)
  claim @shaking.quake?.strength == strength

  @shaking.quake = Quake { strength }
  for edit model in @models { model.start = model.pose(@ground.profile) }
  reload(edit @ground, @models)
}

pub fn World.thump(edit self, at: Vec2) {
  claim is_conserved(old @ground.tank, @ground.tank)
  claim identical(@models, old @models)

  @shaking.thumps.push(Thump { at })
}

pub fn World.is_quaking(self) -> Bool { @shaking.quake is not none }

pub fn World.poses(self) -> List<(Kind, Pose)> {
  @models.map(model => (model.kind, model.pose(@ground.profile)))
}

// The same world in every way, except that nothing is shaking it.
pub spec fn World.stilled(self) -> World { World { ..self, shaking: Shaking {} } }

// Whether a tool has touched any soil or water, added or taken away a model, or sealed a volcano.
// Clay that's swapped for clay can seal one, and leave every cell as it was. Time changes cells
// too, so `before` has to be from the same step.
pub fn World.is_built_on_since(self, before: World) -> Bool {
  @ground.tank.cells != before.ground.tank.cells
    or @models.size != before.models.size
    or @volcanoes.size != before.volcanoes.size
}

pub fn World.stop_shaking(edit self) { @shaking = Shaking {} }

// They're alike in every way, except for the rest of a thump that's spreading, which Rebuild stops.
// A thump that has only just landed does count, since it has left no other mark yet.
pub fn World.is_same_but_for_old_thumps(self, other: World) -> Bool {
  claim if result { @stilled() == other.stilled() }
  claim if self == other { result }

  World { ..self, shaking: other.shaking } == other
    and @shaking.has_new_thump() == other.shaking.has_new_thump()
}

pub fn World.step(edit self) {
  claim is_conserved(old @ground.tank, @ground.tank)
  claim if @is_quaking() { old @is_quaking() }

  // A model only sinks or floats through the soil where that's liquid.
  claim @models.size == old @models.size
  claim every i, was in old @models {
    (identical(@models[i].left, was.left.dropped(@ground.tank))
        or was.is_loose(was.left, old @ground))
      and (identical(@models[i].right, was.right.dropped(@ground.tank))
        or was.is_loose(was.right, old @ground))
  }

  // However hard it's shaken, a tank with no liquid in it holds every model fast.
  claim old @ground.has_liquid() or are_anchored(old @models, @models, @ground.tank)

  // A volcano stays where it began, and only begins in liquid sand that's under clay.
  claim every volcano in @volcanoes {
    is_trapped(old @ground, volcano.root())
      or any was in old @volcanoes { was.root() == volcano.root() }
  }

  @steps += 1
  @shaking.step()
  for edit model in @models { model.step(@ground, @shaking.quake_force(), step_seconds) }
  spec stepped = @models
  prove every i, was in old @models {
    (identical(stepped[i].left, was.left) or was.is_loose(was.left, old @ground))
      and (identical(stepped[i].right, was.right) or was.is_loose(was.right, old @ground))
  }

  @volcanoes.retain(volcano => volcano.has_clay(@ground.tank))
  if next_crack(@ground, @volcanoes, @models) is some(volcano) { @volcanoes.push(volcano) }

  lifts = List.filled_by(columns, column => lift(@models, @volcanoes, column))
  @ground.change((edit tank, readings, profile) => {
    seep(edit tank, profile, @steps % 2 == 0)
    settle(edit tank, readings, profile, @shaking)
    flow(edit tank, readings, profile, lifts)
    for edit volcano in @volcanoes { volcano.step(edit tank, profile) }
    slide(edit tank, readings, profile)
    @currents.run(edit tank, profile, @shaking.sway())
    stand_models(edit tank, edit @models)
  })

  prove are_anchored(stepped, @models, @ground.tank)
}

fn reload(edit ground: Ground, models: [Model]) {
  ground.change((edit tank, _, _) => set_loads(edit tank, models))
}

fn stand_models(edit tank: Tank, edit models: List<Model>) {
  claim carries(tank, models) and supports(tank, models)
  claim tank.cells == old tank.cells
  claim models.size == old models.size
  claim every i, was in old models { identical(models[i], was.dropped(tank)) }
  claim are_anchored(old models, models, tank)

  for edit model in models { model = model.dropped(tank) }
  set_loads(edit tank, models)
}

fn set_loads(edit tank: Tank, models: [Model]) {
  claim carries(tank, models)
  claim tank.cells == old tank.cells

  for column in 0..columns {
    tank.set_load(column, models.sum(model => model.load(column)))
  }
}

fn lift(models: [Model], volcanoes: [Volcano], column: Int) -> Int {
  by_pipes = models.sum(model => model.lift(column))
  from_centimeters(by_pipes + volcanoes.sum(volcano => volcano.lift(column)))
}

pub fn World.has_room_for(self, tool: Tool, at: Vec2) -> Bool {
  match tool {
    :drain => earthworks.has_room_for_drain(@ground.tank, at.x)
    :model(kind) => @placed(kind, at) is not none
    :thump | :tamp | :soil(_) | :water | :dig => true
  }
}

// Does what a tool does as it's pressed. One that's meant to be kept down starts work at once,
// since a tap can be over before the next step.
pub fn World.press(edit self, tool: Tool, at: Vec2) -> Press {
  claim @is_quaking() == old @is_quaking()
  claim if tool == :thump {
    identical(@ground, old @ground) and identical(@models, old @models)
  }

  // It may add a model or take some away, but it only moves one by taking away its soil.
  claim every i, model in @models {
    (tool is :model(_) and i == old @models.size) or any was in old @models {
      identical(model, was) or identical(model, was.dropped(@ground.tank))
    }
  }

  claim seals_only_with_clay(tool, old self, self)
  claim if tool != :thump and not @is_built_on_since(old self) { identical(self, old self) }

  press: Press = if at.y < @ground.profile.surface(column_at(at.x)) { :in_ground } else { :in_air }
  match tool {
    :thump => @thump(at)
    :drain => {
      @ground.change((edit tank, _, profile) => {
        earthworks.sink_drain(edit tank, profile, at.x)
        stand_models(edit tank, edit @models)
      })

      prove if not @is_built_on_since(old self) { identical(@models, old @models) }
    }
    :dig => {
      @models.retain(model => not model.covers(at, @ground.profile))
      reload(edit @ground, @models)
      @apply(tool, at, press)
    }
    :model(kind) => if @placed(kind, at) is some(model) {
      @models.push(model.dropped(@ground.tank))
      reload(edit @ground, @models)
    }
    :tamp | :soil(_) | :water => @apply(tool, at, press)
  }

  prove if tool is :drain | :dig and not @is_built_on_since(old self) {
    identical(@ground, old @ground)
  } by {
    same_ground(old self, self)
  }

  press
}

// The model that a press here would add, unless another is in the way.
pub fn World.placed(self, kind: Kind, at: Vec2) -> Model? {
  model = Model(kind, at, @ground.profile)
  if @models.any(other => other.overlaps(model, @ground.profile)) { none } else { model }
}

// Does what a tool does at each step while it's down.
pub fn World.apply(edit self, tool: Tool, at: Vec2, press: Press) {
  claim @is_quaking() == old @is_quaking()
  claim @models.size == old @models.size
  claim every i, was in old @models { identical(@models[i], was.dropped(@ground.tank)) }
  claim if tool is :thump | :drain | :model(_) { not @is_built_on_since(old self) }
  claim seals_only_with_clay(tool, old self, self)

  // A tool that builds nothing leaves no trace at all.
  claim if not @is_built_on_since(old self) { identical(self, old self) }

  @ground.change((edit tank, _, profile) => {
    match (tool, press) {
      (:soil(material), _) => {
        laid = match press {
          :in_air => earthworks.pour(edit tank, profile, material, at)
          :in_ground => earthworks.paint(edit tank, profile, material, at)
        }

        if material == :clay { @volcanoes.retain(volcano => not volcano.is_under_any(laid)) }
      }
      (:water, :in_air) => earthworks.pour_water(edit tank, profile, at)
      (:water, :in_ground) => earthworks.soak(edit tank, profile, at)
      (:tamp, _) => earthworks.tamp(edit tank, profile, at.x)
      (:dig, _) => earthworks.dig(edit tank, profile, at)
      (:thump | :drain | :model(_), _) => {}
    }

    stand_models(edit tank, edit @models)
  })

  prove if not @is_built_on_since(old self) {
    identical(@ground, old @ground) and identical(@models, old @models)
  } by {
    same_ground(old self, self)
  }
}

pub spec fn World.after_applying(self, tool: Tool, at: Vec2, press: Press) -> World {
  var world = self
  world.apply(tool, at, press)
  world
}

pub spec fn World.shaken(self, strength: Strength) -> World {
  var world = self
  world.shake(strength)
  world
}

pub spec fn World.stepped(self) -> World {
  var world = self
  world.step()
  world
}
