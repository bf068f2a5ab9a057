// Everything that's in the tank, and how it moves on.
import shading { Vec2 }
import ./ground/flow { flow }
import ./ground/ground { Ground }
import ./ground/ponds { Currents }
import ./ground/profile { from_centimeters }
import ./ground/seepage { seep }
import ./ground/settling { settle }
import ./ground/slopes { slide }
import ./models { Model }
import ./rules/tank { columns, is_conserved }
import ./scenes { Scene }
import ./shaking { Quake, Shaking, Strength, Thump, step_seconds }
import ./volcanoes { Volcano, next_crack }

pub type World {
  pub readonly ground: Ground,
  pub readonly models: List<Model>,
  pub readonly volcanoes: List<Volcano> = [],
  pub readonly shaking: Shaking = Shaking {},
  currents: Currents = Currents(),
  steps: Int = 0,
}

pub fn World.new(scene: Scene) -> World {
  ground = Ground(scene.tank())
  models = scene.models().map(((kind, point)) => Model(kind, point, ground.profile))
  World { ground, models }
}

pub fn World.shake(edit self, strength: Strength) {
  claim is_conserved(old @ground.tank, @ground.tank)

  @shaking.quake = Quake { strength }
}

pub fn World.thump(edit self, at: Vec2) {
  claim is_conserved(old @ground.tank, @ground.tank)

  @shaking.thumps.push(Thump { at })
}

pub fn World.step(edit self) {
  claim is_conserved(old @ground.tank, @ground.tank)

  @steps += 1
  @shaking.step()
  for edit model in @models { model.step(@ground, @shaking.quake_force(), step_seconds) }
  if next_crack(@ground, @volcanoes, @models) is some(volcano) { @volcanoes.push(volcano) }

  loads = List.filled_by(columns, column => @load(column))
  lifts = List.filled_by(columns, column => @lift(column))
  @ground.change((edit tank, readings, profile) => {
    seep(edit tank, profile, @steps % 2 == 0)
    settle(edit tank, readings, profile, @shaking)
    flow(edit tank, readings, profile, lifts)
    for edit volcano in @volcanoes { volcano.step(edit tank, profile) }
    slide(edit tank, readings, profile)
    @currents.run(edit tank, profile, @shaking.sway())
    for column, load in loads { tank.set_load(column, load) }
  })
}

fn World.load(self, column: Int) -> Int {
  from_centimeters(@models.sum(model => model.load(column)))
}

fn World.lift(self, column: Int) -> Int {
  by_pipes = @models.sum(model => model.lift(column))
  from_centimeters(by_pipes + @volcanoes.sum(volcano => volcano.lift(column)))
}
