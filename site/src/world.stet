// Everything that's in the tank, and how it moves on.
import shading { Vec2 }
import ./ground/flow { flow }
import ./ground/ground { Ground }
import ./ground/ponds { Currents }
import ./ground/seepage { seep }
import ./ground/settling { settle }
import ./ground/slopes { slide }
import ./models { Model, lifts, loads }
import ./rules/tank { is_conserved }
import ./scenes { Scene }
import ./shaking { Quake, Shaking, Strength, Thump, step_seconds }

pub type World {
  pub readonly ground: Ground,
  pub readonly models: List<Model>,
  pub readonly shaking: Shaking = Shaking {},
  currents: Currents = Currents(),
  steps: Int = 0,
}

pub fn World.new(scene: Scene) -> World {
  ground = Ground(scene.tank())
  models = scene.models().map(((kind, point)) => Model(kind, point, ground.profile))
  World { ground, models }
}

pub fn World.shake(edit self, strength: Strength) {
  claim is_conserved(old @ground.tank, @ground.tank)

  @shaking.quake = Quake { strength }
}

pub fn World.thump(edit self, at: Vec2) {
  claim is_conserved(old @ground.tank, @ground.tank)

  @shaking.thumps.push(Thump { at })
}

pub fn World.step(edit self) {
  claim is_conserved(old @ground.tank, @ground.tank)

  @steps += 1
  @shaking.step()
  for edit model in @models { model.step(@ground, step_seconds) }
  @ground.change((edit tank, readings, profile) => {
    seep(edit tank, profile, @steps % 2 == 0)
    settle(edit tank, readings, profile, @shaking)
    flow(edit tank, readings, profile, lifts(@models))
    slide(edit tank, readings, profile)
    @currents.run(edit tank, profile, @shaking.sway())
    for column, load in loads(@models) { tank.set_load(column, load) }
  })
}
