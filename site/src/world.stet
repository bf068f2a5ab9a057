// Everything that's in the tank, and how it moves on.
import ./ground/ground { Ground }
import ./ground/seepage { seep }
import ./rules/tank { is_conserved }
import ./scenes { Scene }

pub type World { pub readonly ground: Ground, steps: Int = 0 }

pub fn World.new(scene: Scene) -> World { World { ground: Ground(scene.tank()) } }

pub fn World.step(edit self) {
  claim is_conserved(old @ground.tank, @ground.tank)

  @steps += 1
  var tank = @ground.tank
  seep(edit tank, @ground.profile, @steps % 2 == 0)
  @ground = Ground(tank)
}
