// Everything that's in the tank, and how it moves on.
import ./ground/ground { Ground }
import ./scenes { Scene }

pub type World { pub readonly ground: Ground }

pub fn World.new(scene: Scene) -> World { World { ground: Ground(scene.tank()) } }
