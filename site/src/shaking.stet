// What shakes the ground: the table's earthquakes, and thumps on the glass.
import shading { Vec2, exp, sin, smoothstep }

pub const steps_per_second = 60
pub const step_seconds: F32 = 1.0 / 60.0
const quake_seconds: F32 = 10
pub const thump_seconds: F32 = 1

pub table Strength | title: Str | force: F32 {
  gentle           | "Gentle"   | 0.05
  strong           | "Strong"   | 1
  violent          | "Violent"  | 2.2
}

// Nothing in a quake is random, so the same one can be repeated. `age` is in seconds.
pub data Quake { strength: Strength, age: F32 = 0 }

// A quake builds up, and then dies away.
fn Quake.force(self) -> F32 {
  @strength.force * smoothstep(-0.2, 2.5, @age) * smoothstep(quake_seconds, 6, @age)
}

pub data Thump { at: Vec2, age: F32 = 0 }

// A thump spreads as a ring.
pub fn Thump.radius(self) -> F32 { @age * 30 }

pub fn Thump.force_at(self, point: Vec2) -> F32 {
  from_ring = ((point - @at).length() - @radius()) / 5
  14 * exp(-from_ring * from_ring) * smoothstep(thump_seconds, 0, @age).powi(2)
}

pub data Shaking { quake: Quake? = none, thumps: List<Thump> = [] }

pub fn Shaking.step(edit self) {
  claim if old @quake is none { @quake is none }

  if edit @quake is some(quake) { quake.age += step_seconds }
  if @quake is some(quake) and quake.age >= quake_seconds { @quake = none }
  for edit thump in @thumps { thump.age += step_seconds }
  @thumps.retain(thump => thump.age < thump_seconds)
}

pub fn Shaking.has_new_thump(self) -> Bool { @thumps.any(thump => thump.age == 0) }

pub fn Shaking.quake_force(self) -> F32 { @quake?.force() else 0 }

// How hard the grains at a point are being shaken. A strong quake reaches 1.0.
pub fn Shaking.force_at(self, point: Vec2) -> F32 {
  @quake_force() + @thumps.sum(thump => thump.force_at(point))
}

// How many centimeters the table has slid to the right.
pub fn Shaking.sway(self) -> F32 {
  knock = @thumps.sum(thump => 0.35 * sin(thump.age * 45) * exp(-thump.age * 9))
  quake = @quake else return knock
  waves = sin(quake.age * 13) * 0.5 + sin(quake.age * 7.7) * 0.35 + sin(quake.age * 29) * 0.12
  knock + waves * quake.force().sqrt()
}
