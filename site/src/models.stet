// The model buildings, trees and pipes. They're narrower than the tank is from front to back, so
// liquid ground passes round them, and they push none of it out of its cell.
import shading { Vec2, direction, sin, smoothstep, vec2 }
import ./ground/anchor { Anchor }
import ./ground/ground { Ground }
import ./ground/profile { Profile, column_at, from_centimeters, tank_width }
import ./rules/cell { Amount }
import ./rules/tank { Tank }

// The numbers are in centimeters. `load` is the depth of water that would press on the ground as
// hard, and `draft` is how deep the model's feet ride in liquid ground. A pipe's feet are its
// sides.
pub table Kind | title: Str | width: F32 | height: F32 | load: F32 | draft: F32 {
  house        | "House"    | 11         | 10          | 3         | 3.4
  tower        | "Tower"    | 10         | 19          | 4.5       | 5
  tree         | "Tree"     | 3          | 9           | 0.5       | 0.6
  pipe         | "Pipe"     | 5.6        | 5.6         | 0         | 0
}

// How hard an empty pipe lifts the ground over it, in the units of a load.
const pipe_lift: F32 = 2

// Where a model is. `at` is midway between its feet, and `tilt` is in radians, counterclockwise.
pub data Pose { at: Vec2, tilt: F32 }

// `start` is the pose that damage is measured from.
pub data Model { kind: Kind, left: Anchor, right: Anchor, start: Pose, is_wrecked: Bool = false }

// A pipe is buried at the point, and anything else is stood level on the ground below or above it.
pub fn Model.new(kind: Kind, point: Vec2, profile: Profile) -> Model {
  half = kind.width / 2
  x = point.x.clamp(half + 2, tank_width - half - 2)
  surface = min(profile.surface(column_at(x - half)), profile.surface(column_at(x + half)))
  y = if kind == :pipe { min(max(point.y, half), surface) } else { surface }
  Model {
    kind,
    left: Anchor(vec2(x - half, y), profile),
    right: Anchor(vec2(x + half, y), profile),
    start: Pose { at: vec2(x, y), tilt: 0 },
  }
}

pub fn Model.pose(self, profile: Profile) -> Pose {
  (left, right) = (@left.point(profile), @right.point(profile))
  lowest: F32 = if @kind == :pipe { @kind.height / 2 } else { 0 }
  Pose {
    at: left.mix(right, 0.5).max(vec2(0, lowest)),
    tilt: (right.y - left.y).atan2(@kind.width),
  }
}

// The middle of the model's body.
fn Model.middle(self, profile: Profile) -> Vec2 {
  pose = @pose(profile)
  if @kind == :pipe { return pose.at }
  pose.at + vec2(0, @kind.height / 2).rotate(direction(pose.tilt))
}

pub fn Model.covers(self, point: Vec2, profile: Profile) -> Bool {
  offset = (point - @middle(profile)).rotate(direction(-@pose(profile).tilt)).abs()
  offset.x < max(@kind.width / 2, 3) and offset.y < @kind.height / 2
}

pub fn Model.overlaps(self, other: Model, profile: Profile) -> Bool {
  apart = (other.middle(profile) - @middle(profile)).abs() * 2
  apart.x < @kind.width + other.kind.width and apart.y < @kind.height + other.kind.height
}

// A foot whose soil has been dug away, or has slid off, drops onto what's left.
pub fn Model.dropped(self, tank: Tank) -> Model {
  Model { ..self, left: @left.dropped(tank), right: @right.dropped(tank) }
}

// Firm ground holds a model where it is. Liquid ground lets it find the depth that it floats at,
// and the `force` of a quake rocks it in deeper.
pub fn Model.step(edit self, ground: Ground, force: F32, seconds: F32) {
  claim @kind == old @kind
  claim identical(@left, old @left) or (old self).is_loose(old @left, ground)
  claim identical(@right, old @right) or (old self).is_loose(old @right, ground)
  claim ground.has_liquid() or @stands_like(old self)

  pose = @pose(ground.profile)
  if @kind == :pipe {
    afloat = max(liquid_share(ground, pose.at), liquid_share(ground, pose.at - vec2(0, 3)))
    if afloat == 0 { return }
    rise = 1.5 * afloat * (1 + force * 0.3) * seconds
    @left.raise(rise, ground.profile)
    @right.raise(rise, ground.profile)
    return
  }

  // No model is quite balanced, and the further a tall one leans, the more its lower foot carries.
  top_heaviness = min(@kind.height / @kind.width, 2) * 0.38
  to_left = (sin(pose.at.x * 0.9) * 0.2 + pose.tilt * top_heaviness).clamp(-0.8, 0.8)
  draft = @kind.draft * (0.75 + force * 0.3)
  sink(edit @left, draft * (1 + to_left), ground, seconds)
  sink(edit @right, draft * (1 - to_left), ground, seconds)
  if @start.at.y - pose.at.y > 2.5 or (pose.tilt - @start.tilt).abs() > 0.25 { @is_wrecked = true }
}

// A pipe can only leave its place in the soil if there's liquid round it or just under it, and a
// foot of anything else only if there's liquid under that foot.
pub spec fn Model.is_loose(self, foot: Anchor, ground: Ground) -> Bool {
  if @kind == :pipe {
    middle = @pose(ground.profile).at
    is_liquid_near(ground, middle) or is_liquid_near(ground, middle - vec2(0, 3))
  } else {
    is_liquid_near(ground, foot.point(ground.profile) - vec2(0, 4))
  }
}

// Both have their feet at the same places in the soil.
pub spec fn Model.stands_like(self, other: Model) -> Bool {
  @kind == other.kind and identical(@left, other.left) and identical(@right, other.right)
}

spec fn is_liquid_near(ground: Ground, point: Vec2) -> Bool {
  any across in -3..=3 {
    any up in -3..=3 { ground.is_liquid_at(point + vec2(F32(across), F32(up))) }
  }
}

fn sink(edit foot: Anchor, draft: F32, ground: Ground, seconds: F32) {
  point = foot.point(ground.profile)
  softness = liquid_share(ground, point - vec2(0, 4))
  if softness == 0 { return }
  to_go = max(draft - (ground.profile.surface(column_at(point.x)) - point.y), 0)
  foot.raise(-0.35 * to_go * softness * seconds, ground.profile)
}

// How much of the ground within three centimeters of a point is liquid, from 0.0 to 1.0.
fn liquid_share(ground: Ground, point: Vec2) -> F32 {
  claim result == 0 or is_liquid_near(ground, point)

  var liquid = 0
  for across in -3..=3 {
    for up in -3..=3 {
      if ground.is_liquid_at(point + vec2(F32(across), F32(up))) { liquid += 1 }
    }
  }

  F32(liquid) / 49
}

// How far `x` is beyond the model's side, which is negative if it's under the model.
pub fn Model.distance_beside(self, x: F32) -> F32 { (x - @start.at.x).abs() - @kind.width / 2 }

pub fn Model.load(self, column: Int) -> Amount {
  spec full_load = match @kind {
    :house => 3_000_000
    :tower => 4_500_000
    :tree => 500_000
    :pipe => 0
  }

  spec beside = (F32(column) + 0.5 - @start.at.x).abs() - @kind.width / 2

  // It presses with all its load, give or take a rounding, from three centimeters inside its sides.
  // It presses with at least half as far as its sides, and not at all from five beyond them.
  claim result <= full_load + 100
  claim if beside <= -3 { result >= full_load - 100 }
  claim if beside <= 0 { result * 2 >= full_load }
  claim if beside >= 5 { result == 0 }

  from_centimeters(@kind.load * @bearing(column))
}

pub fn Model.lift(self, column: Int) -> F32 {
  if @kind == :pipe { pipe_lift * @bearing(column) } else { 0 }
}

// The soil spreads a model's force a little beyond its sides.
fn Model.bearing(self, column: Int) -> F32 {
  spec beside = @distance_beside(F32(column) + 0.5)
  claim 0 <= result <= 1.00001
  claim if beside <= -3 { result >= 0.99999 }
  claim if beside <= 0 { result >= 0.6 }
  claim if beside >= 5 { result == 0 }

  smoothstep(5, -3, @distance_beside(F32(column) + 0.5))
}
