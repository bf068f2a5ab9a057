// The grains that show against the glass. They live on the GPU, and are only for the eye: each one
// takes its look from the cell that it's in, and the cells hold the sand that's counted.
import gpu
import graphics { RenderPass }
import math { tau }
import shading { Rgb, Vec2, black, direction, fract, random, smoothstep, vec2 }
import ../rules/tank { columns, pond_row }
import ../shaking { Thump }
import ./section { Patch, Section }
import ./soil { eddies, grain_color }

// The grains start on a jittered lattice, with five of them across every two cells.
const across = columns * 5 / 2
const grain_count = across * (pond_row * 5 / 2)
const spacing: F32 = 0.4

// `luck` is a random number from 0.0 to 1.0, which sets the grain's size and its shade. While its
// cell is liquid it drifts from its `home`, and it starts again there when its `journey` reaches
// 1.0.
pub data Grain {
  home: Vec2,
  luck: F32,
  journey: F32,
  drift: Vec2 = Vec2.zero(),
  point: Vec2 = Vec2.zero(),
  radius: F32 = 0,
  color: Rgb = black,
}

pub fn scatter() -> gpu.Buffer<Grain> {
  gpu.Buffer.of(List.filled_by(grain_count, k => {
    jitter = vec2(random(4 * k), random(4 * k + 1))
    home = (vec2(F32(k % across), F32(k / across)) + jitter) * spacing
    Grain { home, luck: random(4 * k + 2), journey: random(4 * k + 3) }
  }))
}

pub fn follow(
  edit grains: gpu.Buffer<Grain>,
  section: Section,
  thump: Thump,
  time: F32,
  seconds: F32,
  is_held: Bool,
) {
  grains.each((_, edit grain) => {
    // Nothing may move in a held tank, so each grain is drawn at its home. Otherwise it would go on
    // swirling in liquid, or sliding back from where it had drifted in the tank that was replaced.
    if is_held { grain.drift = Vec2.zero() }
    spot =
      (grain.home + grain.drift).max(vec2(0.1, 0.1)).min(vec2(F32(columns), F32(pond_row)) - 0.1)
    patch = section.patch_at(spot)
    grain.swirl(spot, time, seconds * patch.liquid)
    grain.drift *= 1 - seconds * (1 - patch.liquid) * 2

    point = section.point_at(spot)
    jolt = thump.force_at(point)
    grain.point = point + (point - thump.at).normalize_or_zero() * jolt * 0.05
    grain.color = grain_color(patch, spot) * (0.72 + fract(grain.luck * 37) * 0.56 + jolt * 0.07)
    grain.radius = if point.y < section.surface(spot.x) - 0.02 { grain.radius_in(patch) } else { 0 }
  })
}

fn Grain.swirl(edit self, spot: Vec2, time: F32, seconds: F32) {
  here = eddies(spot, time)
  slope = vec2(eddies(spot + vec2(0.1, 0), time), eddies(spot + vec2(0, 0.1), time)) - here
  @drift += slope.perpendicular() * (170 * seconds)
  @journey += seconds * 0.8
  if @journey >= 1 { (@drift, @journey) = (Vec2.zero(), fract(@journey)) }
}

// Sand grains are drawn smaller as the water pushes them apart. In gravel a few of the grains swell
// to pebbles, and the rest are hidden.
fn Grain.radius_in(self, patch: Patch) -> F32 {
  if patch.clay > 0.5 { return 0 }
  if patch.gravel > 0.5 {
    return if @luck < 0.2 { 0.42 + @luck * 1.3 } else { 0 }
  }

  (0.19 + @luck * 0.1) * (1 - patch.strain * 0.27)
}

// Each grain is cut out of one triangle. They're drawn as one mesh, since a GPU is slow to draw
// this many tiny instances.
pub fn draw(edit pass: RenderPass, grains: gpu.Buffer<Grain>) {
  camera = pass.camera
  pass.draw(
    :triangles,
    grain_count * 3,
    1,
    :alpha,
    (corner, _) => {
      grain = try grains.items().get(corner / 3)
      if grain.radius == 0 { return none }
      outward = direction(F32(corner % 3) * tau / 3) * 2
      offset = (outward * vec2(1.12, 0.92)).rotate(direction(grain.luck * 400))
      lit = grain.color * (1 + offset.dot(vec2(-0.14, 0.3)))
      (camera.project(grain.point + offset * grain.radius), Corner { outward, color: lit })
    },
    (_, corner, _) => corner.color.with_alpha(smoothstep(1, 0.76, corner.outward.length())),
  )
}

// `outward` is measured from the middle of the grain, and has a length of 1.0 at its edge.
data Corner { outward: Vec2, color: Rgb }
