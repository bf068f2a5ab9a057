// The grains that show against the glass. They live on the GPU, and are only for the eye: each one
// takes its look from the cell that it's in, and the cells hold the sand that's counted.
import gpu
import graphics { RenderPass }
import math { tau }
import shading { Rgb, Vec2, black, direction, fract, random, smoothstep, vec2 }
import ../rules/tank { columns, pond_row }
import ./section { Section }
import ./soil { grain_color }

// The grains start on a jittered lattice, with five of them across every two cells.
const across = columns * 5 / 2
const grain_count = across * (pond_row * 5 / 2)
const spacing: F32 = 0.4

// `luck` is a random number from 0.0 to 1.0, which sets the grain's size and its shade.
pub data Grain {
  spot: Vec2,
  luck: F32,
  point: Vec2 = Vec2.zero(),
  radius: F32 = 0,
  color: Rgb = black,
}

pub fn scatter() -> gpu.Buffer<Grain> {
  gpu.Buffer.of(List.filled_by(grain_count, k => {
    jitter = vec2(random(3 * k), random(3 * k + 1))
    Grain {
      spot: (vec2(F32(k % across), F32(k / across)) + jitter) * spacing,
      luck: random(3 * k + 2),
    }
  }))
}

pub fn follow(edit grains: gpu.Buffer<Grain>, section: Section) {
  grains.each((_, edit grain) => {
    patch = section.patch_at(grain.spot)
    grain.point = section.point_at(grain.spot)
    grain.color = grain_color(patch, grain.spot) * (0.72 + fract(grain.luck * 37) * 0.56)

    // In gravel a few of the grains swell to pebbles, and the rest are hidden.
    is_hidden = patch.clay > 0.5 or grain.point.y > section.surface(grain.spot.x) - 0.02
    pebble: F32 = if grain.luck < 0.2 { 0.42 + grain.luck * 1.3 } else { 0 }
    grain.radius = if is_hidden {
      0
    } else if patch.gravel > 0.5 {
      pebble
    } else {
      0.19 + grain.luck * 0.1
    }
  })
}

// Each grain is cut out of one triangle. They're drawn as one mesh, since a GPU is slow to draw
// this many tiny instances.
pub fn draw(edit pass: RenderPass, grains: gpu.Buffer<Grain>) {
  camera = pass.camera
  pass.draw(
    :triangles,
    grain_count * 3,
    1,
    :alpha,
    (corner, _) => {
      grain = try grains.items().get(corner / 3)
      if grain.radius == 0 { return none }
      outward = direction(F32(corner % 3) * tau / 3) * 2
      offset = (outward * vec2(1.12, 0.92)).rotate(direction(grain.luck * 400))
      lit = grain.color * (1 + offset.dot(vec2(-0.14, 0.3)))
      (camera.project(grain.point + offset * grain.radius), Corner { outward, color: lit })
    },
    (_, corner, _) => corner.color.with_alpha(smoothstep(1, 0.76, corner.outward.length())),
  )
}

// `outward` is measured from the middle of the grain, and has a length of 1.0 at its edge.
data Corner { outward: Vec2, color: Rgb }
