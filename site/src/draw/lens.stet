// The view through the magnifier, which is a diagram of one cell. Loose grains are stacked almost
// on top of each other, and packed ones nest. Lines show where they press on one another, and fade
// as the water takes over.
import browser
import gpu
import graphics { Fragment, Frame }
import shading {
  Camera2d, Quad, Rgb, Rgba, Vec2, black, direction, mix, noise, random, sin, smoothstep, srgb,
  vec2,
}
import ./section { Patch }
import ./soil

const air = srgb(0x2b2118)
const contact_color = srgb(0xff4d2e)

// The grains are a unit wide, and there are this many rows and columns of them each way from the
// middle.
const extent = 5

data Pebble { at: Vec2, size: Vec2, angle: F32, luck: F32, color: Rgb }
data Contact { from: Vec2, to: Vec2, force: F32 }

// `patch` is none if the magnifier isn't over any soil. `force` is how hard that's being shaken.
pub fn draw(canvas: HTMLCanvasElement, patch: Patch?, force: F32, time: F32) {
  seen = patch else Patch {}
  width: F32 = 5.6 - seen.gravel * 2.8
  Frame.new(canvas).render_to_screen(black, (edit pass) => {
    pass.camera = Camera2d { top_left: vec2(-0.5, 0.5) * width, size: vec2(width, -width) }
    pass.fill(pixel => water_color(seen, pixel.uv, time))
    if patch is none { return }
    pass.draw_quads(
      gpu.Buffer.of(pebbles(seen, force, time)),
      :alpha,
      pebble => Quad.rectangle(pebble.at, pebble.size * 1.2, pebble.angle),
      (pixel, pebble) => pebble.color_at(pixel),
    )
    pass.draw_quads(
      gpu.Buffer.of(contacts(seen, force, time)),
      :alpha,
      contact => Quad.stroke(contact.from, contact.to, contact.force * 0.085),
      (pixel, _) => contact_color.with_alpha(smoothstep(0.5, 0.3, (pixel.uv.y - 0.5).abs()) * 0.9),
    )
  })
}

fn water_color(patch: Patch, uv: Vec2, time: F32) -> Rgb {
  ripples = noise(uv * 6 + vec2(0, time * 0.5))
  water = (soil.deep_water * 0.3)
    .mix(soil.squeezed_water, patch.strain)
    .mix(soil.quick_water, patch.liquid)
  air.mix(water * (0.75 + ripples * 0.5), smoothstep(0, 0.01, uv.y + patch.wetness * 1.02 - 1))
}

fn pebbles(patch: Patch, force: F32, time: F32) -> List<Pebble> {
  var all = List<Pebble>()
  color = soil.grain_color(patch, Vec2.zero()).mix(soil.clay, patch.clay) * 1.2
  for row in -2 * extent..=2 * extent {
    for column in -extent..=extent {
      luck = luck_of(column, row)
      all.push(Pebble {
        at: center(column, row, patch, force, time),
        size: vec2(1, 1 - patch.clay * 0.7) * (0.97 + luck * 0.1 - patch.liquid * 0.17),
        angle: mix(luck * 6, luck * 0.2 - 0.1, patch.clay) + patch.liquid * sin(time + luck * 50),
        luck,
        color: color * (0.75 + luck * 0.4),
      })
    }
  }

  all
}

// Each grain rests on one or both of the two below it.
fn contacts(patch: Patch, force: F32, time: F32) -> List<Contact> {
  var all = List<Contact>()
  carried = (1 - patch.strain) * (1 - patch.liquid) * (1 - patch.clay)
  for row in -extent..=extent {
    for column in -extent..=extent {
      (from, luck) = (center(column, row, patch, force, time), luck_of(row, column))
      all.push(Contact {
        from,
        to: center(column, row - 1, patch, force, time),
        force: carried * (0.3 + luck_of(column, 0) * 0.7),
      })

      if luck > patch.looseness * 0.75 {
        beside = column + row.floor_mod(2) * 2 - 1
        all.push(Contact {
          from,
          to: center(beside, row - 1, patch, force, time),
          force: carried * (1 - patch.looseness) * luck,
        })
      }
    }
  }

  all
}

fn center(column: Int, row: Int, patch: Patch, force: F32, time: F32) -> Vec2 {
  luck = luck_of(column, row)
  stagger = mix(0.5, 0.14, patch.looseness)
  row_height = (1 - stagger * stagger).sqrt() * (1 - patch.clay * 0.65)
  rattle = direction(time * 37 + luck * 90) * min(force, 2) * 0.025
  wander = vec2(sin(time * 1.7 + luck * 40), sin(time * 1.3 + luck * 70)) * 0.09
    + vec2(sin(time * 1.1 + F32(row) * 0.7) * 0.3, 0)
  vec2(F32(column) + stagger * F32(row.floor_mod(2)), F32(row) * row_height)
    + direction(luck * 99) * 0.04
    + rattle
    + wander * patch.liquid
}

fn luck_of(column: Int, row: Int) -> F32 { random(column * 101 + row) }

fn Pebble.color_at(self, pixel: Fragment) -> Rgba {
  outward = (pixel.uv - 0.5) * 2.4
  radius = outward.length() + (noise(outward * 1.3 + @luck * 300) - 0.5) * 0.22
  lit = 1 + (pixel.position_2d() - @at).dot(vec2(-0.35, 0.7)) + noise(outward * 7) * 0.14
  (@color * lit * (1 - smoothstep(0.7, 1, radius) * 0.5)).with_alpha(smoothstep(1.02, 0.96, radius))
}
