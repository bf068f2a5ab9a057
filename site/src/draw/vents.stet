// A volcano's crack and its fountain. Its cone is real sand, which is drawn with the rest.
import gpu
import graphics { RenderPass }
import shading { Quad, Rgba, Vec2, abs, fract, mix, noise, random, saturate, sin, smoothstep, vec2 }
import ../ground/profile { Profile, to_centimeters }
import ../rules/tank { place }
import ../volcanoes { Volcano, trickle }
import ../world { World }
import ./shapes { Look }
import ./soil { foam, loose_sand, quick_water }
import ./spray { Drop }

pub fn draw(edit pass: RenderPass, world: World, look: Look) {
  vents = world.volcanoes.map(volcano => Vent.of(volcano, world.ground.profile))
  pass.draw_quads(
    gpu.Buffer.of(vents),
    :alpha,
    vent => vent.quad(),
    (pixel, vent) => vent.color_at(pixel.position_2d(), look),
  )

  var drops = List<Drop>()
  for vent in vents { vent.add_fountain(edit drops, look.time) }
  spray.draw(edit pass, drops)
}

// The crack runs up from `root` to `tip`, and `vigor` runs from 0.0 to 1.0.
data Vent { x: F32, root: F32, tip: F32, vigor: F32 }

fn Vent.of(volcano: Volcano, profile: Profile) -> Vent {
  root = to_centimeters(profile.floors[place(volcano.column, volcano.row + 1)]) - 0.4
  Vent {
    x: F32(volcano.column) + 0.5,
    root,
    tip: mix(root, profile.surface(volcano.column), saturate(volcano.crack)),
    vigor: if volcano.has_erupted() { saturate((volcano.gush - trickle) * 1.4) } else { 0 },
  }
}

fn Vent.quad(self) -> Quad {
  Quad.rectangle(vec2(@x, (@root + @tip) / 2), vec2(5, @tip - @root), 0)
}

// Water races up a live crack, and a spent one is left full of sand.
fn Vent.color_at(self, at: Vec2, look: Look) -> Rgba {
  wander = (noise(vec2(@x, at.y * 0.9)) - 0.5) * 1.3 * saturate((@tip - at.y) / 2)
  half_width = 0.2 + @vigor * 0.22 + smoothstep(1.8, 0, at.y - @root) * 0.7
  outside = abs(at.x - @x - wander) - half_width
  rush = quick_water.mix(foam, noise(vec2(at.x * 3, at.y * 1.2 - look.time * 12)).powi(2))
  filling = (loose_sand * (0.4 + noise(at * 4) * 0.5)).mix(rush, smoothstep(0, 0.25, @vigor))
  (filling * mix(0.15, 1, look.cover(outside))).with_alpha(
    look.cover(outside - 0.12) * smoothstep(0, 0.5, at.y - @root)
  )
}

fn Vent.add_fountain(self, edit drops: List<Drop>, time: F32) {
  if @vigor == 0 { return }
  for k in 0..150 {
    age = fract(time * 1.15 + random(3 * k))
    sputter = 1 + 0.25 * sin((time - age / 1.15) * 5 + @x)
    height = @vigor * sputter * (2 + 8 * random(3 * k + 1))
    range = (random(3 * k + 2) - 0.5) * (2.5 + @vigor * 8)
    color = if k % 3 == 0 { loose_sand } else { quick_water.mix(foam, random(k)) }
    drops.push(Drop {
      at: vec2(@x + range * age, @tip + height * 4 * age * (1 - age) - abs(range) * age * 0.3),
      velocity: vec2(range, height * 4 * (1 - 2 * age)),
      radius: 0.14 + random(k + 7) * 0.16,
      color: color.with_alpha(smoothstep(0, 0.1, @vigor) * smoothstep(1, 0.85, age)),
    })
  }
}
