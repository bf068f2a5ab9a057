// The tool in hand, and the rings that thumps send out. They're all made of rounded boxes.
import gpu
import graphics { RenderPass }
import shading { Quad, Rgb, Rgba, Vec2, abs, black, fract, mix, random, sin, vec2 }
import ../experiment { Experiment }
import ../ground/earthworks { brush_radius, drain_radius, fill_line, tamper_radius }
import ../ground/profile { column_at }
import ../shaking { thump_seconds }
import ../tools { Hand, Tool }
import ./room { chalk, oak, steel }
import ./shapes { Look, box }
import ./soil
import ./spray { Drop }

// `reach` goes from the center to a corner.
data Mark { center: Vec2, reach: Vec2, color: Rgba, rounding: F32 = 0.4, is_outline: Bool = false }

pub fn draw(edit pass: RenderPass, experiment: Experiment, look: Look) {
  var marks = experiment.world.shaking.thumps.map(
    thump => ring(thump.at, thump.radius(), (1 - thump.age / thump_seconds).powi(3))
  )
  marks.append(reticle(experiment.probe))
  if experiment.hand is some(hand) {
    column = column_at(hand.at.x)
    ground = vec2(F32(column) + 0.5, experiment.world.ground.profile.surface(column))
    marks.append(tool_marks(experiment.tool, hand, ground, look.time))
    if hand.press == :in_air
        and ground.y < min(hand.at.y, fill_line) - 0.5
        and poured_color(experiment.tool) is some(color) {
      spray.draw(edit pass, stream(ground, hand.at.y, color, look.time))
    }
  }

  pass.draw_quads(
    gpu.Buffer.of(marks),
    :alpha,
    mark => Quad.rectangle(mark.center, mark.reach * 2 + 1, 0),
    (pixel, mark) => mark.color_at(pixel.position_2d(), look),
  )
}

// `ground` is the point of the surface that's under the hand, or over it.
fn tool_marks(tool: Tool, hand: Hand, ground: Vec2, time: F32) -> List<Mark> {
  match tool {
    :drain => [shaft(ground, drain_radius)]
    :tamp => {
      bounce = if hand.press is none { 3 } else { abs(sin(time * 16)) * 1.8 }
      plate = ground + vec2(0, bounce + 0.9)
      [
        shaft(ground, tamper_radius),
        Mark { center: plate + vec2(0, 6), reach: vec2(0.55, 6), color: (oak * 1.6).opaque() },
        Mark { center: plate + vec2(0, 12), reach: vec2(2.8, 0.5), color: (oak * 2).opaque() },
        Mark { center: plate, reach: vec2(tamper_radius + 0.5, 0.9), color: steel.opaque() },
      ]
    }
    :thump | :soil(_) | :water | :dig => [ring(hand.at, brush_radius, 0.9)]
    :model(_) => []
  }
}

fn ring(center: Vec2, radius: F32, alpha: F32) -> Mark {
  Mark {
    center,
    reach: vec2(radius, radius),
    color: chalk.with_alpha(alpha),
    rounding: radius,
    is_outline: true,
  }
}

// This shows where the magnifier is looking. Its dark edges make it stand out from any soil.
fn reticle(at: Vec2) -> List<Mark> {
  [
    Mark { ..ring(at, 1.75, 1), color: black.with_alpha(0.7) },
    Mark { ..ring(at, 1.05, 1), color: black.with_alpha(0.7) },
    ring(at, 1.5, 1),
    ring(at, 1.3, 1),
  ]
}

fn shaft(top: Vec2, radius: F32) -> Mark {
  Mark {
    center: top * vec2(1, 0.5),
    reach: vec2(radius + 0.5, top.y / 2),
    color: chalk.with_alpha(0.8),
    is_outline: true,
  }
}

fn Mark.color_at(self, at: Vec2, look: Look) -> Rgba {
  outside = box(at - @center, @reach.x, @reach.y, rounding: @rounding)
  coverage = look.cover(if @is_outline { abs(outside) - 0.14 } else { outside })
  @color.rgb().with_alpha(@color.a * coverage)
}

fn poured_color(tool: Tool) -> Rgb? {
  match tool {
    :soil(:loose_sand) => soil.loose_sand
    :soil(:packed_sand) => soil.packed_sand
    :soil(:clay) => soil.clay
    :water => soil.shallow_water
    else => none
  }
}

fn stream(ground: Vec2, height: F32, color: Rgb, time: F32) -> List<Drop> {
  List.filled_by(220, k => {
    age = fract(time * 2.2 + random(2 * k))
    aside = (random(2 * k + 1) * 2 - 1) * brush_radius * (0.35 + 0.65 * age)
    Drop {
      at: vec2(ground.x + aside, mix(height, ground.y, age * (0.4 + 0.6 * age))),
      velocity: vec2(0, -10 - 30 * age),
      radius: 0.3,
      color: (color * (0.7 + 0.5 * random(k))).opaque(),
    }
  })
}
