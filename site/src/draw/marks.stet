// The tool in hand, and the rings that thumps send out. They're all made of rounded boxes.
import gpu
import graphics { RenderPass }
import shading { Quad, Rgba, Vec2, abs, black, sin, vec2 }
import ../experiment { Experiment }
import ../ground/earthworks { brush_radius, drain_radius, tamper_radius }
import ../ground/profile { column_at }
import ../shaking { thump_seconds }
import ../tools { Hand, Tool }
import ./room { chalk, oak, steel }
import ./shapes { Look, box }
import ./spray
import ./stream { stream }

// `reach` goes from the center to a corner.
data Mark { center: Vec2, reach: Vec2, color: Rgba, rounding: F32 = 0.4, is_outline: Bool = false }

pub fn draw(edit pass: RenderPass, experiment: Experiment, look: Look) {
  var marks = experiment.state.world.shaking.thumps.map(
    thump => ring(thump.at, thump.radius(), (1 - thump.age / thump_seconds).powi(3))
  )
  marks.append(reticle(experiment.probe))
  if experiment.hand is some(hand)
      and experiment.state.world.has_room_for(experiment.tool, hand.at) {
    column = column_at(hand.at.x)
    ground = vec2(F32(column) + 0.5, experiment.state.world.ground.profile.surface(column))
    marks.append(tool_marks(experiment.tool, hand, ground, look.time))
    spray.draw(edit pass, stream(experiment.tool, hand, experiment.state.world.ground, look.time))
  }

  pass.draw_quads(
    gpu.Buffer.of(marks),
    :alpha,
    mark => Quad.rectangle(mark.center, mark.reach * 2 + 1, 0),
    (pixel, mark) => mark.color_at(pixel.position_2d(), look),
  )
}

// `ground` is the point of the surface that's under the hand, or over it.
fn tool_marks(tool: Tool, hand: Hand, ground: Vec2, time: F32) -> List<Mark> {
  match tool {
    :drain => [shaft(ground, drain_radius)]
    :tamp => {
      bounce = if hand.press is none { 3 } else { abs(sin(time * 16)) * 1.8 }
      plate = ground + vec2(0, bounce + 0.9)
      [
        shaft(ground, tamper_radius),
        Mark { center: plate + vec2(0, 6), reach: vec2(0.55, 6), color: (oak * 1.6).opaque() },
        Mark { center: plate + vec2(0, 12), reach: vec2(2.8, 0.5), color: (oak * 2).opaque() },
        Mark { center: plate, reach: vec2(tamper_radius + 0.5, 0.9), color: steel.opaque() },
      ]
    }
    :thump | :soil(_) | :water | :dig => [ring(hand.at, brush_radius, 0.9)]
    :model(_) => []
  }
}

fn ring(center: Vec2, radius: F32, alpha: F32) -> Mark {
  Mark {
    center,
    reach: vec2(radius, radius),
    color: chalk.with_alpha(alpha),
    rounding: radius,
    is_outline: true,
  }
}

// This shows where the magnifier is looking. Its dark edges make it stand out from any soil.
fn reticle(at: Vec2) -> List<Mark> {
  [
    Mark { ..ring(at, 1.75, 1), color: black.with_alpha(0.7) },
    Mark { ..ring(at, 1.05, 1), color: black.with_alpha(0.7) },
    ring(at, 1.5, 1),
    ring(at, 1.3, 1),
  ]
}

fn shaft(top: Vec2, radius: F32) -> Mark {
  Mark {
    center: top * vec2(1, 0.5),
    reach: vec2(radius + 0.5, top.y / 2),
    color: chalk.with_alpha(0.8),
    is_outline: true,
  }
}

fn Mark.color_at(self, at: Vec2, look: Look) -> Rgba {
  outside = box(at - @center, @reach.x, @reach.y, rounding: @rounding)
  coverage = look.cover(if @is_outline { abs(outside) - 0.14 } else { outside })
  @color.rgb().with_alpha(@color.a * coverage)
}
