// Draws the whole picture, from back to front.
import browser
import gpu
import graphics { Frame, RenderPass }
import shading { Quad, black, exp, modulo, vec2 }
import ../experiment { Experiment }
import ../ground/profile { tank_width }
import ../shaking { Thump, thump_seconds }
import ./cutouts
import ./grains { Grain }
import ./lens
import ./marks
import ./room
import ./section { Patch, Section, patch_of }
import ./shapes { Look, stage }
import ./soil
import ./vents

// This holds all that's on the GPU, so a world outlives the loss of one. `magnified` eases toward
// the cell under the magnifier, so that its grains don't jump. `time` is the tank's clock.
pub type Painter {
  section: Section,
  grains: gpu.Buffer<Grain>,
  magnified: Patch? = none,
  time: F32 = 0,
  hand_time: F32 = 0,
}

pub fn Painter.new() -> Painter { Painter { section: Section(), grains: grains.scatter() } }

// `seconds` is how long it's been since the last picture.
pub fn Painter.catch_up(edit self, experiment: Experiment, seconds: F32) {
  // The clocks start again each hour, before an F32 gets too coarse for them. A held tank's stops,
  // so that no liquid swirls and no volcano sprays, but the tamper still has to pound.
  if not experiment.state.is_held() { @time = modulo(@time + seconds, 3600) }
  @hand_time = modulo(@hand_time + seconds, 3600)

  ground = experiment.state.world.ground
  strains = ground.strains()
  @section.show(ground, strains)
  thump = experiment.state.world.shaking.thumps.last()
    else Thump { at: vec2(0, 0), age: thump_seconds }
  grains.follow(edit @grains, @section, thump, @time, seconds, experiment.state.is_held())

  probed = ground.profile.cell_at(experiment.probe).map(at => patch_of(ground, strains, at))
  @magnified = probed.map(goal => goal + ((@magnified else goal) - goal) * exp(-seconds * 12))
}

pub fn Painter.draw_lens(self, canvas: HTMLCanvasElement, experiment: Experiment) {
  lens.draw(canvas, @magnified, experiment.state.world.shaking.force_at(experiment.probe), @time)
}

pub fn Painter.draw_tank(self, canvas: HTMLCanvasElement, experiment: Experiment) {
  world = experiment.state.world
  frame = Frame.new(canvas)
  look = Look { pixel: stage.size.x / F32(frame.width), time: @time }
  sway = world.shaking.sway()
  frame.render_to_screen(black, (edit pass) => {
    pass.camera = stage
    pass.fill(pixel => room.backdrop(pixel.position_2d(), sway, look))

    // All the rest rides on the table.
    pass.camera.top_left.x -= sway
    @draw_ground(edit pass, look)
    vents.draw(edit pass, world, look)
    cutouts.draw(edit pass, experiment, @section, look)
    marks.draw(edit pass, experiment, Look { ..look, time: @hand_time })
    pass.fill_with_alpha(:premultiplied, pixel => room.glass(pixel.position_2d(), look))
  })
}

// The space between the tank's walls, up to the top of the picture.
const interior =
  Quad.rectangle(vec2(tank_width, stage.top_left.y) / 2, vec2(tank_width, stage.top_left.y), 0)

fn Painter.draw_ground(self, edit pass: RenderPass, look: Look) {
  pass.draw_quads(
    gpu.Buffer.of([interior]),
    :premultiplied,
    quad => quad,
    (pixel, _) => soil.color_at(@section, pixel.position_2d(), look),
  )
  grains.draw(edit pass, @grains)
}
