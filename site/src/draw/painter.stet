// Draws the whole picture, from back to front.
import browser
import gpu
import graphics { Frame, RenderPass }
import shading { Quad, black, vec2 }
import ../experiment { Experiment }
import ../ground/profile { tank_width }
import ../shaking { Thump, thump_seconds }
import ./figures
import ./grains { Grain }
import ./marks
import ./room
import ./section { Section }
import ./shapes { Look, stage }
import ./soil
import ./vents

// This holds all that's on the GPU, so a world outlives the loss of one.
pub type Painter { section: Section, grains: gpu.Buffer<Grain>, time: F32 = 0 }

pub fn Painter.new() -> Painter { Painter { section: Section(), grains: grains.scatter() } }

// `seconds` is how much of the world's time has passed since the last picture.
pub fn Painter.draw(edit self, canvas: HTMLCanvasElement, experiment: Experiment, seconds: F32) {
  world = experiment.world
  @time += seconds
  @section.show(world.ground)
  thump = world.shaking.thumps.last() else Thump { at: vec2(0, 0), age: thump_seconds }
  grains.follow(edit @grains, @section, thump, @time, seconds)

  frame = Frame.new(canvas)
  look = Look { pixel: stage.size.x / F32(frame.width), time: @time }
  sway = world.shaking.sway()
  frame.render_to_screen(black, (edit pass) => {
    pass.camera = stage
    pass.fill(pixel => room.backdrop(pixel.position_2d(), sway, look))

    // All the rest rides on the table.
    pass.camera.top_left.x -= sway
    @draw_ground(edit pass, look)
    vents.draw(edit pass, world, look)
    figures.draw(edit pass, experiment, @section, look)
    marks.draw(edit pass, experiment, look)
    pass.fill_with_alpha(:premultiplied, pixel => room.glass(pixel.position_2d(), look))
  })
}

// The space between the tank's walls, up to the top of the picture.
const interior =
  Quad.rectangle(vec2(tank_width, stage.top_left.y) / 2, vec2(tank_width, stage.top_left.y), 0)

fn Painter.draw_ground(self, edit pass: RenderPass, look: Look) {
  pass.draw_quads(
    gpu.Buffer.of([interior]),
    :premultiplied,
    quad => quad,
    (pixel, _) => soil.color_at(@section, pixel.position_2d(), look),
  )
  grains.draw(edit pass, @grains)
}
