// Draws the whole picture, from back to front.
import browser
import gpu
import graphics { Frame, RenderPass }
import shading { Quad, black, vec2 }
import ../experiment { Experiment }
import ../ground/profile { tank_width }
import ../shaking { Thump, thump_seconds }
import ../world { World }
import ./figures { Figure }
import ./grains { Grain }
import ./room
import ./section { Section }
import ./shapes { Look, stage }
import ./soil
import ./spray { Drop }
import ./vents { Vent }

// This holds all that's on the GPU, so a world outlives the loss of one.
pub type Painter { section: Section, grains: gpu.Buffer<Grain>, time: F32 = 0 }

pub fn Painter.new() -> Painter { Painter { section: Section(), grains: grains.scatter() } }

// `seconds` is how much of the world's time has passed since the last picture.
pub fn Painter.draw(edit self, canvas: HTMLCanvasElement, experiment: Experiment, seconds: F32) {
  world = experiment.world
  @time += seconds
  @section.show(world.ground)
  thump = world.shaking.thumps.last() else Thump { at: vec2(0, 0), age: thump_seconds }
  grains.follow(edit @grains, @section, thump, @time, seconds)

  frame = Frame.new(canvas)
  look = Look { pixel: stage.size.x / F32(frame.width), time: @time }
  sway = world.shaking.sway()
  frame.render_to_screen(black, (edit pass) => {
    pass.camera = stage
    pass.fill(pixel => room.backdrop(pixel.position_2d(), sway, look))

    // All the rest rides on the table.
    pass.camera.top_left.x -= sway
    @draw_ground(edit pass, look)
    pass.draw_quads(
      gpu.Buffer.of(world.models.map(model => Figure.of(model, world.ground.profile, sway))),
      :premultiplied,
      figure => figure.quad(),
      (pixel, figure) => figure.color_at(pixel.position_2d(), @section, look),
    )
    draw_volcanoes(edit pass, world, look)
    pass.fill_with_alpha(:premultiplied, pixel => room.glass(pixel.position_2d(), look))
  })
}

// The space between the tank's walls, up to the top of the picture.
const interior =
  Quad.rectangle(vec2(tank_width, stage.top_left.y) / 2, vec2(tank_width, stage.top_left.y), 0)

fn Painter.draw_ground(self, edit pass: RenderPass, look: Look) {
  pass.draw_quads(
    gpu.Buffer.of([interior]),
    :premultiplied,
    quad => quad,
    (pixel, _) => soil.color_at(@section, pixel.position_2d(), look),
  )
  grains.draw(edit pass, @grains)
}

fn draw_volcanoes(edit pass: RenderPass, world: World, look: Look) {
  vents = world.volcanoes.map(volcano => Vent.of(volcano, world.ground.profile))
  pass.draw_quads(
    gpu.Buffer.of(vents),
    :alpha,
    vent => vent.quad(),
    (pixel, vent) => vent.color_at(pixel.position_2d(), look),
  )

  var drops = List<Drop>()
  for vent in vents { vent.add_fountain(edit drops, look.time) }
  spray.draw(edit pass, drops)
}
