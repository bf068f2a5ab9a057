// Runs the world 60 times a second, passes it what the person does, and has it drawn.
import browser
import gpu
import graphics
import shading { Vec2 }
import ./draw/painter { Painter }
import ./scenes { Scene }
import ./shaking { step_seconds }
import ./world { World }

pub type Command = choose(Scene) | shake | thump(Vec2)

// A hidden tab gets no frames, and a slow machine gets few, so there's a limit to catching up.
const longest_frame_seconds: F32 = 0.11

pub var has_gpu: Bool? = none
pub var scene = Scene.town
var tank_canvas: HTMLCanvasElement? = none
var commands: List<Command> = []

pub fn draw_on(canvas: HTMLCanvasElement) { @tank_canvas = canvas }

pub fn send(command: Command) { @commands.push(command) }

// A browser may take its GPU away, as after a long sleep, and then have none for a while.
task find_gpu {
  loop {
    @has_gpu = await gpu.start()
    if @has_gpu == true {
      await gpu.lost()
      @has_gpu = none
    }

    await sleep(2s)
  }
}

var world = World(:town)

task play {
  run while @has_gpu == true and @tank_canvas is some(canvas)

  var painter = Painter()
  var last_frame = await Window.next_frame(), unspent = step_seconds / 4
  loop {
    now = await Window.next_frame()
    seconds = min(F32((now - last_frame) / 1000.0), longest_frame_seconds)
    last_frame = now
    for command in replace(edit @commands, []) {
      match command {
        :choose(chosen) => (@scene, @world) = (chosen, World(chosen))
        :shake => @world.shake(:strong)
        :thump(at) => @world.thump(at)
      }
    }

    unspent += seconds
    while unspent >= step_seconds {
      @world.step()
      unspent -= step_seconds
    }

    graphics.resize_to_display(canvas)
    painter.draw(canvas, @world, seconds)
  }
}
