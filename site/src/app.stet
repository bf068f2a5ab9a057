// The page.
import browser
import gpu
import graphics
import ./draw/painter { Painter }
import ./scenes { Scene }
import ./world { World }

var screen: HTMLCanvasElement? = none
var has_gpu: Bool? = none
var scene = Scene.town

// A browser may take its GPU away, as after a long sleep, and then have none for a while.
task find_gpu {
  loop {
    @has_gpu = await gpu.start()
    if @has_gpu == true {
      await gpu.lost()
      @has_gpu = none
    }

    await sleep(2s)
  }
}

task play {
  run while @has_gpu == true and @screen is some(canvas)
  restart on @scene

  var painter = Painter()
  world = World(@scene)
  loop {
    _ = await Window.next_frame()
    graphics.resize_to_display(canvas)
    painter.draw(canvas, world, 1.0 / 60.0)
  }
}

view Page() {
  <main class="dark">
    <canvas
      id="tank"
      role="img"
      aria-label="A glass tank of layered sand and clay, on a shaking table."
      on.mount={@screen = element}
    ></canvas>
    <select aria-label="Tank" value={edit @scene}>
      for choice in Scene.all { <option value={choice.name}>{choice.title}</option> }
    </select>
    if @has_gpu == false { <p>"This page needs WebGPU."</p> }
  </main>
}
