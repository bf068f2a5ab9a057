// The page.
import browser
import shading { vec2 }
import ./draw/shapes { stage }
import ./scenes { Scene }
import ./session

view Page() {
  <main class="dark">
    <canvas
      id="tank"
      role="img"
      aria-label="A glass tank of layered sand and clay, on a shaking table."
      on.mount={session.draw_on(element)}
      on.pointerdown={session.send(
        :thump(
          stage.top_left
            + vec2(F32(event.x / event.width), F32(event.y / event.height)) * stage.size
        )
      )}
    ></canvas>
    <select aria-label="Tank" value={session.scene} on.change={session.send(:choose(value))}>
      for choice in Scene.all { <option value={choice.name}>{choice.title}</option> }
    </select>
    <button on.click={session.send(:shake)}>"Shake"</button>
    if session.has_gpu == false { <p>"This page needs WebGPU."</p> }
  </main>
}
