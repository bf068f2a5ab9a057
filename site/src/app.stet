// The page's layout, and the canvas that the tank is drawn on.
import browser
import shading { Vec2, vec2 }
import ./commentary { commentary }
import ./draw/shapes { stage }
import ./experiment { Experiment }
import ./ground/anchor { Anchor }
import ./page/controls { LessonButton, QuakeButtons, SceneButtons, ToolButtons }
import ./page/magnifier { Magnifier }
import ./page/notebook { Chart, Notebook }
import ./page/session
import ./world { World }

// Every handler and task reaches the experiment through these, which say when its totals can
// change.
claim never uses Experiment.obey except [session.send, session.stop_lesson, session.advance]
claim never uses Experiment.step except [session.advance]
claim never uses Experiment.new except [Experiment.obey, session.first_experiment]
claim never uses session.send except [Stage, SceneButtons, QuakeButtons, ToolButtons]

// Nothing but a step of the world, with its claims, moves a model through the soil.
claim never uses Anchor.raise except [World.step]

view Page() {
  <main class="dark">
    <header>
      <h1>"When the Ground Goes Soft"</h1>
      <SceneButtons/>
      <LessonButton/>
    </header>
    <Stage/>
    <ToolButtons/>
    <QuakeButtons/>
    <Magnifier/>
    <Notebook/>
    <Chart/>
  </main>
}

view Stage() {
  // The pointer can't swap the tank, so nothing that it does in a quake changes the totals.
  claim before session.send(command) { command is :press(_) | :move(_) | :release | :leave }

  <div class="stage">
    <p class="caption" role="status">
      if session.has_gpu == false {
        "This page needs WebGPU."
      } else if session.lesson is some(lesson) {
        {lesson.caption}
      } else {
        {commentary(session.experiment)}
      }
    </p>
    <canvas
      id="tank"
      role="img"
      aria-label="A glass tank of layered sand and clay, with model buildings, on a shaking table."
      on.mount={session.draw_tank_on(element)}
      on.pointerdown={if event.button == 0 { session.send(:press(in_tank(event))) }}
      on.pointermove={session.send(:move(in_tank(event)))}
      on.pointerup={session.send(:release)}
      on.pointerleave={session.send(:leave)}
      on.pointercancel={session.send(:leave)}
    ></canvas>
  </div>
}

fn in_tank(event: PointerEvent) -> Vec2 {
  across = vec2(F32(event.x / max(event.width, 1.0)), F32(event.y / max(event.height, 1.0)))
  stage.top_left + across * stage.size
}
