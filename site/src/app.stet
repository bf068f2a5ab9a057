// The page's layout, and the canvas that the tank is drawn on.
import browser
import shading { Vec2, vec2 }
import ./commentary { commentary }
import ./draw/shapes { stage }
import ./experiment { Experiment }
import ./ground/anchor { Anchor }
import ./ground/profile { tank_width }
import ./page/compare { CompareDialog }
import ./page/controls { LessonButton, QuakeButtons, SceneButtons, ToolButtons, UndoButton }
import ./page/magnifier { Magnifier }
import ./page/notebook { BringBackButton, LatestChart, Notebook }
import ./page/question { Question, ThrowAwayButton }
import ./page/screen
import ./page/session
import ./world { World }

// Every command and every step of time goes through these, which say when the totals can change.
claim never uses Experiment.obey except [
  session.send,
  session.throw_tank_away,
  session.stop_lesson,
  session.advance,
]

claim never uses Experiment.step except [session.advance]
claim never uses Experiment.new except [Experiment.obey, session.first_experiment]

claim never uses session.send except [
  Stage,
  SceneButtons,
  QuakeButtons,
  ToolButtons,
  UndoButton,
  BringBackButton,
]

claim never uses session.start_lesson except [LessonButton, session.throw_tank_away]

claim never uses session.stop_lesson except [
  LessonButton,
  session.send,
  session.throw_tank_away,
  session.advance,
]

claim never uses session.advance except [screen.play]

// Only the person can say that their work may go.
claim never uses session.throw_tank_away except [ThrowAwayButton]

// Nothing but a step of the world, with its claims, moves a model through the soil.
claim never uses Anchor.raise except [World.step]

view Page() {
  <main class="dark">
    <header>
      <h1>"When the Ground Goes Soft"</h1>
      <SceneButtons/>
      <LessonButton/>
    </header>
    <Stage/>
    <div class="toolbar"><ToolButtons/><UndoButton/></div>
    <QuakeButtons/>
    <Magnifier/>
    <Notebook/>
    <LatestChart/>
    <CompareDialog/>
    <Question/>
  </main>
}

// A key that comes up after the focus has left is never reported, so losing the focus lets go too.
var is_space_down = false

view Stage() {
  // The pointer and the keys can't replace the tank, so they can't change the totals in a quake.
  claim before session.send(command) { command is :press(_) | :move(_) | :release | :leave }

  <div class="stage">
    <p class="caption" role="status">
      if screen.has_gpu == false {
        "This page needs WebGPU."
      } else if session.lesson is some(lesson) {
        {lesson.caption}
      } else {
        {commentary(session.experiment)}
      }
    </p>
    <canvas
      id="tank"
      role="application"
      tabindex="0"
      aria-label="A glass tank of layered sand and clay, with model buildings, on a shaking table."
      aria-describedby="keys"
      on.mount={screen.draw_tank_on(element)}
      on.pointerdown={if event.button == 0 { session.send(:press(in_tank(event))) }}
      on.pointermove={session.send(:move(in_tank(event)))}
      on.pointerup={session.send(:release)}
      on.pointerleave={session.send(:leave)}
      on.pointercancel={session.send(:leave)}
      on.keydown={
        if event.ctrl or event.alt or event.meta { return }
        if arrow(event.key) is some(way) {
          event.prevent_default()
          session.send(:move(within_reach(session.aim + way)))
        } else if event.key == " " {
          event.prevent_default()
          if event.repeat { return }
          @is_space_down = true
          session.send(:press(session.aim))
        }
      }
      on.keyup={
        if event.key == " " and replace(edit @is_space_down, false) { session.send(:release) }
      }
      on.blur={if replace(edit @is_space_down, false) { session.send(:release) }}
    ></canvas>
    <p id="keys">"The arrow keys move your hand. Press or hold Space to use the tool."</p>
  </div>
}

fn in_tank(event: PointerEvent) -> Vec2 {
  across = vec2(F32(event.x / max(event.width, 1.0)), F32(event.y / max(event.height, 1.0)))
  stage.top_left + across * stage.size
}

table arrow(key: Str) -> Vec2? {
  "ArrowLeft"  => vec2(-1, 0)
  "ArrowRight" => vec2(1, 0)
  "ArrowUp"    => vec2(0, 1)
  "ArrowDown"  => vec2(0, -1)
  else         => none
}

// The keys keep the hand between the walls, and in the picture.
fn within_reach(at: Vec2) -> Vec2 {
  at.max(vec2(0, 0)).min(vec2(tank_width - 1, stage.top_left.y))
}
