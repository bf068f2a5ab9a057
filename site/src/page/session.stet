// Runs the experiment 60 times a second, passes it what the person does, and has it drawn.
import browser
import gpu
import graphics
import shading { Vec2 }
import ../draw/painter { Painter }
import ../experiment { Command, Experiment, has_pressed, has_swapped_tank }
import ../lesson { Lesson }
import ../shaking { step_seconds }

// A hidden tab gets no frames, and a slow machine gets few, so there's a limit to catching up.
const longest_frame_seconds: F32 = 0.11

pub var has_gpu: Bool? = none
pub var experiment = first_experiment()

pub var lesson: Lesson? = if Window.matches_media("(prefers-reduced-motion: reduce)") {
  none
} else {
  Lesson(repeats: true)
}

var tank_canvas: HTMLCanvasElement? = none
var lens_canvas: HTMLCanvasElement? = none

fn first_experiment() -> Experiment { Experiment(:town) }

// This shows the prover that there is an experiment that keeps all of its type's claims.
pub spec fn any_experiment() -> Experiment { Experiment(:empty) }

pub fn draw_tank_on(canvas: HTMLCanvasElement) { @tank_canvas = canvas }

pub fn draw_lens_on(canvas: HTMLCanvasElement) { @lens_canvas = canvas }

// Whatever a person does takes over from the lesson, except for looking around with the magnifier.
pub fn send(command: Command) {
  // Only swapping the tank changes its totals, or pressing a building tool while it's still.
  claim @experiment.conserves(old @experiment)
    or command is :choose(_) | :rebuild
    or (command is :press(_)
      and old @experiment.tool != :thump
      and not old @experiment.world.is_quaking())

  if @lesson is not none and command is :move(_) | :leave | :release {
    if command is :move(at) { @experiment.look_at(at) }
    return
  }

  stop_lesson()
  @experiment.obey(command)
}

// Where the keys act: at the person's hand, or else at the magnifier.
pub fn aim() -> Vec2 {
  if @lesson is none and @experiment.hand is some(hand) { hand.at } else { @experiment.probe }
}

pub fn start_lesson() {
  claim @lesson is some(lesson) and not lesson.repeats

  @lesson = Lesson(repeats: false)
}

// The teacher puts down whatever tool was in use.
pub fn stop_lesson() {
  claim @lesson is none and identical(@experiment.world, old @experiment.world)
  claim old @lesson is none or (@experiment.tool == :thump and @experiment.hand is none)

  if @lesson.take() is none { return }
  @experiment.obey(:leave)
  @experiment.obey(:pick(:thump))
}

// One step of time.
fn advance() {
  // Unless the teacher swaps the tank, its totals only change between quakes, under a tool.
  claim @experiment.conserves(old @experiment)
    or has_swapped_tank()
    or (not old @experiment.world.is_quaking() and (old @experiment.is_building() or has_pressed()))

  // Once a person has taken over, the teacher gives no commands.
  claim if old @lesson is none { Experiment.obey never called }

  if edit @lesson is some(lesson) { lesson.step(edit @experiment) }
  if @lesson is some(lesson) and lesson.is_over() { stop_lesson() }
  @experiment.step()
}

// A browser may take its GPU away, as after a long sleep, and then have none for a while.
task find_gpu {
  loop {
    @has_gpu = await gpu.start()
    if @has_gpu == true {
      await gpu.lost()
      @has_gpu = none
    }

    await sleep(2s)
  }
}

task play {
  run while @has_gpu == true and @tank_canvas is some(tank) and @lens_canvas is some(lens)

  var painter = Painter()
  var last_frame = await Window.next_frame(), unspent = step_seconds / 4
  loop {
    now = await Window.next_frame()
    seconds = min(F32((now - last_frame) / 1000.0), longest_frame_seconds)
    last_frame = now
    unspent += seconds
    while unspent >= step_seconds {
      advance()
      unspent -= step_seconds
    }

    graphics.resize_to_display(tank)
    graphics.resize_to_display(lens)
    painter.catch_up(@experiment, seconds)
    painter.draw_tank(tank, @experiment)
    painter.draw_lens(lens, @experiment)
  }
}
