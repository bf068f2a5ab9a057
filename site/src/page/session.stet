// The class's work, and the lesson that may be playing on it. Only this file can change them, so it
// has no tasks or handlers, and each function that it offers claims what it keeps.
import browser
import ../experiment { Command, Experiment, has_pressed, may_have_replaced_tank }
import ../lesson { Lesson }

// A button's press that's waiting for the person's answer.
pub data Pending { command: Command, starts_lesson: Bool = false }
  where command is :choose(_) or (command is :rebuild | :bring_back(_) and not starts_lesson)

pub var pending: Pending? = none
pub var experiment = first_experiment()

pub var lesson: Lesson? = if Window.matches_media("(prefers-reduced-motion: reduce)") {
  none
} else {
  Lesson(repeats: true)
}

// So the teacher never has a person's own tank to throw away.
tested claim @lesson is none or not @experiment.state.changes.is_altered

fn first_experiment() -> Experiment { Experiment(:town) }

// This shows the prover that there is an experiment that keeps all of its type's claims.
pub spec fn any_experiment() -> Experiment { Experiment(:empty) }

// Whatever a person does takes over from the lesson, except for looking around with the magnifier.
pub fn send(command: Command) {
  claim @experiment.keeps_notebook(old @experiment)
  claim @experiment.keeps_tank(old @experiment) or command.may_replace_tank() or command is :undo

  // No command loses a person's work. If it would, all that happens is that they're asked.
  claim if old @experiment.would_lose_work(command) {
    identical(@experiment, old @experiment)
      and identical(@lesson, old @lesson)
      and identical(@pending, some(Pending { command }))
  } else {
    identical(@pending, old @pending)
  }

  // Undo never asks, and always stops the lesson.
  claim if command is :undo { identical(@pending, old @pending) and @lesson is none }

  // None starts a lesson, and none but looking around is carried out while one goes on playing.
  claim @lesson is none
    or (identical(@lesson, old @lesson)
      and identical(@experiment.state.world, old @experiment.state.world))

  // Only replacing the tank changes its totals, or else Undo or a building tool while it's still.
  claim @experiment.conserves(old @experiment)
    or command.may_replace_tank()
    or ((command is :undo or (command is :press(_) and old @experiment.tool != :thump))
      and not old @experiment.state.world.is_quaking())

  if @lesson is not none and command is :move(_) | :leave | :release {
    if command is :move(at) { @experiment.look_at(at) }
    return
  }

  if @experiment.would_lose_work(command) {
    @pending = Pending { command }
  } else {
    take_over(command)
  }
}

fn take_over(command: Command) {
  stop_lesson()
  @experiment.obey(command)
}

pub fn keep_tank() {
  claim @pending is none
    and identical(@experiment, old @experiment)
    and identical(@lesson, old @lesson)

  @pending = none
}

// Does what the button that raised the question would have done.
pub fn throw_tank_away() {
  claim @pending is none and @experiment.keeps_notebook(old @experiment)
  claim if old @pending is some(pressed) {
    any Experiment.obey(_, command) returned _ { identical(command, pressed.command) }
      and (@lesson is not none) == pressed.starts_lesson
      and (if @lesson is some(lesson) {
        not lesson.repeats and not @experiment.state.changes.is_altered
      })
  } else {
    identical(@experiment, old @experiment) and identical(@lesson, old @lesson)
  }

  pressed = @pending.take() else return
  take_over(pressed.command)
  if pressed.starts_lesson { start_lesson() }
}

// Where the keys act: at the person's hand, or else at the magnifier.
pub live aim = if @lesson is none and @experiment.hand is some(hand) {
  hand.at
} else {
  @experiment.probe
}

// The lesson begins with a fresh town, so it asks whenever the town's button would.
pub fn start_lesson() {
  claim identical(@experiment, old @experiment)
  claim if @experiment.state.changes.is_altered {
    identical(@lesson, old @lesson) and @pending is some(pressed) and pressed.starts_lesson
  } else {
    identical(@pending, old @pending) and @lesson is some(lesson) and not lesson.repeats
  }

  if @experiment.would_lose_work(:choose(:town)) {
    @pending = Pending { command: :choose(:town), starts_lesson: true }
  } else {
    @lesson = Lesson(repeats: false)
  }
}

// The teacher puts down whatever tool was in use.
pub fn stop_lesson() {
  claim @lesson is none and identical(@experiment.state.world, old @experiment.state.world)
  claim @experiment.keeps_notebook(old @experiment) and @experiment.keeps_tank(old @experiment)
  claim identical(@pending, old @pending)
  claim old @lesson is none or (@experiment.tool == :thump and @experiment.hand is none)

  if @lesson.take() is none { return }
  @experiment.obey(:leave)
  @experiment.obey(:pick(:thump))
}

// One step of time.
pub fn advance() {
  claim @experiment.keeps_notebook(old @experiment)
  claim @experiment.keeps_tank(old @experiment) or old @lesson is not none

  // Unless the teacher replaces the tank, its totals only change between quakes, under a tool.
  claim @experiment.conserves(old @experiment)
    or may_have_replaced_tank()
    or (not old @experiment.state.world.is_quaking()
      and (old @experiment.is_tool_at_work() or has_pressed()))

  // The teacher's commands raise no question, and time answers none.
  claim identical(@pending, old @pending)

  // Time never starts a lesson afresh, or leaves one in place that's over.
  claim Lesson.new never called and (if @lesson is some(lesson) { not lesson.is_over() })

  // Once a person has taken over, the teacher gives no commands.
  claim if old @lesson is none { Experiment.obey never called and @lesson is none }

  if edit @lesson is some(lesson) { lesson.step(edit @experiment) }
  if @lesson is some(lesson) and lesson.is_over() { stop_lesson() }
  @experiment.step()
}
