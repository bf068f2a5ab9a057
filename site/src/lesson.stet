// The teacher's demonstration. It gives the same commands that a person can. When it gets to the
// end it's over, unless it's one that repeats.
import shading { Vec2, vec2 }
import ./experiment { Experiment, has_pressed, may_have_replaced_tank }
import ./lesson_plan { plan }
import ./shaking { step_seconds }

// `elapsed` is the time that's been spent on the current cue, and `hand` is where that found it.
pub type Lesson {
  pub readonly repeats: Bool,
  pub readonly caption: Text = "",
  cue: Int = 0,
  elapsed: F32 = 0,
  hand: Vec2 = vec2(60, 40),
}
  // Unless it repeats, a lesson never goes back to a cue, so it only gives each of its quakes once.
  claim every pub method { @repeats == old @repeats and (@repeats or @cue >= old @cue) }

pub fn Lesson.new(repeats: Bool) -> Lesson { Lesson { repeats } }

pub fn Lesson.is_over(self) -> Bool { @cue == plan.size }

// Follows the plan for one step, in which it may get through several cues that take no time.
pub fn Lesson.step(edit self, edit experiment: Experiment) {
  claim keeps_totals(old experiment, experiment)
  claim experiment.keeps_notebook(old experiment)

  @elapsed += step_seconds
  while not @is_over() {
    invariant keeps_totals(old experiment, experiment)
    invariant experiment.keeps_notebook(old experiment)
    invariant @repeats == old @repeats and (@repeats or @cue >= old @cue)

    match plan[@cue] {
      :say(words) => @caption = words
      :give(command) => experiment.obey(command)
      :wait(seconds) => if @elapsed < seconds { return }
      :glide(to, seconds) => if not @glide(edit experiment, to, seconds) { return }
      :tap(at) => {
        if not @glide(edit experiment, at, 0.8) { return }
        experiment.obey(:press(at))
        experiment.obey(:release)
      }
    }

    (@cue, @elapsed) = (@cue + 1, 0)
    if @repeats and @is_over() { @cue = 0 }
  }
}

// Unless the teacher replaces the tank, a quake goes on with the same totals, whatever is pressed.
// At any other time, it takes a press to change them or to set a tool to work.
spec fn keeps_totals(before: Experiment, after: Experiment) -> Bool {
  may_have_replaced_tank()
    or if before.state.world.is_quaking() {
      after.state.world.is_quaking() and after.conserves(before)
    } else {
      has_pressed()
        or (after.conserves(before) and (before.is_tool_at_work() or not after.is_tool_at_work()))
    }
}

// Moves the hand on its way, and returns true once it has arrived.
fn Lesson.glide(edit self, edit experiment: Experiment, to: Vec2, seconds: F32) -> Bool {
  experiment.obey(:move(@hand.mix(to, min(@elapsed / seconds, 1))))
  if @elapsed < seconds { return false }
  @hand = to
  true
}
