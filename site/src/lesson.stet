// The teacher's demonstration. It gives the same commands that a person can, and starts again when
// it gets to the end.
import shading { Vec2, smoothstep, vec2 }
import ./experiment { Experiment }
import ./lesson_plan { plan }
import ./shaking { step_seconds }

// `elapsed` is the time that's been spent on the current cue, and `hand` is where that found it.
pub type Lesson {
  pub readonly caption: Text = "",
  cue: Int = 0,
  elapsed: F32 = 0,
  hand: Vec2 = vec2(60, 40),
}

pub fn Lesson.new() -> Lesson { Lesson {} }

// Follows the plan for one step, in which it may get through several cues that take no time.
pub fn Lesson.step(edit self, edit experiment: Experiment) {
  @elapsed += step_seconds
  loop {
    match plan[@cue] {
      :say(words) => @caption = words
      :give(command) => experiment.obey(command)
      :press => experiment.obey(:press(@hand))
      :wait(seconds) => if @elapsed < seconds { return }
      :glide(to, seconds) => {
        experiment.obey(:move(@hand.mix(to, min(@elapsed / seconds, 1))))
        if @elapsed < seconds { return }
        @hand = to
      }
    }

    (@cue, @elapsed) = ((@cue + 1) % plan.size, 0)
  }
}
