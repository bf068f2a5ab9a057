// What the teacher says and does.
import shading { Vec2, vec2 }
import ./experiment { Command }
import ./tools { Tool }

// Times are in seconds.
pub type Cue = say(Text) | give(Command) | press | wait(F32) | glide(Vec2, F32)

pub const plan: List<Cue> = first_quake() + drains() + tamping() + dry_ground() + other_places()

fn first_quake() -> List<Cue> {
  var cues: List<Cue> = [
    :give(:choose(:town)),
    :give(:set_strength(:strong)),
    :say(
      "This town stands on clay, over loose, wet sand. Watch what a thump does, or try one yourself."
    ),
    :wait(1),
  ]

  cues.append(taps(:thump, [vec2(33, 13)]))
  cues + [
    :wait(4),
    :say(
      "The grains settled closer, and squeezed the water between them. The blue is its pressure, spreading."
    ),
    :wait(6),
    :give(:choose(:town)),
    :say("Now for a fresh tank, and an earthquake."),
    :wait(1.5),
    :give(:shake),
    :wait(2.5),
    :say(
      "Where the water pressure matches the weight above, the sand turns liquid. Houses sink, and pipes float."
    ),
    :wait(8),
    :say("The trapped water has cracked the clay, and boils out in little sand volcanoes."),
    :wait(8),
    :say(
      "As the pressure leaks away, the ground is firm again. The tank has just as much sand and water as before."
    ),
    :wait(8),
  ]
}

fn drains() -> List<Cue> {
  var cues: List<Cue> = [
    :give(:rebuild),
    :say("Let's rebuild the town, and sink some gravel drains."),
  ]
  cues.append(taps(:drain, [
    vec2(11, 32), vec2(30, 32), vec2(51, 32), vec2(71, 32), vec2(91, 32), vec2(109, 32),
  ]))
  cues + shake(
    "Here's the very same shake, but the water has a way out. The dashed lines show what happened last time.",
    13,
  )
}

fn tamping() -> List<Cue> {
  cues: List<Cue> = [
    :give(:choose(:town)),
    :say(
      "Or we can tamp the sand, so that it has no room left to settle. Let's do just the left side."
    ),
    :give(:pick(:tamp)),
    :glide(vec2(0, 34), 0.8),
    :press,
    :wait(0.4),
    :glide(vec2(74, 34), 6),
    :give(:leave),
  ]

  cues + shake("Packed sand squeezes no water. But pressure can still creep in from next door.", 18)
}

fn dry_ground() -> List<Cue> {
  cues: List<Cue> = [
    :give(:pick(:thump)),
    :give(:choose(:dry_town)),
    :say("What if the loose sand had no water in it?"),
    :wait(3),
  ]
  cues + shake("It settles a little, but dry ground never turns liquid.", 11)
}

fn other_places() -> List<Cue> {
  riverbed: List<Cue> = [
    :give(:choose(:riverbed)),
    :give(:set_strength(:violent)),
    :say("Half of this street was built over an old riverbed. Which half would you live in?"),
    :wait(5),
  ]

  island: List<Cue> = [
    :give(:choose(:island)),
    :say("This island was made by tipping sand into the sea."),
    :wait(4),
  ]
  riverbed
    + shake("Both halves feel the same quake. It's the ground that makes the difference.", 18)
    + island
    + shake(
      "Liquid sand can't hold a slope, so the shores flow away. There's no clay here, and so no volcanoes.",
      20,
    )
}

fn shake(remark: Str, seconds: F32) -> List<Cue> { [:give(:shake), :say(remark), :wait(seconds)] }

fn taps(tool: Tool, points: [Vec2]) -> List<Cue> {
  var cues: List<Cue> = [:give(:pick(tool))]
  for point in points {
    cues.append([:glide(point, 0.6), :press, :give(:release), :wait(0.2)])
  }

  cues + [:give(:leave)]
}
