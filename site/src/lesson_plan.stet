// What the teacher says and does.
import shading { Vec2, vec2 }
import ./experiment { Command }

// The teacher's hand never slips.
pub type TeachersCommand = Command where it is not :undo

// A tap moves the hand to a point and presses there once. Times are in seconds.
pub type Cue = say(Text) | give(TeachersCommand) | wait(F32) | glide(Vec2, F32) | tap(Vec2)

pub const plan: List<Cue> = thump + quake + drains + tamping + dry_ground + riverbed + island

const thump: List<Cue> = [
  :give(:choose(:town)),
  :give(:set_strength(:strong)),
  :give(:pick(:thump)),
  :say("This town stands on clay, over loose, wet sand. Watch a thump, or try one yourself."),
  :wait(1),
  :tap(vec2(30, 16)),
  :give(:leave),
  :wait(4),
  :say("The grains settled closer, and squeezed the water. The blue is its pressure, spreading."),
  :wait(6),
]

const quake: List<Cue> = [
  :give(:choose(:town)),
  :say("Now for a fresh tank, and an earthquake."),
  :wait(1.5),
  :give(:shake),
  :wait(2.5),
  :say("Where the water carries all the weight, the sand is liquid. Houses sink, and pipes float."),
  :wait(7),
  :say("The trapped water has cracked the clay, and boils out in little sand volcanoes."),
  :wait(9),
  :say("As the pressure leaks away, the ground firms up. Not a grain or a drop has been lost."),
  :wait(8),
]

const drains: List<Cue> = [
  :give(:rebuild),
  :say("Let's rebuild the town, with gravel drains. The dashed lines show the old damage."),
  :give(:pick(:drain)),
  :tap(vec2(11, 32)),
  :tap(vec2(30, 32)),
  :tap(vec2(51, 32)),
  :tap(vec2(71, 32)),
  :tap(vec2(91, 32)),
  :tap(vec2(109, 32)),
  :give(:leave),
  :wait(1),
  :give(:shake),
  :say("Here's the very same shake, but now the water has a way out."),
  :wait(12),
]

const tamping: List<Cue> = [
  :give(:choose(:town)),
  :say("Or we can tamp the sand, so that it has no room to settle. Let's do just the left side."),
  :give(:pick(:tamp)),
  :glide(vec2(0, 34), 0.8),
  :give(:press(vec2(0, 34))),
  :wait(0.4),
  :glide(vec2(74, 34), 6),
  :give(:leave),
  :give(:pick(:thump)),
  :give(:shake),
  :say("Packed sand squeezes no water. But pressure can still creep in from next door."),
  :wait(17),
]

const dry_ground: List<Cue> = [
  :give(:choose(:dry_town)),
  :say("What if the loose sand had no water in it?"),
  :wait(3),
  :give(:shake),
  :say("It settles a little, but dry ground never turns liquid."),
  :wait(11),
]

const riverbed: List<Cue> = [
  :give(:choose(:riverbed)),
  :give(:set_strength(:violent)),
  :say("Half of this street was built over an old riverbed. Which half would you live in?"),
  :wait(5),
  :give(:shake),
  :say("Both halves feel the same quake. It's the ground that makes the difference."),
  :wait(18),
]

const island: List<Cue> = [
  :give(:choose(:island)),
  :say("This island was made by tipping sand into the sea."),
  :wait(4),
  :give(:shake),
  :say("Liquid sand can't hold a slope, so the shores flow away."),
  :wait(18),
]
