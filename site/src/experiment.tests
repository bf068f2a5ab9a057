// What the tests of the experiment's parts share. Those are in experiment/, by subject.
import ./readout { sand_milliliters, water_milliliters }
import ./shaking { steps_per_second }

fn Experiment.wait(edit self, steps: Int) {
  for _ in 0..steps { @step() }
}

fn Experiment.wait_seconds(edit self, seconds: Int) { @wait(seconds * steps_per_second) }

fn Experiment.wait_for_table(edit self) {
  while not @can_shake() { @step() }
}

fn Experiment.give(edit self, commands: [Command]) {
  for command in commands { @obey(command) }
}

fn Experiment.tap(edit self, x: F32, y: F32) { @give([:press(vec2(x, y)), :release]) }

// Drags the tool sideways at a steady speed.
fn Experiment.drag(edit self, from: Vec2, to_x: F32, seconds: Int) {
  steps = seconds * steps_per_second
  @obey(:press(from))
  for step in 1..=steps {
    @obey(:move(vec2(from.x + F32(step) * (to_x - from.x) / F32(steps), from.y)))
    @step()
  }

  @obey(:release)
}

// Each press takes a tenth of a second, in which water starts to fill the gravel.
fn Experiment.sink_two_drains(edit self) {
  @obey(:pick(:drain))
  for x in [F32(54.5), 68.5] {
    @tap(x, 30)
    @wait(6)
  }
}

// Shakes the tank, and waits for the row to close.
fn Experiment.run_trial(edit self) -> Trial {
  @obey(:shake)
  while @trials[@trials.size - 1].progress == :running { @step() }
  @trials[@trials.size - 1]
}

// The places run from well outside the tank on one side to well outside it on the other.
data Stroke { tool: Tool, x: u8, y: u8 }

fn Stroke.at(self) -> Vec2 { vec2(F32(@x) * 0.6 - 15, F32(@y) * 0.25 - 10) }

// Something that a pupil does. Water, a drain and a thump are this many centimeters across, and
// `bring_back` has a trial's number. Both wrap around, so that any that's generated will do. Only
// a `whole_quake` takes any time, since it waits for the table to stop.
type Move =
  | stroke(Stroke)
  | water(u8)
  | drain(u8)
  | thump(u8)
  | dig_in_air
  | shake
  | whole_quake
  | rebuild
  | undo
  | bring_back(u8)

fn Experiment.make(edit self, move: Move) {
  @give(match move {
    :stroke(stroke) => [:pick(stroke.tool), :press(stroke.at()), :release]
    :water(x) => [:pick(:water), :press(vec2(F32(x % 120), 45)), :release]
    :drain(x) => [:pick(:drain), :press(vec2(F32(x % 120), 30)), :release]
    :thump(x) => [:pick(:thump), :press(vec2(F32(x % 120), 15)), :release]
    :dig_in_air => [:pick(:dig), :press(vec2(90, 54)), :release]
    :shake | :whole_quake => [:shake]
    :rebuild => [:rebuild]
    :undo => [:undo]
    :bring_back(number) => [:bring_back((Int(number) - 1).floor_mod(max(@trials.size, 1)) + 1)]
  })

  if move == :whole_quake { @wait_for_table() }
}

// This begins with a rebuilt town, whose row is trial 1.
fn town_after(moves: [Move]) -> Experiment {
  var experiment = Experiment(:town)
  experiment.give([:shake, :rebuild])
  for move in moves { experiment.make(move) }
  experiment
}

// Water has been poured on it for a second, and is still being poured.
fn watered_town() -> Experiment {
  var experiment = Experiment(:town)
  experiment.give([:pick(:water), :press(vec2(40, 45))])
  experiment.wait_seconds(1)
  experiment
}

// The milliliters of sand and of water.
fn Experiment.totals(self) -> (Int, Int) {
  (sand_milliliters(@state.world.ground), water_milliliters(@state.world.ground))
}

fn Experiment.names(self) -> List<Text> { @trials.map(trial => trial.description()) }

fn figures(trial: Trial) -> Text {
  damage = trial.damage
  "{damage.liquid_percent}% {damage.sinking().to_fixed(1)} cm {damage.tilt().to_fixed(0)}° "
    + "{damage.pipe_rise().to_fixed(1)} cm {damage.volcanoes}"
}

// What a strong quake does to the town if nobody touches it.
const plain_figures = "49% 6.0 cm 14° 12.0 cm 4"

// Both rows measured the same, in every figure and at every point of their lines.
fn repeats(trial: Trial, first: Trial) -> Bool { trial == Trial { ..first, number: trial.number } }
