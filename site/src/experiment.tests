import ./commentary { commentary }
import ./helpers { contents }
import ./readout { sand_milliliters, water_milliliters }
import ./rules/tank { place }
import ./shaking { steps_per_second }

fn Experiment.wait(edit self, steps: Int) {
  for _ in 0..steps { @step() }
}

fn Experiment.wait_seconds(edit self, seconds: Int) { @wait(seconds * steps_per_second) }

fn Experiment.wait_for_table(edit self) {
  while not @can_shake() { @step() }
}

fn Experiment.give(edit self, commands: [Command]) {
  for command in commands { @obey(command) }
}

fn Experiment.tap(edit self, x: F32, y: F32) { @give([:press(vec2(x, y)), :release]) }

// Drags the tool sideways at a steady speed.
fn Experiment.drag(edit self, from: Vec2, to_x: F32, seconds: Int) {
  steps = seconds * steps_per_second
  @obey(:press(from))
  for step in 1..=steps {
    @obey(:move(vec2(from.x + F32(step) * (to_x - from.x) / F32(steps), from.y)))
    @step()
  }

  @obey(:release)
}

// Each press takes a tenth of a second, in which water starts to fill the gravel.
fn Experiment.sink_two_drains(edit self) {
  @obey(:pick(:drain))
  for x in [F32(54.5), 68.5] {
    @tap(x, 30)
    @wait(6)
  }
}

// Shakes the tank, and waits for the row to close.
fn Experiment.run_trial(edit self) -> Trial {
  @obey(:shake)
  while @trials[@trials.size - 1].progress == :running { @step() }
  @trials[@trials.size - 1]
}

// The places run from well outside the tank on one side to well outside it on the other.
data Stroke { tool: Tool, x: u8, y: u8 }

fn Stroke.at(self) -> Vec2 { vec2(F32(@x) * 0.6 - 15, F32(@y) * 0.25 - 10) }

// Something that a pupil does. Water, a drain and a thump are this many centimeters across, and
// `bring_back` has a trial's number. Both wrap around, so that any that's generated will do. Only
// a `whole_quake` takes any time, since it waits for the table to stop.
type Move =
  | stroke(Stroke)
  | water(u8)
  | drain(u8)
  | thump(u8)
  | dig_in_air
  | shake
  | whole_quake
  | rebuild
  | undo
  | bring_back(u8)

fn Experiment.make(edit self, move: Move) {
  @give(match move {
    :stroke(stroke) => [:pick(stroke.tool), :press(stroke.at()), :release]
    :water(x) => [:pick(:water), :press(vec2(F32(x % 120), 45)), :release]
    :drain(x) => [:pick(:drain), :press(vec2(F32(x % 120), 30)), :release]
    :thump(x) => [:pick(:thump), :press(vec2(F32(x % 120), 15)), :release]
    :dig_in_air => [:pick(:dig), :press(vec2(90, 54)), :release]
    :shake | :whole_quake => [:shake]
    :rebuild => [:rebuild]
    :undo => [:undo]
    :bring_back(number) => [:bring_back((Int(number) - 1).floor_mod(max(@trials.size, 1)) + 1)]
  })

  if move == :whole_quake { @wait_for_table() }
}

// This begins with a rebuilt town, whose row is trial 1.
fn town_after(moves: [Move]) -> Experiment {
  var experiment = Experiment(:town)
  experiment.give([:shake, :rebuild])
  for move in moves { experiment.make(move) }
  experiment
}

// Water has been poured on it for a second, and is still being poured.
fn watered_town() -> Experiment {
  var experiment = Experiment(:town)
  experiment.give([:pick(:water), :press(vec2(40, 45))])
  experiment.wait_seconds(1)
  experiment
}

// The milliliters of sand and of water.
fn Experiment.totals(self) -> (Int, Int) {
  (sand_milliliters(@state.world.ground), water_milliliters(@state.world.ground))
}

fn Experiment.names(self) -> List<Text> { @trials.map(trial => trial.description()) }

fn figures(trial: Trial) -> Text {
  damage = trial.damage
  "{damage.liquid_percent}% {damage.sinking().to_fixed(1)} cm {damage.tilt().to_fixed(0)}° "
    + "{damage.pipe_rise().to_fixed(1)} cm {damage.volcanoes}"
}

// What a strong quake does to the town if nobody touches it.
const plain_figures = "49% 6.0 cm 14° 12.0 cm 4"

// Both rows measured the same, in every figure and at every point of their lines.
fn repeats(trial: Trial, first: Trial) -> Bool { trial == Trial { ..first, number: trial.number } }

fn Experiment.says_to_wait(self) -> Bool {
  commentary(self).starts_with("Wait until the table stops")
}

test "the damage hardly depends on how long the tank stood before the quake" {
  var prompt = Experiment(:town), late = Experiment(:town)
  late.wait(601)
  (first, second) = (prompt.run_trial().damage, late.run_trial().damage)
  expect (first.sinking() - second.sinking()).abs() < 0.1
    and (first.tilt() - second.tilt()).abs() < 0.5
  expect (first.pipe_rise() - second.pipe_rise()).abs() < 0.1
    and first.volcanoes == second.volcanoes
}

test "an empty tank can be shaken" {
  var experiment = Experiment(:empty)
  expect experiment.run_trial().strains.all(strain => strain == 0)
}

test "whatever is built, a quake conserves it and leaves no gap in any column" (
  scene: Scene,
  strokes: [Stroke; 5],
) {
  set_time_limit(120s)
  var experiment = Experiment(scene)
  for stroke in strokes {
    experiment.obey(:pick(stroke.tool))
    experiment.obey(:press(stroke.at()))
    experiment.wait(6)
  }

  experiment.obey(:release)
  before = contents(experiment.state.world)
  for command in [Command.set_strength(:violent), :shake, :pick(:thump), :press(vec2(60, 20))] {
    experiment.obey(command)
  }

  experiment.wait(30)
  expect contents(experiment.state.world) == before
  for column, count in experiment.state.world.ground.profile.soil_rows {
    expect experiment.state.world.ground.tank.cells[place(column, 0)..place(column, count)].all(
      cell => cell.grains > 0
    )
  }
}

test "a drain that's pressed in a quake only moves the magnifier" {
  var experiment = Experiment(:town)
  experiment.give([:pick(:drain), :shake])
  experiment.wait_seconds(1)
  experiment.tap(54, 20)
  experiment.tap(68, 20)
  expect experiment.totals() == (16_544, 13_357)
  expect not experiment.state.world.ground.tank.cells.any(cell => cell.has(:gravel))
  expect experiment.says_to_wait() and experiment.probe == vec2(68, 20)

  experiment.wait_seconds(30)
  expect experiment.totals() == (16_544, 13_357) and not experiment.says_to_wait()
  expect experiment.names() == ["Town"] and figures(experiment.trials[0]) == plain_figures
}

test "a tamper that's pressed in a quake does nothing until it's pressed again" {
  var experiment = Experiment(:town)
  experiment.give([:pick(:tamp), :shake])
  experiment.wait_seconds(5)
  experiment.obey(:press(vec2(61, 30)))
  for _ in 5..31 {
    experiment.obey(:move(vec2(61, 30)))
    experiment.wait_seconds(1)
    expect experiment.totals() == (16_544, 13_357)
  }

  expect experiment.names() == ["Town"] and figures(experiment.trials[0]) == plain_figures
  experiment.give([:release, :press(vec2(61, 30))])
  experiment.wait_seconds(1)
  expect experiment.totals().1 < 13_357
}

test "water that's being poured stops when a quake starts, and doesn't start again" {
  var experiment = watered_town()
  poured = experiment.totals()
  expect poured.1 > 13_357

  experiment.obey(:shake)
  experiment.wait_seconds(15)
  expect experiment.totals() == poured
}

test "the board says to wait once this quake has stopped a tool, unless Thump is in hand" {
  var experiment = Experiment(:town)
  experiment.give([:pick(:dig), :shake])
  expect commentary(experiment).starts_with("Shaking settles")
  experiment.tap(30, 20)
  expect experiment.says_to_wait()
  experiment.obey(:pick(:thump))
  expect not experiment.says_to_wait()

  experiment.give([:pick(:dig), :rebuild])
  expect not experiment.says_to_wait()
  experiment.obey(:shake)
  expect not experiment.says_to_wait()
  experiment.give([:choose(:island), :press(vec2(30, 20)), :shake])
  expect experiment.says_to_wait()
}

test "a drain is refused where one already stands" {
  var experiment = Experiment(:town)
  experiment.obey(:pick(:drain))
  experiment.tap(54.5, 30)
  with_one = experiment.state.world
  experiment.tap(54.5, 30)
  experiment.tap(55.2, 12)
  expect experiment.state.world == with_one

  experiment.tap(68.5, 30)
  experiment.obey(:shake)
  expect experiment.totals().0 == 15_712 and experiment.names() == ["Town, 2 drains"]
}

test "a drain is refused where there's no soil above or below the pointer" {
  var experiment = Experiment(:empty)
  experiment.obey(:pick(:drain))
  experiment.tap(30, 30)
  experiment.tap(60, 30)
  experiment.obey(:shake)
  expect experiment.names() == ["Empty tank"]

  // The first two are beyond the walls, and the last is under the floor.
  experiment.obey(:choose(:town))
  experiment.tap(-3, 20)
  experiment.tap(123, 20)
  experiment.tap(30, -3)
  experiment.obey(:shake)
  expect experiment.names()[1] == "Town, 1 drain"
}

test "a house that has no room isn't building, so Rebuild still gives back the town" {
  var experiment = Experiment(:town)
  experiment.give([:pick(:model(:house)), :shake])

  // The row is still open at the first of these presses.
  for seconds in [12, 19] {
    experiment.wait_seconds(seconds)
    experiment.tap(61, 30)
  }

  experiment.obey(:shake)
  expect experiment.names() == ["Town", "Town, already shaken"]
  expect figures(experiment.trials[0]) == plain_figures
  experiment.obey(:rebuild)
  expect experiment.state.world == World(:town)
}

test "a drain or a model counts as building just when it appears, and only once in a place" (
  scene: Scene,
  strokes: [Stroke; 5],
) {
  set_time_limit(120s)
  var experiment = Experiment(scene)
  for stroke in strokes {
    experiment.obey(:pick(stroke.tool))
    for click in 0..2 {
      before = copy experiment
      experiment.obey(:press(stroke.at()))
      if stroke.tool is not :drain | :model(_) { continue }

      if experiment.state.world == before.state.world {
        expect experiment.state.changes == before.state.changes
        expect experiment.state.phase == before.state.phase
      } else if stroke.tool == :drain {
        expect click == 0 and experiment.state.changes.drains == before.state.changes.drains + 1
      } else {
        expect click == 0 and experiment.state.changes.is_altered
      }
    }

    experiment.wait(3)
  }
}

test "wherever keeping a tool down would change the ground, so does the shortest tap" (
  scene: Scene,
  strokes: [Stroke; 8],
) {
  set_time_limit(120s)
  var idle = Experiment(scene)
  prepared = copy idle
  idle.step()
  for stroke in strokes {
    var kept_down = copy prepared, tapped = copy prepared
    kept_down.give([:pick(stroke.tool), :press(stroke.at())])
    tapped.make(:stroke(stroke))
    kept_down.step()
    tapped.step()
    expect (tapped.state.world.ground.tank == idle.state.world.ground.tank)
      == (kept_down.state.world.ground.tank == idle.state.world.ground.tank)
  }
}

test "a press of Dig that misses isn't building, so Rebuild still gives back the town" {
  var experiment = Experiment(:town)
  experiment.give([:pick(:dig), :shake])
  experiment.wait_seconds(11)
  experiment.obey(:press(vec2(40, 50)))
  experiment.wait(6)
  experiment.give([:release, :shake, :rebuild])
  expect experiment.names() == ["Town", "Town, already shaken, cut short"]
  expect experiment.state.world == World(:town)
}

test "a tool that's dragged from the air into the ground is building once it gets there" {
  var experiment = Experiment(:town)
  experiment.tap(61, 18)
  experiment.give([:pick(:dig), :press(vec2(40, 50)), :move(vec2(40, 25))])
  experiment.wait(6)
  dug = experiment.state.world.ground.tank
  experiment.give([:release, :shake, :rebuild])
  expect experiment.names() == ["Town, altered, already shaken, cut short"]
  expect experiment.state.world.ground.tank == dug
}

test "a press of any tool gets into the tank's name just when it changes the tank" (
  scene: Scene,
  strokes: [Stroke; 8],
) {
  set_time_limit(120s)
  prepared = Experiment(scene)

  // The last of these takes away the town's tower, and touches no soil.
  for stroke in strokes[..] + [Stroke { tool: :dig, x: 127, y: 200 }] {
    var experiment = copy prepared
    experiment.give([:pick(stroke.tool), :press(stroke.at())])
    expect (experiment.state.changes == Changes {})
      == (experiment.state.world == prepared.state.world)
  }
}

test "no pipe rises in a dry tank, even as a trench caves in on it" {
  var experiment = Experiment(:dry_town)
  experiment.give([:pick(:dig), :press(vec2(40, 3))])
  experiment.wait(90)
  expect figures(experiment.run_trial()) == "0% 1.2 cm 1° 0.0 cm 0"
}

test "the riverbed's row has all of its sinking, though little of its sand stays liquid for long" {
  var experiment = Experiment(:riverbed)
  expect figures(experiment.run_trial()) == "23% 5.5 cm 16° 11.6 cm 2"
}

fn Experiment.volcano_columns(self) -> List<Int> {
  @state.world.volcanoes.map(volcano => volcano.column).sorted()
}

test "clay that's poured over a wreck seals the volcanoes under it, and the rest gush again" {
  set_time_limit(4m)
  var wreck = Experiment(:town)
  wreck.give([:shake, :pick(:soil(:clay))])
  wreck.wait_seconds(60)
  expect wreck.volcano_columns() == [32, 49, 72, 89]

  var capped = copy wreck, half_capped = copy wreck
  capped.drag(vec2(0, 34), 120, 10)
  damage = capped.run_trial().damage
  expect damage.liquid_percent == 0 and not damage.had_liquid and damage.volcanoes == 0

  half_capped.drag(vec2(0, 34), 60, 5)
  expect half_capped.volcano_columns() == [72, 89]
  expect half_capped.run_trial().damage.volcanoes == 2
  expect half_capped.volcano_columns() == [72, 89]

  expect wreck.run_trial().damage.volcanoes == 4
}

test "clay that's swapped for clay seals a volcano, which is building though no cell changes" {
  set_time_limit(2m)
  var experiment = Experiment(:town)
  experiment.give([:pick(:soil(:clay)), :set_strength(:violent)])
  for y in [F32(32), 28] { experiment.drag(vec2(0, y), 120, 10) }
  experiment.obey(:shake)
  experiment.wait_seconds(11)
  wreck = experiment.state.world
  experiment.tap(89.5, 27)  // The clay is thicker than the brush here.
  expect experiment.state.world.ground.tank.cells == wreck.ground.tank.cells
  expect experiment.volcano_columns() == [32, 49, 72] and wreck.volcanoes.size == 4

  experiment.give([:shake, :rebuild])
  expect experiment.volcano_columns() == [32, 49, 72]
}
