import ../helpers { contents }

test "Undo gives back what a drag found as it was pressed, though it began in the air" {
  var experiment = Experiment(:town)
  experiment.make(:water(40))
  experiment.obey(:pick(:dig))
  found = experiment.state.world
  experiment.obey(:press(vec2(90, 54)))
  experiment.wait(20)
  expect experiment.state.world != found

  for x in [F32(90), 80, 70] {
    experiment.obey(:move(vec2(x, 15)))
    experiment.wait(5)
  }

  // The tool is still down, and has to let go.
  experiment.give([:set_strength(:gentle), :undo, :move(vec2(30, 15))])
  expect experiment.state.world == found
    and (experiment.tool, experiment.strength) == (:dig, :gentle)
  experiment.wait(5)
  expect contents(experiment.state.world) == contents(found)

  experiment.obey(:undo)
  expect experiment.state.world == World(:town) and not experiment.can_undo()
}

test "Undo goes back ten presses, and those that built nothing don't use up any of the ten" {
  var experiment = Experiment(:town), found = List<World>()
  for k in 0..11 {
    found.push(experiment.state.world)
    experiment.give([:pick(:drain), :press(vec2(5.5 + F32(k) * 10, 30))])
    experiment.wait(2)
  }

  // The tower has no room, and Dig is in the air.
  for (tool, y) in [(Tool.model(:tower), F32(30)), (Tool.dig, F32(54)), (Tool.thump, F32(20))] {
    experiment.give([:pick(tool), :press(vec2(61, y))])
    experiment.wait(2)
  }

  for k in reverse 1..11 {
    experiment.obey(:undo)
    expect experiment.state.world == found[k] and experiment.state.changes == Changes { drains: k }
  }

  before = copy experiment
  experiment.obey(:undo)
  expect not before.can_undo() and experiment == before
}

test "Undo waits for the table to stop, and then closes the row as it stood and undoes the quake" {
  var experiment = Experiment(:town)
  experiment.give([:pick(:drain), :press(vec2(54.5, 30)), :shake])
  experiment.wait_seconds(9)
  before = copy experiment
  experiment.obey(:undo)
  expect not before.can_undo() and experiment == before

  experiment.wait_seconds(3)
  open = experiment.trials[0]
  experiment.obey(:undo)
  expect experiment.state.world == World(:town) and not experiment.can_rebuild()
  experiment.wait(30)
  expect open.progress == :running and experiment.trials == [Trial { ..open, progress: :finished }]
  experiment.obey(:shake)
  expect experiment.names() == ["Town, 1 drain", "Town"]
}

test "presses are forgotten when the tank is replaced, but not by a button that does nothing" {
  replacing: List<List<Move>> = [
    [:water(20), :thump(30), :rebuild],
    [:water(20), :bring_back(1)],
    [:water(20), :thump(30), :drain(40), :undo, :rebuild],
  ]

  expect replacing.filter(moves => town_after(moves).can_undo()) == []
  expect town_after([:water(20), :rebuild]).can_undo()

  var experiment = town_after([:water(20)])
  experiment.obey(:bring_back(7))
  expect experiment.can_undo()
  experiment.obey(:choose(:town))
  expect not experiment.can_undo()
}

// Whether Rebuild works, whether each button asks first, and the next row's name.
fn Experiment.outlook(self) -> (Bool, List<Bool>, Text?) {
  var next = copy self
  next.obey(:shake)
  buttons = [Command.rebuild, :choose(:island), :bring_back(1), :undo]
  (@can_rebuild(), buttons.map(button => @would_lose_work(button)), next.names().last())
}

test "a press that's undone leaves no trace in the next row's name, or in which buttons ask" {
  set_time_limit(2m)
  starts: List<List<Move>> = [
    [],
    [:water(20)],
    [:thump(20)],
    [:water(20), :thump(30)],
    [:water(20), :whole_quake],
    [:water(20), :whole_quake, :drain(40)],
    [:water(20), :whole_quake, :bring_back(2)],
    [:water(20), :whole_quake, :bring_back(2), :thump(50)],
  ]

  slips: List<List<Move>> = [
    [:water(60), :undo],
    [:drain(60), :undo],
    [:drain(60), :thump(70), :undo],
    [:water(60), :whole_quake, :undo],
    [:water(60), :drain(70), :undo, :undo],
  ]

  before = town_after(each(starts))
  for slip in slips {
    var undone = copy before
    for move in slip { undone.make(move) }
    expect undone.state.world == before.state.world
      and undone.state.is_held() == before.state.is_held()
    expect undone.outlook() == before.outlook()
  }
}

type MoveOnHistory = Move where it is :stroke(_) | :undo | :rebuild

// The onlooker keeps a copy of everything from before each press that changed the soil or the
// models.
test "whatever is done, Undo gives back what an onlooker saw before the latest press that built" (
  scene: Scene,
  moves: [MoveOnHistory; 8],
) {
  set_time_limit(120s)
  var experiment = Experiment(scene), seen = List<Experiment>()
  for move in moves {
    before = copy experiment
    experiment.make(move)
    if move is :stroke(stroke) {
      if stroke.tool != :thump and experiment.state.world != before.state.world {
        seen.push(before)
      }
    } else if move == :rebuild {
      if before.can_rebuild() { seen.clear() }
    } else {
      var expected = seen.pop() else before, undone = copy experiment
      expect undone.state.world == expected.state.world and undone.outlook() == expected.outlook()
      undone.obey(:rebuild)
      expected.obey(:rebuild)
      expect undone.state.world == expected.state.world
        and undone.state.changes == expected.state.changes
    }

    expect experiment.can_undo() == not seen.is_empty()
    experiment.step()
  }
}
