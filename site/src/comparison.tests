import ./scenes { Scene }
import ./shaking { Strength }
import ./trial { Progress }
import ./world { World }

pub fn texts(damage: Damage, other: Damage?) -> List<Text> {
  lines(damage, other).map(line => "{line.name} | {line.other} | {line.trial} | {line.difference}")
}

fn is_fair(trial: Trial, other: Trial) -> Bool {
  comparison = compare([other, trial], trial.number, other.number) else panic("both are there")
  not comparison.is_unfair()
}

test "models are listed from left to right, with no trees, and a little liquid has no difference" {
  damage = Damage {
    had_liquid: true,
    volcanoes: 3,
    models: [
      ModelDamage { kind: :tower, across: 100, sinking: 2.04, tilt: 3.4 },
      ModelDamage { kind: :tree, across: 50 },
      ModelDamage { kind: :pipe, across: 20, rise: 1.26 },
      ModelDamage { kind: :house, across: 9, sinking: 1, tilt: 7 },
    ],
  }

  other = Damage {
    liquid_percent: 12,
    had_liquid: true,
    volcanoes: 1,
    models: [
      ModelDamage { kind: :house, across: 9, sinking: 1, tilt: 4 },
      ModelDamage { kind: :house, across: 20 },
      ModelDamage { kind: :tower, across: 100, sinking: 1.96, tilt: 2.6 },
    ],
  }

  expect texts(damage, other) == [
    "House at 9 | 1.0 cm, 4° | 1.0 cm, 7° | same, 3° more",
    "House at 20 | 0.0 cm, 0° | — | ",
    "Pipe at 20 | — | 1.3 cm | ",
    "Tower at 100 | 2.0 cm, 3° | 2.0 cm, 3° | same",
    "Liquid sand | 12% | <1% | ",
    "Volcanoes | 1 | 3 | 2 more",
  ]
}

test "an empty tank that's alone has only its liquid sand and its volcanoes" {
  expect texts(Damage { models: [] }, none) == ["Liquid sand | — | 0% | ", "Volcanoes | — | 0 | "]
}

type Few = Int where 0 <= it <= 2

// Each model rises by its place in the list, so no two are alike.
fn stand(places: [(Kind, Few)]) -> List<ModelDamage> {
  List.filled_by(places.size, i => ModelDamage {
    kind: places[i].0,
    across: places[i].1,
    rise: F32(i),
  })
}

test "models pair up as they would if each in turn took the first free one with its name" (
  ours: List<(Kind, Few)>,
  theirs: List<(Kind, Few)>,
) {
  var free = stand(theirs).filter(model => model.kind != :tree)
  var expected = List<(ModelDamage?, ModelDamage?)>()
  for model in stand(ours).filter(model => model.kind != :tree) {
    at = free.find_where(other => (other.kind, other.across) == (model.kind, model.across))
    expected.push((model, if at is some(i) { free.remove(i) } else { none }))
  }

  for other in free { expected.push((none, other)) }
  expected.sort_by(((model, other)) => {
    either = model else (other else panic("a pair has one"))
    (either.across, Int(either.kind))
  })

  expect pairs(stand(ours), stand(theirs)).map(pair => (pair.model, pair.other)) == expected
  ids = lines(Damage { models: stand(ours) }, Damage { models: stand(theirs) }).map(line => line.id)
  expect Set.of(ids).size == ids.size
}

// Each of these changes one thing about a strong quake in the town.
fn row(number: Int, changed: [Condition]) -> Trial {
  changes = Changes {
    drains: changed.count(condition => condition == :drains),
    is_tamped: changed.has(:tamped),
    is_altered: changed.has(:altered),
    is_shaken: changed.has(:shaken),
  }

  scene: Scene = if changed.has(:scene) { :island } else { :town }
  strength: Strength = if changed.has(:quake) { :gentle } else { :strong }
  Trial {
    ..Trial(number, scene, strength, changes, World(:empty)),
    is_thumped: changed.has(:thumped),
    progress: if changed.has(:cut_short) { Progress.cut_short } else { :finished },
  }
}

test "each difference is named, and two are one too many" {
  (first, second) = (each(Condition.all), each(Condition.all))
  (plain, one, two) = (row(1, []), row(2, [first]), row(3, [first, second]))
  expect differences(one, plain) == [first] and is_fair(one, plain)
  expect is_fair(plain, two) == (first == second)
  expect differences(two, one)
    == if first != second or first == :drains { [second][..] } else { [] }
}

test "a trial that's still measuring doesn't differ from one that has finished" {
  expect differences(Trial { ..row(2, []), progress: :running }, row(1, [])).is_empty()
}

test "a trial starts beside the latest earlier row with its quake and its plain name" {
  (spoiler, own) = (each(Condition.all), each([Condition.drains], [Condition.altered]))
  plain = own.filter(condition => condition == :altered)
  spoiled = if plain.has(spoiler) { List<Condition>() } else { plain + [spoiler] }
  trials = [row(5, plain), row(6, plain), row(7, spoiled), row(8, own + [:thumped]), row(9, plain)]
  expect first_partner(trials[3], trials) == 6
  expect first_partner(trials[3], trials[2..]) == 7
  expect first_partner(trials[3], trials[3..]) is none
}
