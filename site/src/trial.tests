import shading { vec2 }
import ./helpers { shaken }

fn row(scene: Scene, changes: Changes = Changes {}) -> Trial {
  Trial(1, scene, :strong, changes, World(scene))
}

test "a row's name has each word just when it applies, and in one order" {
  (is_altered, is_tamped, is_shaken) = (each(false, true), each(false, true), each(false, true))
  (drains, is_thumped, progress) = (each(0..3), each(false, true), each(Progress.all))
  trial = Trial {
    ..row(:island, changes: Changes { drains, is_tamped, is_altered, is_shaken }),
    is_thumped,
    progress,
  }

  words: List<(Text, Bool)> = [
    ("Island", true),
    ("altered", is_altered),
    ("1 drain", drains == 1),
    ("2 drains", drains == 2),
    ("tamped", is_tamped),
    ("already shaken", is_shaken),
    ("thumped", is_thumped),
    ("cut short", progress == :cut_short),
  ]

  expect trial.description() == words.filter(word => word.1).map(word => word.0).join(", ")
}

test "a row keeps the worst of each kind of damage, however well the tank looks later" {
  var trial = row(:town), fresh = World(:town)
  trial.watch(shaken(:town, 8))
  worst = trial.damage
  expect worst.liquid_percent > 0 and worst.volcanoes > 0
  expect worst.sinking() > 0 and worst.tilt() > 0 and worst.pipe_rise() > 0

  while trial.progress == :running { trial.watch(fresh) }
  expect trial.damage == worst and trial.strains.size == 2
}

test "a row is open for all ten seconds of a quake, even if nothing turns liquid" {
  var trial = row(:dry_town), world = World(:dry_town), steps = 0
  world.shake(each(Strength.all))
  while world.is_quaking() {
    expect trial.progress == :running
    world.step()
    trial.watch(world)
    steps += 1
  }

  expect 600 <= steps <= 601

  // It then closes at its next sample.
  for _ in 0..12 { trial.watch(world) }
  expect trial.progress == :finished and not trial.damage.had_liquid
}

test "a row closes after 30 seconds, even if the sand is still liquid" {
  var trial = row(:town)
  wreck = shaken(:town, 11)
  while trial.progress == :running { trial.watch(wreck) }
  expect trial.progress == :finished and trial.strains.size == 30 * 5 + 1
}

test "each model has its own figures, and the row has the greatest of them" {
  var trial = row(:town), world = World(:town)
  world.shake(:strong)
  while trial.progress == :running {
    world.step()
    trial.watch(world)
  }

  damage = trial.damage
  expect damage.models.map(model => {
    "{model.kind.name} {model.across}: "
      + "{model.sinking.to_fixed(1)} {model.tilt.to_fixed(0)} {model.rise.to_fixed(1)}"
  })
    == [
      "tree 6: 0.0 0 0.0", "house 20: 4.1 9 0.0", "pipe 40: 0.0 0 11.9", "tower 61: 6.0 14 0.0",
      "pipe 82: 0.0 0 12.0", "house 101: 4.1 4 0.0", "tree 114: 0.0 0 0.0",
    ]

  (tower, pipe) = (damage.models[3], damage.models[4])
  expect (damage.sinking(), damage.tilt(), damage.pipe_rise())
    == (tower.sinking, tower.tilt, pipe.rise)
}

test "a model is noted at the nearest centimeter across" {
  var world = World(:empty)
  for x in [F32(60.6), 20.4] { _ = world.press(:model(:house), vec2(x, 0)) }
  expect Damage(world).models.map(model => model.across) == [61, 20]
}

test "a model that's halfway between two centimeters keeps its name from one quake to the next" {
  kind = each(Kind.all)
  for x in 0..120 {
    var world = World(:empty)
    _ = world.press(:model(kind), vec2(F32(x) + 0.5, 0))
    first = Damage(world)
    world.shake(:strong)
    expect Damage(world) == first
  }
}
