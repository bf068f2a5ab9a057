fn row(changes: Changes) -> Trial {
  Trial { number: 1, scene: :island, strength: :strong, changes }
}

test "a row's name has each word just when it applies, and in one order" {
  (is_altered, is_tamped, is_shaken) = (each(false, true), each(false, true), each(false, true))
  (drains, is_thumped, progress) = (each(0..3), each(false, true), each(Progress.all))
  trial = Trial {
    ..row(Changes { drains, is_tamped, is_altered, is_shaken }),
    is_thumped,
    progress,
  }

  words: List<(Text, Bool)> = [
    ("Island", true),
    ("altered", is_altered),
    ("1 drain", drains == 1),
    ("2 drains", drains == 2),
    ("tamped", is_tamped),
    ("already shaken", is_shaken),
    ("thumped", is_thumped),
    ("cut short", progress == :cut_short),
  ]

  expect trial.description() == words.filter(word => word.1).map(word => word.0).join(", ")
}
