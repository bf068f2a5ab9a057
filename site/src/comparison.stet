// One trial beside another: which to start with, how they differ, and what each model suffered.
import fields
import ./figure { Figure }
import ./models { Kind }
import ./shaking { steps_per_second }
import ./trial { Changes, Damage, ModelDamage, Trial }

// This holds only what's shown. A view that was given whole trials would look through their tanks
// for changes at every frame.
pub data Comparison {
  trial: Summary,
  other: Summary?,
  differences: List<Condition>,
  lines: List<Line>,
}

// `seconds` is none while the trial is still measuring.
pub data Summary { number: Int, tank: Text, quake: Text, seconds: Int?, strains: List<F32> }

// This is none once either row has dropped out of the notebook.
pub fn compare(trials: [Trial], number: Int, beside: Int?) -> Comparison? {
  claim (result is not none)
    == ((any row in trials { row.number == number })
      and (beside is none or any row in trials { row.number == beside }))
  claim if result is some(shown) {
    shown.trial.number == number and shown.other?.number == beside
  }

  trial = try trials.first_where(row => row.number == number)
  if beside is none {
    return Comparison {
      trial: summary(trial),
      other: none,
      differences: [],
      lines: lines(trial.damage, none),
    }
  }

  other = try trials.first_where(row => row.number == beside)
  Comparison {
    trial: summary(trial),
    other: summary(other),
    differences: differences(trial, other),
    lines: lines(trial.damage, other.damage),
  }
}

pub fn Comparison.is_unfair(self) -> Bool { @differences.size > 1 }

fn summary(trial: Trial) -> Summary {
  Summary {
    number: trial.number,
    tank: trial.description(),
    quake: trial.strength.title,
    seconds: if trial.progress == :running { none } else { trial.steps / steps_per_second },
    strains: trial.strains,
  }
}

// The number of the row that a trial starts beside, which is its control if the notebook has one.
pub fn first_partner(trial: Trial, trials: [Trial]) -> Int? {
  spec is_in_order = every later in 0..trials.size {
    every i in 0..later { trials[i].number < trials[later].number }
  }

  spec has_control = any row in trials { row.number < trial.number and is_control(row, trial) }
  claim (result is none) == every row in trials { row.number >= trial.number }
  claim if is_in_order and result is some(partner) {
    partner < trial.number
      and (any row in trials {
        row.number == partner and (is_control(row, trial) or not has_control)
      })
      and every row in trials {
        if partner < row.number < trial.number { has_control and not is_control(row, trial) }
      }
  }

  control = trials.last_where(row => row.number < trial.number and is_control(row, trial))?.number
  if control is none {
    trials.last_where(row => row.number < trial.number)?.number
  } else {
    control
  }
}

// The row had the same quake, and its whole name is the trial's prepared tank, altered or not.
fn is_control(row: Trial, trial: Trial) -> Bool {
  (row.strength, row.scene) == (trial.strength, trial.scene)
    and row.changes == Changes { is_altered: trial.changes.is_altered }
    and not row.is_thumped
    and row.progress != :cut_short
}

pub table Condition | title: Str {
  quake             | "quake"
  scene             | "prepared tank"
  altered           | "altered"
  drains            | "number of drains"
  tamped            | "tamped"
  shaken            | "already shaken"
  thumped           | "thumped"
  cut_short         | "cut short"
}

// This goes by names alone, so it can't tell how a tank was altered, or where its drains are.
fn differences(trial: Trial, other: Trial) -> List<Condition> {
  Condition.all.filter(condition => match condition {
    :quake => trial.strength != other.strength
    :scene => trial.scene != other.scene
    :altered => trial.changes.is_altered != other.changes.is_altered
    :drains => trial.changes.drains != other.changes.drains
    :tamped => trial.changes.is_tamped != other.changes.is_tamped
    :shaken => trial.changes.is_shaken != other.changes.is_shaken
    :thumped => trial.is_thumped != other.is_thumped
    :cut_short => (trial.progress == :cut_short) != (other.progress == :cut_short)
  })
}

data Name { across: Int, kind: Kind }

fn name_of(model: ModelDamage) -> Name { Name { across: model.across, kind: model.kind } }

fn named(name: Name, models: [ModelDamage]) -> List<ModelDamage> {
  models.filter(model => name_of(model) == name)
}

// `turn` counts the models of this name that were put in the tank before these two.
data Pair { name: Name, turn: Int, model: ModelDamage?, other: ModelDamage? }

fn pairs(models: [ModelDamage], others: [ModelDamage]) -> List<Pair> {
  // Each pair has the models of its name that were put in at its turn, and none is of trees.
  claim every pair in result {
    pair.name.kind != :tree
      and (pair.model is not none or pair.other is not none)
      and identical(pair.model, named(pair.name, models).get(pair.turn))
      and identical(pair.other, named(pair.name, others).get(pair.turn))
  }

  // No house, tower or pipe is left out, and they go from left to right.
  claim every model in models + others {
    model.kind == :tree or lists_all(result, name_of(model), models, others)
  }

  claim every i in 1..result.size { result[i - 1].name.across <= result[i].name.across }

  var names = List<Name>()
  all = models + others
  for at, model in all {
    invariant every seen in all[..at] { seen.kind == :tree or names.has(name_of(seen)) }
    invariant every name in names { name.kind != :tree }

    if model.kind != :tree { names.push_unique(name_of(model)) }
  }

  names.sort_by(name => (name.across, Int(name.kind)))
  var pairs = List<Pair>()
  for at, name in names {
    invariant every pair in pairs { pair.name.kind != :tree }
    invariant every done in names[..at] { lists_all(pairs, done, models, others) }
    invariant every pair in pairs { at > 0 and pair.name.across <= names[at - 1].across }

    (ours, theirs) = (named(name, models), named(name, others))
    spec before = pairs
    pairs.append(List.filled_by(max(ours.size, theirs.size), turn => {
      Pair { name, turn, model: ours.get(turn), other: theirs.get(turn) }
    }))

    prove every turn in 0..max(ours.size, theirs.size) {
      pairs[before.size + turn].name == name and pairs[before.size + turn].turn == turn
    }

    prove every i in 0..before.size { identical(pairs[i], before[i]) }
  }

  pairs
}

spec fn lists_all(pairs: [Pair], name: Name, models: [ModelDamage], others: [ModelDamage]) -> Bool {
  every turn in 0..max(named(name, models).size, named(name, others).size) {
    any pair in pairs { pair.name == name and pair.turn == turn }
  }
}

// A line of the comparison's table, in words. `id` tells apart two that have the same name.
pub data Line { id: Text, name: Text, other: Text, trial: Text, difference: Text }

pub Line is fields.Fields

fn lines(damage: Damage, other: read Damage?) -> List<Line> {
  var lines = pairs(damage.models, other?.models else []).map(pair => {
    name = "{pair.name.kind.title} at {pair.name.across}"
    Line {
      ..line(name, pair.model.map(figures), pair.other.map(figures)),
      id: "{name}/{pair.turn}",
    }
  })

  lines.push(line("Liquid sand", liquid(damage), other.map(liquid)))
  lines.push(line("Volcanoes", volcanoes(damage), other.map(volcanoes)))
  lines
}

fn figures(model: ModelDamage) -> List<Figure> {
  if model.kind == :pipe { return [Figure.length(F64(model.rise))] }
  [Figure.length(F64(model.sinking)), Figure.angle(F64(model.tilt))]
}

fn liquid(damage: Damage) -> List<Figure> {
  [Figure.liquid(damage.liquid_percent, damage.had_liquid)]
}

fn volcanoes(damage: Damage) -> List<Figure> {
  [Figure { unit: :volcano, amount: damage.volcanoes }]
}

fn line(name: Str, ours: List<Figure>?, theirs: List<Figure>?) -> Line {
  difference = difference(ours, theirs) else ""
  Line { id: name, name, other: cell(theirs), trial: cell(ours), difference }
}

fn cell(figures: List<Figure>?) -> Text {
  shown = figures else return "—"
  shown.map(figure => figure.text()).join(", ")
}

// A building that sank and tilted just as much says "same" once.
fn difference(ours: List<Figure>?, theirs: List<Figure>?) -> Text? {
  var words = List<Text>()
  for i, figure in try ours { words.push(try figure.difference_from((try theirs)[i])) }
  if words.all(word => word == "same") { "same" } else { words.join(", ") }
}
