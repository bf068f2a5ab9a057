// A figure as the notebook shows it. It's a whole number of its last digit, so a difference between
// two is just what a pupil would get by subtracting them.

pub type Unit = millimeter | degree | percent | volcano

// `amount` is none for "<1%", which is too little to have a number.
pub data Figure { unit: Unit, amount: Int? }

pub fn Figure.length(centimeters: F64) -> Figure {
  Figure { unit: :millimeter, amount: (centimeters * 10).round().to_int_clamped() }
}

pub fn Figure.angle(degrees: F64) -> Figure {
  Figure { unit: :degree, amount: degrees.round().to_int_clamped() }
}

pub fn Figure.liquid(percent: Int, had_liquid: Bool) -> Figure {
  Figure { unit: :percent, amount: if percent == 0 and had_liquid { none } else { percent } }
}

pub fn Figure.text(self) -> Text {
  amount = @amount else return "<1%"
  match @unit {
    :millimeter => "{amount / 10}.{amount % 10} cm"
    :degree => "{amount}°"
    :percent => "{amount}%"
    :volcano => "{amount}"
  }
}

// How much less or more this is, as in "0.1 cm less". From 49% to 33% isn't 16% less, so it's
// points.
pub fn Figure.difference_from(self, other: Figure) -> Text? {
  more = (try @amount) - (try other.amount)
  if more == 0 { return "same" }
  size = if @unit == :percent {
    more.abs().with_noun("point", "points")
  } else {
    Figure { unit: @unit, amount: more.abs() }.text()
  }

  "{size} {if more < 0 { "less" } else { "more" }}"
}
