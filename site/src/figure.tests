fn difference(figure: Figure, other: Figure) -> Text? { figure.difference_from(other) }

test "a length and an angle are rounded to their last digit, with a half going up" (count: u16) {
  for size in [F64(count) / 64, F64(F32(count) / 100)] {
    expect Figure.length(size).text() == "{size.to_fixed(1)} cm"
    expect Figure.angle(size).text() == "{size.to_fixed(0)}°"
  }
}

test "a difference goes by the figures as they're shown" {
  expect difference(Figure.length(4.04), Figure.length(4.06)) == "0.1 cm less"
  expect difference(Figure.length(4.14), Figure.length(4.06)) == "same"
  expect difference(Figure.length(11.9), Figure.length(1.6)) == "10.3 cm more"
  expect difference(Figure.angle(8.6), Figure.angle(8.4)) == "1° more"
  expect difference(Figure.liquid(33, true), Figure.liquid(49, true)) == "16 points less"
  expect difference(Figure.liquid(1, true), Figure.liquid(0, false)) == "1 point more"
}

test "less than one percent gets no difference" {
  (little, other) = (Figure.liquid(0, true), Figure.liquid(each(0, 5), each(false, true)))
  expect little.text() == "<1%"
  expect difference(little, other) is none and difference(other, little) is none
}
