test "a half goes up, and a multiple stays put" {
  figures: [Mm; 6] = [0, 0.24, 0.25, 0.5, 167.55, 2010.49]
  expect figures.map(figure => nearest(figure, 0.01)) == figures
  expect figures.map(figure => nearest(figure, 0.1)) == [0, 0.2, 0.3, 0.5, 167.6, 2010.5]
  expect figures.map(figure => nearest(figure, 0.5)) == [0, 0, 0.5, 0.5, 167.5, 2010.5]
  expect figures.map(figure => nearest(figure, 1)) == [0, 0, 0, 1, 168, 2010]
  expect figures.map(figure => up(figure, 0.5)) == [0, 0.5, 0.5, 0.5, 168, 2010.5]
}

test "a distance is rounded once, and a half goes up" {
  expect distance(-186, 677, 1) == 702 and distance(1, 1, 0.01) == 1.41
  expect distance(1.5, 2, 1) == 3 and distance(1.5, 1.99, 1) == 2 and distance(0, 0, 1) == 0
}

test "a figure has as many decimals as its step" {
  expect measure.round_to_choices.map(step => text(100, step))
    == ["100.00", "100.0", "100.0", "100"]
  expect text(0, 1) == "0" and text(167.5, 0.5) == "167.5"
}

fn flipping(values: [Mm]) -> Flipped {
  var flipped = Flipped()
  for value in values {
    flipped = Figure { axis: :across, value }.toggled(1, flipped)
  }

  flipped
}

test "a flipped figure takes along those that it would pass, on its own axis" {
  flipped = flipping([7.3, 9.7])
  values: [Mm; 9] = [7, 7.29, 7.3, 7.49, 8.3, 9.5, 9.7, 9.71, 10]
  expect values.map(value => Figure { axis: :across, value }.rounded(1, flipped))
    == [7, 7, 8, 8, 8, 9, 9, 10, 10]
  expect values.all(value => Figure { axis: :down, value }.rounded(1, flipped) == nearest(value, 1))
}

test "two figures can't be flipped past each other" {
  values: [Mm; 2] = [7.3, 7.7]
  expect values.map(value => Figure { axis: :across, value }.rounded(1, flipping(values))) == [7, 7]
  expect flipping([7.3, 7.3]).is_empty()
}
