test "a half goes up, and a multiple stays put" {
  figures: [Mm; 6] = [0, 0.24, 0.25, 0.5, 167.55, 2010.49]
  expect figures.map(figure => nearest(figure, 0.01)) == figures
  expect figures.map(figure => nearest(figure, 0.1)) == [0, 0.2, 0.3, 0.5, 167.6, 2010.5]
  expect figures.map(figure => nearest(figure, 0.5)) == [0, 0, 0.5, 0.5, 167.5, 2010.5]
  expect figures.map(figure => nearest(figure, 1)) == [0, 0, 0, 1, 168, 2010]
  expect figures.map(figure => up(figure, 0.5)) == [0, 0.5, 0.5, 0.5, 168, 2010.5]
}

test "a distance is rounded once, and a half goes up" {
  expect distance(-186, 677, 1) == 702 and distance(1, 1, 0.01) == 1.41
  expect distance(1.5, 2, 1) == 3 and distance(1.5, 1.99, 1) == 2 and distance(0, 0, 1) == 0
}

test "a figure has as many decimals as its step" {
  expect measure.round_to_choices.map(step => text(100, step))
    == ["100.00", "100.0", "100.0", "100"]
  expect text(0, 1) == "0" and text(167.5, 0.5) == "167.5"
}
