import ./samples { span }

test "a balloon is an obstacle only if it's taller than the limit" {
  expect find(500, [span(50, 150)], 100).is_empty()
  expect find(500, [span(50, 151)], 100) == [span(50, 151)]
}

test "balloons that overlap are one obstacle, but a cut fits between two that touch" {
  expect find(500, [span(100, 180), span(20, 101), span(30, 40)], 100) == [span(20, 180)]
  expect find(500, [span(100, 180), span(20, 100)], 100).is_empty()
}

test "every obstacle is reported, even at the ends of the strip" {
  expect find(500, [span(399, 500), span(0, 101)], 100) == [span(0, 101), span(399, 500)]
}
