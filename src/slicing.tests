test "slices are stacked from the top" {
  slicing = Slicing.of_heights([30, 1, 9]) else panic("these heights fit")
  expect slicing.edges == [0, 30, 31, 40]
  expect slicing.count() == 3 and slicing.height() == 40
}

test "a strip has at least one slice, and a limited height" {
  expect Slicing.of_heights([]) is none
  expect Slicing.of_heights([999_999, 1]) is not none
  expect Slicing.of_heights([999_999, 2]) is none
}

test "the row at an edge belongs to the slice below it" {
  slicing = Slicing.of_heights([30, 1, 9]) else panic("these heights fit")
  expect [0, 29, 30, 31, 39].map(row => slicing.slice_at(row)) == [0, 0, 1, 2, 2]
}
