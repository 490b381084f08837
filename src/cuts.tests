import ./samples { span }

test "only a row where two panels touch is a seam, whatever their order" {
  expect kinds_by_row([span(4, 5), span(1, 3), span(0, 1), span(0, 1)], Marks {}, 5)
    == [:in_blank, :on_seam, :awaiting_approval, :in_blank, :in_blank, :in_blank]
}

test "a row inside a third panel isn't a seam" {
  expect kinds_by_row([span(0, 2), span(2, 4), span(1, 3)], Marks {}, 4)[2] == :awaiting_approval
}

test "an approval or a pin only changes the kind of a cut inside a panel" {
  rows = Set<Row>.of([1, 3, 5])
  marks = each(Marks { approved: rows }, Marks { pinned: rows })
  expect kinds_by_row([span(0, 1), span(1, 4)], marks, 5)
    == [:in_blank, :on_seam, :awaiting_approval, :approved, :in_blank, :in_blank]
}

test "only the nearest balloon counts, a pin has no shortfall, and a margin stops at the strip's ends" {
  balloons = [span(6, 7), span(1, 2)]
  expect squared_shortfalls_by_row(balloons, 3, Set(), 8) == [4, 9, 9, 4, 1, 4, 9, 9, 4]
  expect squared_shortfalls_by_row(balloons, 2, Set<Row>.of([5]), 8) == [1, 4, 4, 1, 0, 0, 4, 4, 1]
  expect squared_shortfalls_by_row(balloons, 0, Set(), 8).all(square => square == 0)
}
