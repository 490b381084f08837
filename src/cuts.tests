import ./samples { span }

test "only a row where two panels touch is a seam, whatever their order" {
  expect kinds_by_row([span(4, 5), span(1, 3), span(0, 1), span(0, 1)], Marks {}, 5)
    == [:in_blank, :on_seam, :awaiting_approval, :in_blank, :in_blank, :in_blank]
}

test "a row inside a third panel isn't a seam" {
  expect kinds_by_row([span(0, 2), span(2, 4), span(1, 3)], Marks {}, 4)[2] == :awaiting_approval
}

test "an approval or a pin only changes the kind of a cut inside a panel" {
  rows = Set<Row>.of([1, 3, 5])
  marks = each(Marks { approved: rows }, Marks { pinned: rows })
  expect kinds_by_row([span(0, 1), span(1, 4)], marks, 5)
    == [:in_blank, :on_seam, :awaiting_approval, :approved, :in_blank, :in_blank]
}
