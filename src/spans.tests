import ./samples { span }

test "spans are joined if they touch, overlap, nest or repeat, and not across a gap of one row" {
  expect join_touching([]).is_empty()
  sent = [span(31, 40), span(20, 30), span(0, 10), span(2, 4), span(8, 20), span(31, 40)]
  expect join_touching(sent) == [span(0, 30), span(31, 40)]
}
