import ./samples { span, stacked }

test "panels and balloons may reach the bottom of the strip, and no further" {
  old_slices = stacked([60, 40])
  expect Strip(old_slices, [span(0, 100)], [span(99, 100)]).height() == 100
  expect Strip(old_slices, panels: [span(0, 5), span(0, 101)]) fails :panel_off_strip(1)
  expect Strip(old_slices, balloons: [span(100, 101)]) fails :balloon_off_strip(0)
}

fn with_comment_at(slice: Size, y: Row) -> Strip {
  Strip(stacked([60, 40]), comments: [Comment { id: "a", slice, x: 0, y }])
}

test "a comment has to be on one of its slice's rows" {
  expect with_comment_at(1, 39).comments.size == 1
  expect with_comment_at(1, 40) fails :comment_off_slice(0)
  expect with_comment_at(0, 60) fails :comment_off_slice(0)
  expect with_comment_at(2, 0) fails :comment_off_slice(0)
}

test "comments may share a place, but not an id" {
  first = Comment { id: "a", slice: 0, x: 0, y: 0 }
  comments: List<Comment> = [first, Comment { ..first, id: "b" }, Comment { ..first, y: 5 }]
  expect Strip(stacked([60]), comments: comments) fails :comment_id_repeated(2)
}
