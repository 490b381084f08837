import ./samples { span, stacked }
import ./strip { Strip }

test "a review lists each cut once from the top down, and the cut panels as they were submitted" {
  panels = [span(2000, 3000), span(1000, 2000), span(0, 3000), span(999, 1001)]
  var episode = Episode(Strip(stacked([3000]), panels), Limits { max_height: 1000, min_height: 1 })
  episode.approve([2000])

  shown = review(episode)
  expect shown.cuts.map(cut => (Int(cut.row), cut.is_approved)) == [(1000, false), (2000, true)]
  expect shown.panels.map(panel => panel.index) == [2, 3]
}

test "a cut is located by the row just below it, so one between old slices is in the lower" {
  strip = Strip(stacked([1000, 1001, 998, 2]), [span(0, 3001)])
  shown = review(Episode(strip, Limits { max_height: 1000, min_height: 1 }))
  expect shown.cuts.map(cut => (Int(cut.row), Int(cut.old_slice), Int(cut.old_y)))
    == [(1000, 1, 0), (2000, 1, 1000), (3000, 3, 1)]
}
