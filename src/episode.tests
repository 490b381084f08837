import ./samples { span, stacked }

fn planned(panels: [Span], balloons: [Span] = []) -> Episode {
  Episode(Strip(stacked([3000]), panels, balloons), Limits { max_height: 1100, min_height: 300 })
}

test "an episode that's only cut on a seam and in blank space is ready at once" {
  expect planned([span(0, 1100), span(1100, 2000)]).status() == :ready
}

test "only the cuts through panels are put up for review" {
  episode = planned([span(0, 1100), span(1100, 3000)])
  expect episode.status() == :in_review
  expect episode.plan == :sliced(stacked([1100, 1100, 800]), Set.of([Row(2200)]))
}

test "an episode that needs a cut through a balloon is held" {
  episode = planned([], balloons: [span(100, 700), span(699, 1201)])
  expect episode.status() == :held and episode.plan == :held([span(100, 1201)])
}

test "an episode is ready once every panel cut is approved" {
  var episode = planned([span(0, 3000)])
  episode.approve([2200, 2200])
  expect episode.status() == :in_review
  episode.approve([1100])
  expect episode.status() == :ready
}

test "only a cut through a panel can be approved" {
  var episode = planned([span(1100, 3000)])
  stray: Row = each(0, 1100, 2199, 3000, 3001)
  expect episode.approve([2200, stray]) fails :not_a_panel_cut(_)
  expect episode.approved_cuts.is_empty()
}

test "an episode that's held or partly approved can't be accepted" {
  var held = planned([], balloons: [span(0, 2000)])
  expect held.approve([]) fails :held
  expect held.accept() fails :held

  var episode = planned([span(0, 3000)])
  episode.approve([1100])
  expect episode.accept() fails :in_review
}

test "an episode has a manifest only once it's accepted, which ends its review" {
  var episode = planned([span(0, 3000)])
  episode.approve([1100, 2200])
  expect episode.manifest() fails :not_accepted

  episode.accept()
  expect episode.manifest().slices.map(slice => slice.height) == [1100, 1100, 800]
  expect episode.approve([1100]) fails :accepted
}

test "protecting rows moves a cut, which then needs its own approval" {
  var episode = planned([span(0, 3000)])
  episode.approve([1100, 2200])
  episode.protect([span(2100, 2300)])
  expect episode.accept() fails :in_review
  expect episode.approve([2200]) fails :not_a_panel_cut(2200)

  episode.approve([2100])
  episode.accept()
  expect episode.protect([]) fails :accepted
}

test "an approved cut stays where it is when the rows that moved it are released" {
  var episode = planned([span(0, 3000)])
  episode.protect([span(1000, 1200), span(2000, 2300)])
  episode.approve([1000, 2000])
  episode.protect([])
  expect episode.plan == :sliced(stacked([1000, 1000, 1000]), Set<Row>.of([1000, 2000]))
  expect episode.status() == :ready
}

test "protected rows can hold an episode, until they're released" {
  var episode = planned([], balloons: [span(0, 600)])
  episode.protect([span(500, 1200)])
  expect episode.plan == :held([span(0, 1200)])
  episode.protect([])
  expect episode.status() == :ready
}

test "protecting rows takes back the approvals inside them, and no others" {
  for (protected, kept) in [
    (span(2199, 2201), Set<Row>.of([1100])),
    (span(2100, 2200), Set<Row>.of([1100, 2200])),
    (span(2200, 2300), Set<Row>.of([1100, 2200])),
    (span(0, 3000), Set<Row>()),  // This one holds the episode.
  ] {
    var episode = planned([span(0, 3000)])
    episode.approve([1100, 2200])
    episode.protect([protected])
    expect episode.approved_cuts == kept
    episode.protect([])
    expect episode.approved_cuts == kept
  }
}

test "an approval that an earlier release left inside protected rows doesn't return" {
  var episode = planned([span(0, 3000)])
  episode.protect([span(2100, 2300)])
  episode = Episode { ..episode, approved_cuts: Set<Row>.of([1100, 2200]) }
  episode.protect([])
  expect episode.approved_cuts == Set<Row>.of([1100])
}

test "a pin stands in for an approval only while it's there" {
  var episode = planned([span(0, 3000)])
  episode.pin([2200, 1100])
  expect episode.status() == :ready and episode.approved_cuts.is_empty()
  episode.pin([1100])
  expect episode.accept() fails :in_review

  episode.pin([1000, 2000])
  episode.accept()
  expect episode.manifest().slices.map(slice => slice.height) == [1000, 1000, 1000]
  expect episode.pin([]) fails :accepted
}

test "an approval outlasts a pin, whichever came first" {
  var episode = planned([span(0, 3000)])
  episode.approve([1100])
  episode.pin([1100, 2000])
  episode.approve([2000])
  episode.pin([])
  expect episode.status() == :ready and episode.approved_cuts == Set<Row>.of([1100, 2000])
}

test "a pin may touch a balloon, protected rows or the strip's end rows, and no more" {
  var episode = planned([], balloons: [span(100, 200)])
  episode.protect([span(300, 400)])
  episode.pin([1, 100, 200, 300, 400, 2999])

  before = copy episode
  expect episode.pin([50, each(101, 199, 301, 399)]) fails :cannot_cut(_)
  expect episode.pin([150, 150, each(0, 3000, 3001)]) fails :pin_off_strip(2)
  expect episode == before
}

test "protecting rows removes the pins inside them for good, even if that holds the episode" {
  var episode = planned([])
  episode.pin([500, 501, 1000, 2000])
  (bottom, status) = each((1001, Status.ready), (2000, Status.held))
  episode.protect([span(500, bottom)])
  expect episode.status() == status
  episode.protect([])
  expect episode.pins == Set<Row>.of([500, 2000])
}

// For state.tests, since only this module can change a plan by itself.
pub fn with_plan(episode: Episode, plan: Plan) -> Episode { Episode { ..episode, plan } }
