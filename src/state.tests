// These tests break each rule in `State.rules` on purpose. The routes never do, so nothing else
// would notice if a rule were weakened or removed.
import ./episode { with_plan }
import ./planner { Limits }
import ./samples { span, stacked }
import ./slicing { Height, Row }
import ./strip { Comment, Strip }

// Returns whether the rules let `user_id` make this edit, to a State in which Dev has one episode.
fn is_allowed(user_id: Str, make_edit: fn(edit State), first: Episode = in_review()) -> Bool {
  var before = State {}
  before.episodes.put("first", row_of(first))
  is_allowed_from(before, user_id, make_edit)
}

fn is_allowed_from(before: State, user_id: Str, make_edit: fn(edit State)) -> Bool {
  var after = copy before, tx = saved_state.fake_tx(user_id, Moment.epoch())
  make_edit(edit after)
  saved_state.run_rules(before, after, edit tx)
  tx.broken_rule is none
}

fn add_episode(edit state: State, id: Str) { state.episodes.put(id, row_of(in_review())) }

// Its one panel is cut at row 60.
fn in_review() -> Episode {
  Episode(Strip(stacked([100]), [span(0, 100)]), Limits { max_height: 60, min_height: 10 })
}

// Its cut is in blank space.
fn ready() -> Episode {
  Episode(Strip(stacked([100])), Limits { max_height: 60, min_height: 10 })
}

fn accepted() -> Episode {
  var episode = ready()
  episode.accept()
  episode
}

const usual_label = Label { batch: "batch", title: "1화", developer: "Dev", artist: "Mina" }

fn row_of(episode: Episode, label: Label = usual_label, developer_id: Str = "dev") -> EpisodeRow {
  submission = Submission { label, episode }
  EpisodeRow { artist_id: "artist", submission: Private(developer_id, submission) }
}

fn may_edit(user_id: Str, make_edit: fn(edit Episode)) -> Bool {
  var episode = in_review()
  make_edit(edit episode)
  is_allowed(user_id, state => state.episodes.put("first", row_of(episode)))
}

test "only its developer can add or remove an episode" {
  user = each("dev", "artist", "stranger")
  expect is_allowed(user, state => add_episode(edit state, "second")) == (user == "dev")
  expect is_allowed(user, state => state.episodes.remove("first")) == (user == "dev")
}

test "nobody can swap an episode's strip or its artist" {
  user = each("dev", "artist")
  expect not may_edit(user, episode => episode = Episode(Strip(stacked([100])), episode.limits))

  reassigned = EpisodeRow { ..row_of(in_review()), artist_id: "dev" }
  expect not is_allowed(user, state => state.episodes.put("first", reassigned))
}

test "nobody can change an episode's limits, even if its plan would be the same" {
  user = each("dev", "artist")
  strip = Strip(stacked([50]))
  changed = each(
    Limits { max_height: 61, min_height: 10 },
    Limits { max_height: 60, min_height: 9 },
    Limits { max_height: 60, min_height: 10, balloon_margin: 1 },
  )
  (was, now) = (Episode(strip, Limits { max_height: 60, min_height: 10 }), Episode(strip, changed))
  expect now.plan == was.plan
  expect not is_allowed(user, state => state.episodes.put("first", row_of(now)), was)
}

test "nobody can change any part of an episode's label" {
  user = each("dev", "artist")
  label = each(
    usual_label,
    Label { ..usual_label, batch: "other" },
    Label { ..usual_label, title: "other" },
    Label { ..usual_label, developer: "other" },
    Label { ..usual_label, artist: "other" },
  )

  relabeled = row_of(in_review(), label)
  expect is_allowed(user, state => state.episodes.put("first", relabeled)) == (label == usual_label)
}

test "nobody can give an episode to another developer, or take it" {
  user = each("dev", "artist", "stranger")
  moved = row_of(in_review(), developer_id: each("artist", "stranger"))
  expect not is_allowed(user, state => state.episodes.put("first", moved))
}

test "a developer can't add an episode that has been reviewed or accepted already" {
  var approved = in_review(), protected = in_review(), pinned = in_review()
  approved.approve([60])
  protected.protect([span(50, 70)])
  pinned.pin([60])
  for episode in [approved, protected, pinned, accepted()] {
    expect not is_allowed("dev", state => state.episodes.put("second", row_of(episode)))
  }
}

test "only its artist can approve a cut or protect rows" {
  user = each("dev", "artist", "stranger")
  expect may_edit(user, episode => episode.approve([60])) == (user == "artist")
  expect may_edit(user, episode => episode.protect([span(50, 70)])) == (user == "artist")
}

test "only its artist can add or remove a pin, even if the plan stays the same" {
  user = each("dev", "artist", "stranger")
  var pinned = in_review()
  pinned.pin([60])
  expect pinned.plan == in_review().plan

  for (was, now) in [(in_review(), pinned), (pinned, in_review())] {
    expect is_allowed(user, state => state.episodes.put("first", row_of(now)), was)
      == (user == "artist")
  }
}

test "only its artist can change an episode's plan" {
  user = each("dev", "artist", "stranger")
  moved = with_plan(ready(), :sliced(stacked([50, 50]), Set()))
  may_move = is_allowed(user, state => state.episodes.put("first", row_of(moved)), ready())
  expect may_move == (user == "artist")
}

test "only its developer can accept an episode" {
  user = each("dev", "artist", "stranger")
  may_accept = is_allowed(user, state => state.episodes.put("first", row_of(accepted())), ready())
  expect may_accept == (user == "dev")
}

test "an accepted episode never changes" {
  user = each("dev", "artist")
  expect not is_allowed(user, state => state.episodes.put("first", row_of(ready())), accepted())
}

// It counts 100 items for itself and one for its new slice, and the rest are its old slices.
fn large_row(items: Size = 1_000_000) -> EpisodeRow {
  strip = Strip(stacked(List.filled(items - 101, Height(1))))
  row_of(Episode(strip, Limits { max_height: 1_000_000, min_height: 1 }))
}

test "a developer can add episodes up to their quota" {
  large = large_row()
  fills_quota_exactly = each(true, false)
  may_add = is_allowed("dev", state => {
    if fills_quota_exactly { state.episodes.remove("first") }
    for i in 0..10 { state.episodes.insert("{i}", large) }
  })

  expect may_add == fills_quota_exactly
}

test "reviews go on in an account that's over its quota" {
  large = large_row()
  var full = State {}, approved = in_review()
  add_episode(edit full, "first")
  for i in 0..10 { full.episodes.insert("{i}", large) }

  approved.approve([60])
  expect is_allowed_from(full, "artist", state => state.episodes.put("first", row_of(approved)))
  expect not is_allowed_from(full, "dev", state => add_episode(edit state, "second"))
  expect not is_allowed_from(full, "dev", state => {
    state.episodes.remove("first")
    add_episode(edit state, "second")
  })
}

test "a full account has room for its approvals, even if every cut is through a panel" {
  strip = Strip(stacked([1_000_000]), [span(0, 1_000_000)])
  var episode = Episode(strip, Limits { max_height: 100, min_height: 1 })
  most_episodes = max_items_per_developer / items_in(episode)
  episode.approve(List.filled_by(9_999, i => Row(100 * (i + 1))))
  expect episode.status() == :ready and most_episodes * items_in(episode) <= max_items_with_reviews
}

test "protecting or pinning can't go on growing an account that's far over its quota" {
  large = large_row()
  var full = State {}, protected = in_review(), pinned = in_review()
  add_episode(edit full, "first")
  for i in 0..20 { full.episodes.insert("{i}", large) }

  protected.protect([span(0, 1)])
  pinned.pin([60])
  for grown in [protected, pinned] {
    expect items_in(grown) == items_in(in_review()) + 1
    expect not is_allowed_from(full, "artist", state => state.episodes.put("first", row_of(grown)))
  }
}

// One episode, at stages of its review that differ in each part that counts toward the quota.
fn review_stages() -> List<Episode> {
  var approved = in_review(), protected = in_review(), held = in_review()
  approved.approve([60])
  protected.protect([span(50, 70)])
  held.protect([span(0, 100)])
  [in_review(), approved, protected, held]
}

test "a review is refused just when it would grow its developer's account past twice the quota" {
  set_time_limit(120s)
  others = 20_000_000 - items_in(in_review()) + each(-1, 0, 1)
  large = large_row()
  var full = State {}
  for i in 0..19 { full.episodes.insert("{i}", large) }
  full.episodes.insert("rest", large_row(others - 19_000_000))

  for was in review_stages() {
    full.episodes.put("first", row_of(was))
    for now in review_stages() {
      has_room = others + items_in(now) <= 20_000_000 or items_in(now) <= items_in(was)
      expect is_allowed_from(full, "artist", state => state.episodes.put("first", row_of(now)))
        == has_room
    }
  }
}

test "each part of an episode counts toward the quota" {
  comment = Comment { id: "a", slice: 0, x: 0, y: 0 }
  strip = Strip(stacked([100]), [span(0, 100)], [span(0, 10)], [comment])
  var episode = Episode(strip, Limits { max_height: 60, min_height: 10 })
  expect items_in(episode) == 100 + 4 + 2  // It has two new slices.

  episode.approve([60])
  expect items_in(episode) == 100 + 4 + 2 + 1

  episode.protect([span(0, 70), span(75, 80), span(85, 90)])
  expect items_in(episode) == 100 + 4 + 3 + 1  // The first is an obstacle.

  episode.pin([90, 95, 95])
  expect items_in(episode) == 100 + 4 + 3 + 1 + 2
}
