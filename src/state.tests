// These tests break each rule in `State.rules` on purpose. The routes never do, so nothing else
// would notice if a rule were weakened or removed.
import ./planner { Limits }
import ./samples { stacked }
import ./strip { Strip }

// Returns whether the rules let `user_id` make this edit, to a State in which Dev has one episode.
fn is_allowed(user_id: Str, make_edit: fn(edit State)) -> Bool {
  var before = State {}
  add_episode(edit before, "first")
  var after = copy before, tx = saved_state.fake_tx(user_id, Moment.epoch())
  make_edit(edit after)
  saved_state.run_rules(before, after, edit tx)
  tx.broken_rule is none
}

fn add_episode(edit state: State, id: Str) {
  episode = Episode(Strip(stacked([100])), Limits { max_height: 60, min_height: 10 })
  state.episodes.put(id, Private("dev", Submission { batch: "batch", title: "1화", episode }))
}

test "only its developer can add or remove an episode" {
  user = each("dev", "stranger")
  expect is_allowed(user, state => add_episode(edit state, "second")) == (user == "dev")
  expect is_allowed(user, state => state.episodes.remove("first")) == (user == "dev")
}
