// Runs the real server on a simulated network, disk and clock. The tests here try every route at
// once, and scenes/ has a file for each feature.
import server/access_test { Customer }
import server/request_search
import server/scenarios { anonymous }
import server/two_worlds
import ./scenes/bodies { face, sample_episode, with_margin }
import ./scenes/requests { accept, approve, log_in, new_member, pin, protect, submit, submitted }

pub fn with_server(scenario: fn()) { scenarios.run(main, scenario) }

pub fn with_join_code(code: Str, scenario: fn()) {
  scenarios.run(main, settings: ["JOIN_CODE={code}"], scenario)
}

// The scenario starts the server itself.
pub fn with_stopped_server(scenario: fn()) { scenarios.run(main, autostart: false, scenario) }

test "nobody else can tell that an episode exists" with scenarios {
  two_worlds.run(with_server, worlds => {
    (dev, _, stranger) = (new_member("dev"), new_member("mina"), new_member("stranger"))
    _ = submitted(stranger)
    batch = worlds.secretly(owner: dev, outsiders: [stranger, anonymous()], () => submit(dev, [
      sample_episode,
    ]))
    hidden = "/episodes/" + batch.text_at("episodes.0.id")
    expect accept(stranger, hidden).status() == 404

    id = batch.text_at("id")
    worlds.also_get(["/episodes?limit=1", "/episodes?status=in_review", "/episodes?batch={id}"])
  })
}

// A customer is a developer and their artist.
fn set_up_customer(name: Str) -> Customer {
  (dev, spare, artist) = (new_member(name), log_in(name), new_member("{name}_artist"))
  sent = sample_episode
    .replace("mina", "{name}_artist")
    .replace("1화", "{name}'s episode")
    .replace("c1", "{name}'s comment")
  episode = submitted(dev, sent)
  expect protect(artist, episode, [face]).status() == 200
  expect pin(artist, episode, [1700]).status() == 200
  expect approve(artist, episode, [1700]).status() == 200
  expect accept(dev, episode, [900, 1700]).status() == 200
  _ = submitted(dev, sent, with_margin("20"))
  Customer { people: [dev, artist], leavers: [(spare, spare.new_request("POST", "/logout", ""))] }
}

test "each route keeps customers apart" with scenarios {
  set_time_limit(5m)

  // A developer may name any member as an artist.
  access_test.run(with_server, set_up_customer, [:shared_input("POST /batches", "artist")])
}

// This fails if a generated request breaks a rule in state.stet, causes a panic or gets a 500.
test "no sequence of requests breaks a rule" (seed: request_search.Seed) with scenarios {
  request_search.run(with_server, seed, set_up_customer)
}
