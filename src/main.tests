// These tests run the real server on a simulated network, disk and clock.
import json
import tasks
import server/access_test { Customer }
import server/request_search
import server/scenarios {
  Reply, TestClient, anonymous, as_user, checkpoint, count_writes_containing, kill, send_sigterm,
  start,
}
import server/two_worlds
import ./scenes/bodies {
  credentials, drawn_by, face, episode_with, held_episode, sample_episode, spans_json, with_margin,
}
import ./scenes/requests {
  accept, approve, is_cut_in, is_refusal, log_in, pin, protect, release, join, new_member,
  statuses_in, submit, submitted, with_team,
}

pub fn with_server(scenario: fn()) { scenarios.run(main, scenario) }

pub fn with_join_code(code: Str, scenario: fn()) {
  scenarios.run(main, settings: ["JOIN_CODE={code}"], scenario)
}

// The scenario starts the server itself.
pub fn with_stopped_server(scenario: fn()) { scenarios.run(main, autostart: false, scenario) }

const sample_manifest = `{"slices":[`
  + `{"top":0,"height":900,"crops":[{"old_slice":0,"source_y":0,"target_y":0,"height":900}]},`
  + `{"top":900,"height":900,"crops":[{"old_slice":0,"source_y":900,"target_y":0,"height":600},`
  + `{"old_slice":1,"source_y":0,"target_y":600,"height":300}]},`
  + `{"top":1800,"height":600,"crops":[{"old_slice":1,"source_y":300,"target_y":0,"height":600}]}],`
  + `"comments":[{"id":"c1","slice":2,"x":40,"y":150}]}`

test "once its cuts are approved, the developer accepts an episode and gets its manifest"
    with scenarios {
  with_team((dev, artist) => {
    episode = submitted(dev)
    expect accept(dev, episode).text_at("error") == "in_review"
    expect approve(artist, episode, [1800]).status() == 200
    expect dev.get("{episode}/manifest").text_at("error") == "not_accepted"
    expect accept(artist, episode).status() == 403

    for _ in 0..2 { expect accept(dev, episode).body == sample_manifest }

    expect artist.get("{episode}/manifest").body == sample_manifest
    expect dev.get(episode).text_at("status") == "accepted"
  })
}

test "accepting can be repeated under one idempotency key, however large the manifest"
    with scenarios {
  with_team((dev, artist) => {
    more_comments =
      List.filled_by(12_000, i => `{"id":"` + i.zero_pad(64) + `","slice":0,"x":0,"y":0},`)
    episode = submitted(
      dev,
      sample_episode.replace(`"comments":[`, `"comments":[` + more_comments.join("")),
    )
    expect approve(artist, episode, [1800]).status() == 200

    keyed = dev.with_header("idempotency-key", "k")
    first = accept(keyed, episode)
    expect first.status() == 200 and first.body.size > http.Config {}.max_kept_response
    repeat = accept(keyed, episode)
    expect repeat.status() == 200 and repeat.body == first.body

    expect accept(keyed, submitted(dev)).text_at("error") == "key_reused"
    expect dev.delete(episode).status() == 204
    expect accept(keyed, episode).status() == 404
  })
}

test "a held episode can't be accepted" with scenarios {
  with_team((dev, _) => {
    refused = accept(dev, submitted(dev, held_episode))
    expect refused.status() == 409 and refused.text_at("error") == "held"
  })
}

test "whatever fails, an approval or an acceptance that was acknowledged is kept" with scenarios {
  with_team((dev, artist) => {
    episode = submitted(dev)
    (approval, acceptance) =
      simulate(() => { (approve(artist, episode, [1800]), accept(dev, episode)) })

    if approval.end is :status(200) { expect dev.get(episode).text_at("status") != "in_review" }
    if acceptance.end is :status(200) {
      expect dev.get("{episode}/manifest").body == sample_manifest
    }
  })
}

test "when the artist objects as the developer accepts, just one of them succeeds" with scenarios {
  with_team((dev, artist) => {
    episode = submitted(dev)
    expect approve(artist, episode, [1800]).status() == 200

    statuses = simulate(only: [], () => tasks.map_index(2, i => {
      reply = if i == 0 { accept(dev, episode) } else { protect(artist, episode, [face]) }

      reply.status()
    }))

    shown = dev.get(episode)
    if shown.text_at("status") == "accepted" {
      expect statuses == [200, 409] and shown.json_at("cuts") == "[900,1800]"
    } else {
      expect statuses == [409, 200] and shown.json_at("cuts") == "[900,1700]"
    }
  })
}

// What the artist can protect in the sample, and the lowest row at which its second panel can be
// cut then. With `panel` protected, it's held.
table Protected | top: Int | bottom: Int | cut: Int? {
  elsewhere     | 10       | 20          | 1800
  face          | 1700     | 1850        | 1700
  panel         | 900      | 2400        | none
}

// Rows in that panel, any one of which is the only cut that it needs.
table Spot | row: Int {
  sky      | 1500
  hair     | 1700
  chin     | 1800
}

type Step =
  | approve(Spot)
  | pin(Spot)
  | unpin
  | protect(Protected)
  | accept
  | accept_at(Spot)
  | crash

type Steps = List<Step> where it.size <= 12

// The sample episode's review, from the words of README.md and NOTES.md.
data Model {
  protected: Protected = :elsewhere,
  approved: List<Int> = [],
  pinned: List<Int> = [],
  is_accepted: Bool = false,
}

fn Model.can_cut(self, row: Int) -> Bool { row <= @protected.top or row >= @protected.bottom }

// Of several approved rows, the lowest one on the strip makes the taller slice come first.
fn Model.cut(self) -> Int? { @pinned.first() else @approved.max() else @protected.cut }

fn Model.status(self) -> Text {
  if @is_accepted { return "accepted" }
  cut = @cut() else return "held"
  if @approved.has(cut) or @pinned.has(cut) { "ready" } else { "in_review" }
}

fn check_against_model(steps: [Step]) {
  with_team((dev, artist) => {
    episode = submitted(dev)
    var model = Model {}
    for step in steps {
      match step {
        :approve(spot) => {
          is_allowed = not model.is_accepted and model.cut() == spot.row
          expect approve(artist, episode, [spot.row]).status() == if is_allowed { 200 } else { 409 }
          if is_allowed { model.approved.push(spot.row) }
        }
        :pin(spot) => {
          is_allowed = not model.is_accepted and model.can_cut(spot.row)
          expect pin(artist, episode, [spot.row]).status() == if is_allowed { 200 } else { 409 }
          if is_allowed { model.pinned = [spot.row] }
        }
        :unpin => {
          expect pin(artist, episode, []).status() == if model.is_accepted { 409 } else { 200 }
          if not model.is_accepted { model.pinned = [] }
        }
        :protect(rows) => {
          reply = protect(artist, episode, [(rows.top, rows.bottom)])
          expect reply.status() == if model.is_accepted { 409 } else { 200 }
          if not model.is_accepted {
            model.protected = rows
            model.approved = model.approved.filter(row => model.can_cut(row))
            model.pinned = model.pinned.filter(row => model.can_cut(row))
          }
        }
        :accept => {
          if model.status() == "ready" { model.is_accepted = true }
          expect accept(dev, episode).status() == if model.is_accepted { 200 } else { 409 }
        }
        :accept_at(spot) => {
          reply = accept(dev, episode, [900, spot.row])
          if model.status() is "held" | "in_review" {
            expect is_refusal(reply, 409, model.status())
          } else if model.cut() != spot.row {
            expect is_refusal(reply, 409, "plan_changed")
          } else {
            expect reply.int_at("slices.2.top") == spot.row
            model.is_accepted = true
          }
        }
        :crash => {
          kill()
          start([])
        }
      }

      shown = dev.get(episode)
      expect shown.text_at("status") == model.status()
      expect shown.json_at("pinned") == json.encode(model.pinned)
      if model.cut() is some(cut) { expect shown.json_at("cuts") == "[900,{cut}]" }
      expect statuses_in(artist.get("/episodes?status={model.status()}")) == [model.status()]
    }
  })
}

test "a review agrees with a plain model, whatever its steps" (steps: Steps) with scenarios {
  check_against_model(steps)
}

// Generated steps seldom approve a cut that has been moved.
test "a review agrees with the model after a moved cut is approved" with scenarios {
  check_against_model([
    each(Step.protect(:face), Step.pin(:hair)),
    :approve(:hair),
    each(Step.protect(:elsewhere), Step.protect(:panel), Step.pin(:sky), Step.pin(:chin)),
    :approve(each(Spot.sky, Spot.chin)),
    :unpin,
    :accept,
  ])
}

fn stored_size() -> Int { scenarios.stored_rows().sum(row => row.value.size) }

test "a review's idempotency key stores little, and its repeat shows the review as it is now"
    with scenarios {
  (method, route, body) = each(
    ("POST", "approvals", `{"cuts":[]}`),
    ("PUT", "protected", `{"spans":[]}`),
    ("PUT", "pinned", `{"cuts":[]}`),
  )
  with_team((dev, artist) => {
    episode = submitted(dev, sample_episode.replace("900]", "198500]").replace("2400", "200000"))
    step = artist.with_header("idempotency-key", "k").new_request(method, "{episode}/{route}", body)
    size_before = stored_size()
    expect step.send().int_at("cuts.size") == 199
    expect stored_size() - size_before < 1_000

    expect approve(artist, episode, [1000]).status() == 200
    expect step.send().body == artist.get("{episode}/review").body
    expect dev.delete(episode).status() == 204
    expect step.send().status() == 404
  })
}

test "nobody else can tell that an episode exists" with scenarios {
  two_worlds.run(with_server, worlds => {
    (dev, _, stranger) = (new_member("dev"), new_member("mina"), new_member("stranger"))
    _ = submitted(stranger)
    batch = worlds.secretly(owner: dev, outsiders: [stranger, anonymous()], () => submit(dev, [
      sample_episode,
    ]))
    hidden = "/episodes/" + batch.text_at("episodes.0.id")
    expect accept(stranger, hidden).status() == 404

    id = batch.text_at("id")
    worlds.also_get(["/episodes?limit=1", "/episodes?status=in_review", "/episodes?batch={id}"])
  })
}

// A customer is a developer and their artist.
fn set_up_customer(name: Str) -> Customer {
  (dev, spare, artist) = (new_member(name), log_in(name), new_member("{name}_artist"))
  sent = sample_episode
    .replace("mina", "{name}_artist")
    .replace("1화", "{name}'s episode")
    .replace("c1", "{name}'s comment")
  episode = submitted(dev, sent)
  expect protect(artist, episode, [face]).status() == 200
  expect pin(artist, episode, [1700]).status() == 200
  expect approve(artist, episode, [1700]).status() == 200
  expect accept(dev, episode, [900, 1700]).status() == 200
  _ = submitted(dev, sent, with_margin("20"))
  Customer { people: [dev, artist], leavers: [(spare, spare.new_request("POST", "/logout", ""))] }
}

test "each route keeps customers apart" with scenarios {
  set_time_limit(5m)

  // A developer may name any member as an artist.
  access_test.run(with_server, set_up_customer, [:shared_input("POST /batches", "artist")])
}

// This fails if a generated request breaks a rule in state.stet, causes a panic or gets a 500.
test "no sequence of requests breaks a rule" (seed: request_search.Seed) with scenarios {
  request_search.run(with_server, seed, set_up_customer)
}

test "when the artist removes a pin as the developer accepts, just one of them succeeds"
    with scenarios {
  with_team((dev, artist) => {
    episode = submitted(dev)
    expect pin(artist, episode, [1500]).status() == 200

    statuses = simulate(only: [], () => tasks.map_index(2, i => {
      reply = if i == 0 { accept(dev, episode) } else { pin(artist, episode, []) }
      reply.status()
    }))

    shown = dev.get(episode)
    if shown.text_at("status") == "accepted" {
      expect statuses == [200, 409] and shown.json_at("cuts") == "[900,1500]"
    } else {
      expect statuses == [409, 200] and shown.json_at("cuts") == "[900,1800]"
    }
  })
}

test "an acceptance that gives cuts is refused unless they're exactly the episode's"
    with scenarios {
  with_team((dev, artist) => {
    episode = submitted(dev)
    expect approve(artist, episode, [1800]).status() == 200
    expect pin(artist, episode, [16]).text_at("status") == "ready"
    before = dev.get(episode).body
    expect is_refusal(accept(dev, episode, [900, 1800]), 409, "plan_changed")
    expect dev.get(episode).body == before

    expect pin(artist, episode, []).status() == 200
    others: List<List<Int>> = [[1800, 900], [], [900], [900, 1800, 1800], [0, 900, 1800, 2400]]
    for cuts in others {
      expect is_refusal(accept(dev, episode, cuts), 409, "plan_changed")
    }

    expect accept(dev, episode, [900, 1800]).body == sample_manifest
    for body in [`{"cuts":[900,1800]}`, `{}`, ""] {
      expect dev.post("{episode}/accept", body).body == sample_manifest
    }

    for cuts in others {
      expect is_refusal(accept(dev, episode, cuts), 409, "plan_changed")
    }
  })
}

test "an acceptance's other refusals come before plan_changed" with scenarios {
  with_team((dev, artist) => {
    episode = submitted(dev)
    expect accept(new_member("stranger"), episode, [900]).status() == 404
    expect is_refusal(accept(artist, episode, [900]), 403, "wrong_role")
    expect is_refusal(accept(dev, episode, [900]), 409, "in_review")
    expect is_refusal(accept(dev, submitted(dev, held_episode), [900]), 409, "held")
  })
}

test "a malformed acceptance can't skip the check of its cuts" with scenarios {
  with_team((dev, _) => {
    episode = submitted(dev, episode_with(500, []))
    for body in [
      `{"cut":[]}`,
      `{"cuts":[],"force":true}`,
      `{"cuts":null}`,
      `{"cuts":[1],"cuts":[]}`,
      `{"cuts":""}`,
      `{"cuts":[1.5]}`,
      `{"cuts":[-1]}`,
      `{"cuts":[]`,
      `{}{}`,
      "[]",
      "null",
      " ",
    ] {
      expect dev.post("{episode}/accept", body).status() == 400
    }

    expect dev.post("{episode}/accept", "cuts=1", :form).status() == 400
    expect dev.get(episode).text_at("status") == "ready"
    expect accept(dev, episode, []).status() == 200
  })
}

test "when the artist moves a pin as the developer accepts its cut, just one of them succeeds"
    with scenarios {
  with_team((dev, artist) => {
    episode = submitted(dev)
    expect pin(artist, episode, [1500]).status() == 200

    statuses = simulate(only: [], () => tasks.map_index(2, i => {
      reply = if i == 0 { accept(dev, episode, [900, 1500]) } else { pin(artist, episode, [1600]) }
      reply.status()
    }))

    shown = dev.get(episode)
    if shown.text_at("status") == "accepted" {
      expect statuses == [200, 409] and shown.json_at("cuts") == "[900,1500]"
    } else {
      expect statuses == [409, 200] and shown.json_at("cuts") == "[900,1600]"
    }
  })
}

test "an idempotency key doesn't get other cuts accepted" with scenarios {
  with_team((dev, _) => {
    episode = submitted(dev, episode_with(500, []))
    keyed = dev.with_header("idempotency-key", "k")
    expect is_refusal(accept(keyed, episode, [250]), 409, "plan_changed")
    for _ in 0..2 { expect accept(keyed, episode, []).status() == 200 }
    expect is_refusal(accept(keyed, episode, [250]), 409, "key_reused")
  })
}
