// These tests run the real server on a simulated network, disk and clock.
import json
import tasks
import server/access_test { Customer }
import server/request_search
import server/scenarios {
  Reply, TestClient, anonymous, as_user, checkpoint, count_writes_containing, kill, send_sigterm,
  start,
}
import server/two_worlds
import ./scenes/bodies {
  credentials, drawn_by, face, episode_with, held_episode, sample_episode, spans_json, with_margin,
}
import ./scenes/requests {
  accept, approve, is_cut_in, is_refusal, log_in, pin, protect, release, join, new_member,
  statuses_in, submit, submitted, with_team,
}

pub fn with_server(scenario: fn()) { scenarios.run(main, scenario) }

pub fn with_join_code(code: Str, scenario: fn()) {
  scenarios.run(main, settings: ["JOIN_CODE={code}"], scenario)
}

// The scenario starts the server itself.
pub fn with_stopped_server(scenario: fn()) { scenarios.run(main, autostart: false, scenario) }

test "the artist inspects the cuts through panels, and nobody else can approve them"
    with scenarios {
  with_team((dev, artist) => {
    episode = submitted(dev)
    review = artist.get("{episode}/review")
    expect review.json_at("cuts")
      == `[{"row":1800,"is_approved":false,"is_pinned":false,"old_slice":1,"old_y":300}]`
    expect review.json_at("panels") == `[{"index":1,"top":900,"bottom":2400}]`

    expect approve(dev, episode, [1800]).status() == 403
    expect approve(new_member("stranger"), episode, [1800]).status() == 404
    stray = approve(artist, episode, [1800, 900])
    expect stray.status() == 409 and stray.text_at("error") == "not_a_panel_cut"
    expect dev.get(episode).text_at("status") == "in_review"

    approved = approve(artist, episode, [1800])
    expect approved.json_at("cuts")
      == `[{"row":1800,"is_approved":true,"is_pinned":false,"old_slice":1,"old_y":300}]`
    expect dev.get(episode).text_at("status") == "ready"
  })
}

const sample_manifest = `{"slices":[`
  + `{"top":0,"height":900,"crops":[{"old_slice":0,"source_y":0,"target_y":0,"height":900}]},`
  + `{"top":900,"height":900,"crops":[{"old_slice":0,"source_y":900,"target_y":0,"height":600},`
  + `{"old_slice":1,"source_y":0,"target_y":600,"height":300}]},`
  + `{"top":1800,"height":600,"crops":[{"old_slice":1,"source_y":300,"target_y":0,"height":600}]}],`
  + `"comments":[{"id":"c1","slice":2,"x":40,"y":150}]}`

test "once its cuts are approved, the developer accepts an episode and gets its manifest"
    with scenarios {
  with_team((dev, artist) => {
    episode = submitted(dev)
    expect accept(dev, episode).text_at("error") == "in_review"
    expect approve(artist, episode, [1800]).status() == 200
    expect dev.get("{episode}/manifest").text_at("error") == "not_accepted"
    expect accept(artist, episode).status() == 403

    for _ in 0..2 { expect accept(dev, episode).body == sample_manifest }

    expect artist.get("{episode}/manifest").body == sample_manifest
    expect dev.get(episode).text_at("status") == "accepted"
  })
}

test "accepting can be repeated under one idempotency key, however large the manifest"
    with scenarios {
  with_team((dev, artist) => {
    more_comments =
      List.filled_by(12_000, i => `{"id":"` + i.zero_pad(64) + `","slice":0,"x":0,"y":0},`)
    episode = submitted(
      dev,
      sample_episode.replace(`"comments":[`, `"comments":[` + more_comments.join("")),
    )
    expect approve(artist, episode, [1800]).status() == 200

    keyed = dev.with_header("idempotency-key", "k")
    first = accept(keyed, episode)
    expect first.status() == 200 and first.body.size > http.Config {}.max_kept_response
    repeat = accept(keyed, episode)
    expect repeat.status() == 200 and repeat.body == first.body

    expect accept(keyed, submitted(dev)).text_at("error") == "key_reused"
    expect dev.delete(episode).status() == 204
    expect accept(keyed, episode).status() == 404
  })
}

test "a held episode can't be accepted" with scenarios {
  with_team((dev, _) => {
    refused = accept(dev, submitted(dev, held_episode))
    expect refused.status() == 409 and refused.text_at("error") == "held"
  })
}

test "whatever fails, an approval or an acceptance that was acknowledged is kept" with scenarios {
  with_team((dev, artist) => {
    episode = submitted(dev)
    (approval, acceptance) =
      simulate(() => { (approve(artist, episode, [1800]), accept(dev, episode)) })

    if approval.end is :status(200) { expect dev.get(episode).text_at("status") != "in_review" }
    if acceptance.end is :status(200) {
      expect dev.get("{episode}/manifest").body == sample_manifest
    }
  })
}

test "the artist objects to a cut by protecting its rows" with scenarios {
  with_team((dev, artist) => {
    episode = submitted(dev)
    expect protect(dev, episode, [face]).status() == 403
    off_strip = protect(artist, episode, [(1700, 2401)])
    expect off_strip.status() == 400 and off_strip.text_at("field") == "spans[0]"

    review = protect(artist, episode, [face])
    expect review.json_at("cuts")
      == `[{"row":1700,"is_approved":false,"is_pinned":false,"old_slice":1,"old_y":200}]`
    expect dev.get(episode).json_at("protected") == `[{"top":1700,"bottom":1850}]`
  })
}

test "an approval that was taken back doesn't return with its cut" with scenarios {
  with_team((dev, artist) => {
    episode = submitted(dev)
    expect approve(artist, episode, [1800]).status() == 200
    expect protect(artist, episode, [face]).status() == 200

    review = protect(artist, episode, [(10, 20)])
    expect review.json_at("cuts")
      == `[{"row":1800,"is_approved":false,"is_pinned":false,"old_slice":1,"old_y":300}]`
    expect accept(dev, episode).text_at("error") == "in_review"
  })
}

test "when the artist objects as the developer accepts, just one of them succeeds" with scenarios {
  with_team((dev, artist) => {
    episode = submitted(dev)
    expect approve(artist, episode, [1800]).status() == 200

    statuses = simulate(only: [], () => tasks.map_index(2, i => {
      reply = if i == 0 { accept(dev, episode) } else { protect(artist, episode, [face]) }

      reply.status()
    }))

    shown = dev.get(episode)
    if shown.text_at("status") == "accepted" {
      expect statuses == [200, 409] and shown.json_at("cuts") == "[900,1800]"
    } else {
      expect statuses == [409, 200] and shown.json_at("cuts") == "[900,1700]"
    }
  })
}

// What the artist can protect in the sample, and the lowest row at which its second panel can be
// cut then. With `panel` protected, it's held.
table Protected | top: Int | bottom: Int | cut: Int? {
  elsewhere     | 10       | 20          | 1800
  face          | 1700     | 1850        | 1700
  panel         | 900      | 2400        | none
}

// Rows in that panel, any one of which is the only cut that it needs.
table Spot | row: Int {
  sky      | 1500
  hair     | 1700
  chin     | 1800
}

type Step =
  | approve(Spot)
  | pin(Spot)
  | unpin
  | protect(Protected)
  | accept
  | accept_at(Spot)
  | crash

type Steps = List<Step> where it.size <= 12

// The sample episode's review, from the words of README.md and NOTES.md.
data Model {
  protected: Protected = :elsewhere,
  approved: List<Int> = [],
  pinned: List<Int> = [],
  is_accepted: Bool = false,
}

fn Model.can_cut(self, row: Int) -> Bool { row <= @protected.top or row >= @protected.bottom }

// Of several approved rows, the lowest one on the strip makes the taller slice come first.
fn Model.cut(self) -> Int? { @pinned.first() else @approved.max() else @protected.cut }

fn Model.status(self) -> Text {
  if @is_accepted { return "accepted" }
  cut = @cut() else return "held"
  if @approved.has(cut) or @pinned.has(cut) { "ready" } else { "in_review" }
}

fn check_against_model(steps: [Step]) {
  with_team((dev, artist) => {
    episode = submitted(dev)
    var model = Model {}
    for step in steps {
      match step {
        :approve(spot) => {
          is_allowed = not model.is_accepted and model.cut() == spot.row
          expect approve(artist, episode, [spot.row]).status() == if is_allowed { 200 } else { 409 }
          if is_allowed { model.approved.push(spot.row) }
        }
        :pin(spot) => {
          is_allowed = not model.is_accepted and model.can_cut(spot.row)
          expect pin(artist, episode, [spot.row]).status() == if is_allowed { 200 } else { 409 }
          if is_allowed { model.pinned = [spot.row] }
        }
        :unpin => {
          expect pin(artist, episode, []).status() == if model.is_accepted { 409 } else { 200 }
          if not model.is_accepted { model.pinned = [] }
        }
        :protect(rows) => {
          reply = protect(artist, episode, [(rows.top, rows.bottom)])
          expect reply.status() == if model.is_accepted { 409 } else { 200 }
          if not model.is_accepted {
            model.protected = rows
            model.approved = model.approved.filter(row => model.can_cut(row))
            model.pinned = model.pinned.filter(row => model.can_cut(row))
          }
        }
        :accept => {
          if model.status() == "ready" { model.is_accepted = true }
          expect accept(dev, episode).status() == if model.is_accepted { 200 } else { 409 }
        }
        :accept_at(spot) => {
          reply = accept(dev, episode, [900, spot.row])
          if model.status() is "held" | "in_review" {
            expect is_refusal(reply, 409, model.status())
          } else if model.cut() != spot.row {
            expect is_refusal(reply, 409, "plan_changed")
          } else {
            expect reply.int_at("slices.2.top") == spot.row
            model.is_accepted = true
          }
        }
        :crash => {
          kill()
          start([])
        }
      }

      shown = dev.get(episode)
      expect shown.text_at("status") == model.status()
      expect shown.json_at("pinned") == json.encode(model.pinned)
      if model.cut() is some(cut) { expect shown.json_at("cuts") == "[900,{cut}]" }
      expect statuses_in(artist.get("/episodes?status={model.status()}")) == [model.status()]
    }
  })
}

test "a review agrees with a plain model, whatever its steps" (steps: Steps) with scenarios {
  check_against_model(steps)
}

// Generated steps seldom approve a cut that has been moved.
test "a review agrees with the model after a moved cut is approved" with scenarios {
  check_against_model([
    each(Step.protect(:face), Step.pin(:hair)),
    :approve(:hair),
    each(Step.protect(:elsewhere), Step.protect(:panel), Step.pin(:sky), Step.pin(:chin)),
    :approve(each(Spot.sky, Spot.chin)),
    :unpin,
    :accept,
  ])
}

test "a late repeat of an approval doesn't undo taking it back" with scenarios {
  with_team((dev, artist) => {
    episode = submitted(dev)
    keyed = artist.with_header("idempotency-key", "k")
    expect approve(keyed, episode, [1800]).status() == 200
    expect protect(artist, episode, [face]).status() == 200
    expect release(artist, episode).status() == 200

    expect approve(keyed, episode, [1800]).status() == 200
    expect dev.get(episode).text_at("status") == "in_review"
  })
}

fn stored_size() -> Int { scenarios.stored_rows().sum(row => row.value.size) }

test "a review's idempotency key stores little, and its repeat shows the review as it is now"
    with scenarios {
  (method, route, body) = each(
    ("POST", "approvals", `{"cuts":[]}`),
    ("PUT", "protected", `{"spans":[]}`),
    ("PUT", "pinned", `{"cuts":[]}`),
  )
  with_team((dev, artist) => {
    episode = submitted(dev, sample_episode.replace("900]", "198500]").replace("2400", "200000"))
    step = artist.with_header("idempotency-key", "k").new_request(method, "{episode}/{route}", body)
    size_before = stored_size()
    expect step.send().int_at("cuts.size") == 199
    expect stored_size() - size_before < 1_000

    expect approve(artist, episode, [1000]).status() == 200
    expect step.send().body == artist.get("{episode}/review").body
    expect dev.delete(episode).status() == 204
    expect step.send().status() == 404
  })
}

test "nobody else can tell that an episode exists" with scenarios {
  two_worlds.run(with_server, worlds => {
    (dev, _, stranger) = (new_member("dev"), new_member("mina"), new_member("stranger"))
    _ = submitted(stranger)
    batch = worlds.secretly(owner: dev, outsiders: [stranger, anonymous()], () => submit(dev, [
      sample_episode,
    ]))
    hidden = "/episodes/" + batch.text_at("episodes.0.id")
    expect accept(stranger, hidden).status() == 404

    id = batch.text_at("id")
    worlds.also_get(["/episodes?limit=1", "/episodes?status=in_review", "/episodes?batch={id}"])
  })
}

// A customer is a developer and their artist.
fn set_up_customer(name: Str) -> Customer {
  (dev, spare, artist) = (new_member(name), log_in(name), new_member("{name}_artist"))
  sent = sample_episode
    .replace("mina", "{name}_artist")
    .replace("1화", "{name}'s episode")
    .replace("c1", "{name}'s comment")
  episode = submitted(dev, sent)
  expect protect(artist, episode, [face]).status() == 200
  expect pin(artist, episode, [1700]).status() == 200
  expect approve(artist, episode, [1700]).status() == 200
  expect accept(dev, episode, [900, 1700]).status() == 200
  _ = submitted(dev, sent, with_margin("20"))
  Customer { people: [dev, artist], leavers: [(spare, spare.new_request("POST", "/logout", ""))] }
}

test "each route keeps customers apart" with scenarios {
  set_time_limit(5m)

  // A developer may name any member as an artist.
  access_test.run(with_server, set_up_customer, [:shared_input("POST /batches", "artist")])
}

// This fails if a generated request breaks a rule in state.stet, causes a panic or gets a 500.
test "no sequence of requests breaks a rule" (seed: request_search.Seed) with scenarios {
  request_search.run(with_server, seed, set_up_customer)
}

test "the artist moves a cut by pinning it, which needs no approval" with scenarios {
  with_team((dev, artist) => {
    episode = submitted(dev)
    review = pin(artist, episode, [1500])
    expect review.text_at("status") == "ready"
    expect review.json_at("cuts")
      == `[{"row":1500,"is_approved":true,"is_pinned":true,"old_slice":1,"old_y":0}]`
    shown = dev.get(episode)
    expect shown.json_at("cuts") == "[900,1500]" and shown.json_at("pinned") == "[1500]"

    kill()
    start([])
    expect artist.get("{episode}/review").body == review.body
    expect dev.get(episode).body == shown.body

    expect accept(dev, episode).json_at("comments") == `[{"id":"c1","slice":2,"x":40,"y":450}]`
    expect is_refusal(pin(artist, episode, [1500]), 409, "accepted")
  })
}

test "refused pins change nothing, and a removed pin leaves no approval" with scenarios {
  with_team((dev, artist) => {
    episode = submitted(dev)
    expect pin(artist, episode, [1500]).status() == 200
    before = dev.get(episode).body

    in_balloon = pin(artist, episode, [1600, 1900])
    expect is_refusal(in_balloon, 409, "cannot_cut")
    expect in_balloon.text_at("message").contains("1900")
    expect dev.get(episode).body == before

    refusals: List<(List<Int>, Text)> = [
      ([1600, 2400], "cuts[1]"),
      ([0], "cuts[0]"),
      ([1600, 1600, -1], "cuts[2]"),
      ([1_000_001], "cuts[0]"),
      ([1900, 2400], "cuts[1]"),
      (List.filled_by(2_001, i => i + 1), "cuts"),
    ]

    for (cuts, field) in refusals {
      reply = pin(artist, episode, cuts)
      expect reply.status() == 400 and reply.text_at("field") == field
      expect dev.get(episode).body == before
    }

    expect is_refusal(pin(dev, episode, [1600]), 403, "wrong_role")
    expect pin(new_member("stranger"), episode, [1600]).status() == 404
    expect artist.put("{episode}/pinned", `{}`).status() == 400
    expect dev.get(episode).body == before

    expect pin(artist, episode, []).text_at("status") == "in_review"
    expect is_refusal(accept(dev, episode), 409, "in_review")
  })
}

test "pins may come in any order, repeat, and touch a balloon" with scenarios {
  with_team((dev, artist) => {
    episode = submitted(dev)
    expect pin(artist, episode, [2000, 1800, 1800]).text_at("status") == "ready"
    shown = dev.get(episode)
    expect shown.json_at("pinned") == "[1800,2000]" and shown.json_at("cuts") == "[900,1800,2000]"
  })
}

test "protecting rows removes a pin that would cross them, and it doesn't return" with scenarios {
  with_team((dev, artist) => {
    episode = submitted(dev)
    expect pin(artist, episode, [1500]).status() == 200
    expect protect(artist, episode, [(1500, 1600)]).text_at("status") == "ready"
    expect dev.get(episode).json_at("cuts") == "[900,1500]"

    expect protect(artist, episode, [(1400, 1600)]).text_at("status") == "in_review"
    expect dev.get(episode).json_at("pinned") == "[]"
    expect is_refusal(pin(artist, episode, [1500]), 409, "cannot_cut")

    expect release(artist, episode).text_at("status") == "in_review"
    expect dev.get(episode).json_at("pinned") == "[]"
  })
}

test "approved cuts stay when their pins go, and an objection moves only its own" with scenarios {
  with_team((dev, artist) => {
    episode = submitted(dev, episode_with(2500, [(0, 2500)]))
    expect pin(artist, episode, [800, 1600]).status() == 200
    expect approve(artist, episode, [800, 1600]).status() == 200
    expect pin(artist, episode, []).text_at("status") == "ready"
    expect dev.get(episode).json_at("cuts") == "[800,1600]"

    review = protect(artist, episode, [(1550, 1650)])
    expect review.json_at("cuts.0.is_approved") == "true"
    expect review.json_at("cuts.1.is_approved") == "false"
    shown = dev.get(episode)
    expect is_cut_in(shown, [(800, 800), (1500, 1550)])
      or is_cut_in(shown, [(800, 800), (1650, 1800)])
  })
}

test "a pin may make a tiny slice, but an approval doesn't excuse one" with scenarios {
  with_team((dev, artist) => {
    episode = submitted(dev, episode_with(1100, [(0, 1100)]))
    expect pin(artist, episode, [200]).status() == 200
    expect dev.get(episode).json_at("cuts") == "[200]"

    expect approve(artist, episode, [200]).status() == 200
    expect pin(artist, episode, []).text_at("status") == "in_review"
    expect is_cut_in(dev.get(episode), [(300, 800)])
  })
}

test "a held episode may be pinned, and its pins take effect when it's freed" with scenarios {
  with_team((dev, artist) => {
    episode = submitted(dev, episode_with(2400, []))
    expect protect(artist, episode, [(100, 1200)]).text_at("status") == "held"
    expect pin(artist, episode, [1700]).text_at("status") == "held"
    held = dev.get(episode)
    expect held.json_at("obstacles") == `[{"top":100,"bottom":1200}]`
    expect held.json_at("pinned") == "[1700]"

    expect release(artist, episode).body == `{"status":"ready","cuts":[],"panels":[]}`
    expect is_cut_in(dev.get(episode), [(700, 1000), (1700, 1700)])
  })
}

test "a late repeat of a pinning doesn't bring back a pin that was removed" with scenarios {
  with_team((dev, artist) => {
    episode = submitted(dev)
    keyed = artist.with_header("idempotency-key", "k")
    expect pin(keyed, episode, [1500]).text_at("status") == "ready"
    expect pin(artist, episode, []).status() == 200

    expect pin(keyed, episode, [1500]).text_at("status") == "in_review"
    expect dev.get(episode).json_at("pinned") == "[]"
  })
}

test "when the artist removes a pin as the developer accepts, just one of them succeeds"
    with scenarios {
  with_team((dev, artist) => {
    episode = submitted(dev)
    expect pin(artist, episode, [1500]).status() == 200

    statuses = simulate(only: [], () => tasks.map_index(2, i => {
      reply = if i == 0 { accept(dev, episode) } else { pin(artist, episode, []) }
      reply.status()
    }))

    shown = dev.get(episode)
    if shown.text_at("status") == "accepted" {
      expect statuses == [200, 409] and shown.json_at("cuts") == "[900,1500]"
    } else {
      expect statuses == [409, 200] and shown.json_at("cuts") == "[900,1800]"
    }
  })
}

test "whatever fails, pins are saved with their plan, and kept once they're acknowledged"
    with scenarios {
  with_team((dev, artist) => {
    episode = submitted(dev)
    reply = simulate(() => pin(artist, episode, [1500]))

    shown = dev.get(episode)
    if shown.json_at("pinned") == "[1500]" {
      expect shown.json_at("cuts") == "[900,1500]"
    } else {
      expect shown.json_at("cuts") == "[900,1800]" and reply.end is not :status(200)
    }
  })
}

test "protected spans that touch are one, but a cut is allowed where they touch a balloon"
    with scenarios {
  with_team((dev, artist) => {
    episode = submitted(dev)
    expect approve(artist, episode, [1800]).status() == 200
    expect pin(artist, episode, [1800]).status() == 200
    expect protect(artist, episode, [(1800, 1900), (1700, 1800)]).status() == 200

    shown = dev.get(episode)
    expect is_cut_in(shown, [(900, 900), (1400, 1700)]) and shown.text_at("status") == "in_review"
    expect shown.json_at("protected") == spans_json([(1700, 1900)])
    expect shown.json_at("pinned") == "[]"
    expect is_refusal(pin(artist, episode, [1800]), 409, "cannot_cut")

    expect protect(artist, episode, [(1300, 1800)]).text_at("status") == "in_review"
    expect dev.get(episode).json_at("cuts") == "[900,1800]"
  })
}

test "joined spans can hold an episode, and an error names a span as it was sent" with scenarios {
  with_team((dev, artist) => {
    episode = submitted(dev)
    expect protect(artist, episode, [(200, 900), (900, 1300), (1200, 1400)]).status() == 200
    held = dev.get(episode)
    expect held.text_at("status") == "held"
    expect held.json_at("protected") == spans_json([(200, 1400)])
    expect held.json_at("obstacles") == spans_json([(200, 1400)])

    refused = protect(artist, episode, [(0, 100), (100, 200), (200, 2401)])
    expect refused.status() == 400 and refused.text_at("field") == "spans[2]"
    expect dev.get(episode).body == held.body
  })
}

test "an acceptance that gives cuts is refused unless they're exactly the episode's"
    with scenarios {
  with_team((dev, artist) => {
    episode = submitted(dev)
    expect approve(artist, episode, [1800]).status() == 200
    expect pin(artist, episode, [16]).text_at("status") == "ready"
    before = dev.get(episode).body
    expect is_refusal(accept(dev, episode, [900, 1800]), 409, "plan_changed")
    expect dev.get(episode).body == before

    expect pin(artist, episode, []).status() == 200
    others: List<List<Int>> = [[1800, 900], [], [900], [900, 1800, 1800], [0, 900, 1800, 2400]]
    for cuts in others {
      expect is_refusal(accept(dev, episode, cuts), 409, "plan_changed")
    }

    expect accept(dev, episode, [900, 1800]).body == sample_manifest
    for body in [`{"cuts":[900,1800]}`, `{}`, ""] {
      expect dev.post("{episode}/accept", body).body == sample_manifest
    }

    for cuts in others {
      expect is_refusal(accept(dev, episode, cuts), 409, "plan_changed")
    }
  })
}

test "an acceptance's other refusals come before plan_changed" with scenarios {
  with_team((dev, artist) => {
    episode = submitted(dev)
    expect accept(new_member("stranger"), episode, [900]).status() == 404
    expect is_refusal(accept(artist, episode, [900]), 403, "wrong_role")
    expect is_refusal(accept(dev, episode, [900]), 409, "in_review")
    expect is_refusal(accept(dev, submitted(dev, held_episode), [900]), 409, "held")
  })
}

test "a malformed acceptance can't skip the check of its cuts" with scenarios {
  with_team((dev, _) => {
    episode = submitted(dev, episode_with(500, []))
    for body in [
      `{"cut":[]}`,
      `{"cuts":[],"force":true}`,
      `{"cuts":null}`,
      `{"cuts":[1],"cuts":[]}`,
      `{"cuts":""}`,
      `{"cuts":[1.5]}`,
      `{"cuts":[-1]}`,
      `{"cuts":[]`,
      `{}{}`,
      "[]",
      "null",
      " ",
    ] {
      expect dev.post("{episode}/accept", body).status() == 400
    }

    expect dev.post("{episode}/accept", "cuts=1", :form).status() == 400
    expect dev.get(episode).text_at("status") == "ready"
    expect accept(dev, episode, []).status() == 200
  })
}

test "when the artist moves a pin as the developer accepts its cut, just one of them succeeds"
    with scenarios {
  with_team((dev, artist) => {
    episode = submitted(dev)
    expect pin(artist, episode, [1500]).status() == 200

    statuses = simulate(only: [], () => tasks.map_index(2, i => {
      reply = if i == 0 { accept(dev, episode, [900, 1500]) } else { pin(artist, episode, [1600]) }
      reply.status()
    }))

    shown = dev.get(episode)
    if shown.text_at("status") == "accepted" {
      expect statuses == [200, 409] and shown.json_at("cuts") == "[900,1500]"
    } else {
      expect statuses == [409, 200] and shown.json_at("cuts") == "[900,1600]"
    }
  })
}

test "an idempotency key doesn't get other cuts accepted" with scenarios {
  with_team((dev, _) => {
    episode = submitted(dev, episode_with(500, []))
    keyed = dev.with_header("idempotency-key", "k")
    expect is_refusal(accept(keyed, episode, [250]), 409, "plan_changed")
    for _ in 0..2 { expect accept(keyed, episode, []).status() == 200 }
    expect is_refusal(accept(keyed, episode, [250]), 409, "key_reused")
  })
}
