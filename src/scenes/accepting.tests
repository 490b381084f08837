// The developer makes a plan final, and gets its manifest.
import tasks
import server/http
import server/scenarios { Reply, TestClient }
import ./bodies { episode_with, face, held_episode, sample_episode }
import ./requests { accept, approve, is_refusal, new_member, pin, protect, submitted, with_team }

const sample_manifest = `{"slices":[`
  + `{"top":0,"height":900,"crops":[{"old_slice":0,"source_y":0,"target_y":0,"height":900}]},`
  + `{"top":900,"height":900,"crops":[{"old_slice":0,"source_y":900,"target_y":0,"height":600},`
  + `{"old_slice":1,"source_y":0,"target_y":600,"height":300}]},`
  + `{"top":1800,"height":600,"crops":[{"old_slice":1,"source_y":300,"target_y":0,"height":600}]}],`
  + `"comments":[{"id":"c1","slice":2,"x":40,"y":150}]}`

test "once its cuts are approved, the developer accepts an episode and gets its manifest"
    with scenarios {
  with_team((dev, artist) => {
    episode = submitted(dev)
    expect accept(dev, episode).text_at("error") == "in_review"
    expect approve(artist, episode, [1800]).status() == 200
    expect dev.get("{episode}/manifest").text_at("error") == "not_accepted"
    expect accept(artist, episode).status() == 403

    for _ in 0..2 { expect accept(dev, episode).body == sample_manifest }

    expect artist.get("{episode}/manifest").body == sample_manifest
    expect dev.get(episode).text_at("status") == "accepted"
  })
}

test "a held episode can't be accepted" with scenarios {
  with_team((dev, _) => {
    refused = accept(dev, submitted(dev, held_episode))
    expect refused.status() == 409 and refused.text_at("error") == "held"
  })
}

test "an accepted episode refuses every step as accepted, whatever else is wrong with it"
    with scenarios {
  with_team((dev, artist) => {
    episode = submitted(dev)
    expect pin(artist, episode, [1500]).status() == 200
    expect accept(dev, episode).status() == 200

    expect is_refusal(pin(artist, episode, [1900]), 409, "accepted")
    expect is_refusal(pin(artist, episode, [2400]), 409, "accepted")
    expect is_refusal(protect(artist, episode, [(0, 2401)]), 409, "accepted")
    expect is_refusal(approve(artist, episode, [900]), 409, "accepted")
  })
}

test "an acceptance that gives cuts is refused unless they're exactly the episode's"
    with scenarios {
  with_team((dev, artist) => {
    episode = submitted(dev)
    expect approve(artist, episode, [1800]).status() == 200
    expect pin(artist, episode, [16]).text_at("status") == "ready"
    before = dev.get(episode).body
    expect is_refusal(accept(dev, episode, [900, 1800]), 409, "plan_changed")
    expect dev.get(episode).body == before

    expect pin(artist, episode, []).status() == 200
    others: List<List<Int>> = [[1800, 900], [], [900], [900, 1800, 1800], [0, 900, 1800, 2400]]
    for cuts in others {
      expect is_refusal(accept(dev, episode, cuts), 409, "plan_changed")
    }

    expect accept(dev, episode, [900, 1800]).body == sample_manifest
    for body in [`{"cuts":[900,1800]}`, `{}`, ""] {
      expect dev.post("{episode}/accept", body).body == sample_manifest
    }

    for cuts in others {
      expect is_refusal(accept(dev, episode, cuts), 409, "plan_changed")
    }
  })
}

test "an acceptance's other refusals come before plan_changed" with scenarios {
  with_team((dev, artist) => {
    episode = submitted(dev)
    expect accept(new_member("stranger"), episode, [900]).status() == 404
    expect is_refusal(accept(artist, episode, [900]), 403, "wrong_role")
    expect is_refusal(accept(dev, episode, [900]), 409, "in_review")
    expect is_refusal(accept(dev, submitted(dev, held_episode), [900]), 409, "held")
  })
}

test "a malformed acceptance can't skip the check of its cuts" with scenarios {
  with_team((dev, _) => {
    episode = submitted(dev, episode_with(500, []))
    for body in [
      `{"cut":[]}`,
      `{"cuts":[],"force":true}`,
      `{"cuts":null}`,
      `{"cuts":[1],"cuts":[]}`,
      `{"cuts":""}`,
      `{"cuts":[1.5]}`,
      `{"cuts":[-1]}`,
      `{"cuts":[]`,
      `{}{}`,
      "[]",
      "null",
      " ",
    ] {
      expect dev.post("{episode}/accept", body).status() == 400
    }

    expect dev.post("{episode}/accept", "cuts=1", :form).status() == 400
    expect dev.get(episode).text_at("status") == "ready"
    expect accept(dev, episode, []).status() == 200
  })
}

test "accepting can be repeated under one idempotency key, however large the manifest"
    with scenarios {
  with_team((dev, artist) => {
    more_comments =
      List.filled_by(12_000, i => `{"id":"` + i.zero_pad(64) + `","slice":0,"x":0,"y":0},`)
    episode = submitted(
      dev,
      sample_episode.replace(`"comments":[`, `"comments":[` + more_comments.join("")),
    )
    expect approve(artist, episode, [1800]).status() == 200

    keyed = dev.with_header("idempotency-key", "k")
    first = accept(keyed, episode)
    expect first.status() == 200 and first.body.size > http.Config {}.max_kept_response
    repeat = accept(keyed, episode)
    expect repeat.status() == 200 and repeat.body == first.body

    expect accept(keyed, submitted(dev)).text_at("error") == "key_reused"
    expect dev.delete(episode).status() == 204
    expect accept(keyed, episode).status() == 404
  })
}

test "an idempotency key doesn't get other cuts accepted" with scenarios {
  with_team((dev, _) => {
    episode = submitted(dev, episode_with(500, []))
    keyed = dev.with_header("idempotency-key", "k")
    expect is_refusal(accept(keyed, episode, [250]), 409, "plan_changed")
    for _ in 0..2 { expect accept(keyed, episode, []).status() == 200 }
    expect is_refusal(accept(keyed, episode, [250]), 409, "key_reused")
  })
}

test "whatever fails, an approval or an acceptance that was acknowledged is kept" with scenarios {
  with_team((dev, artist) => {
    episode = submitted(dev)
    (approval, acceptance) =
      simulate(() => { (approve(artist, episode, [1800]), accept(dev, episode)) })

    if approval.end is :status(200) { expect dev.get(episode).text_at("status") != "in_review" }
    if acceptance.end is :status(200) {
      expect dev.get("{episode}/manifest").body == sample_manifest
    }
  })
}

// Sends both requests at once, in any order. Just one may succeed, and the cuts have to be its own.
fn check_race(
  dev: TestClient,
  episode: Str,
  acceptance: concurrent fn() -> Reply,
  change: concurrent fn() -> Reply,
  cuts_if_accepted: Str,
  cuts_if_changed: Str,
) {
  statuses = simulate(only: [], () => tasks.map_index(2, i => {
    reply = if i == 0 { acceptance() } else { change() }
    reply.status()
  }))

  shown = dev.get(episode)
  if shown.text_at("status") == "accepted" {
    expect statuses == [200, 409] and shown.json_at("cuts") == cuts_if_accepted
  } else {
    expect statuses == [409, 200] and shown.json_at("cuts") == cuts_if_changed
  }
}

test "when the artist objects as the developer accepts, just one of them succeeds" with scenarios {
  with_team((dev, artist) => {
    episode = submitted(dev)
    expect approve(artist, episode, [1800]).status() == 200
    check_race(
      dev,
      episode,
      acceptance: () => accept(dev, episode),
      change: () => protect(artist, episode, [face]),
      cuts_if_accepted: "[900,1800]",
      cuts_if_changed: "[900,1700]",
    )
  })
}

test "when the artist removes a pin as the developer accepts, just one of them succeeds"
    with scenarios {
  with_team((dev, artist) => {
    episode = submitted(dev)
    expect pin(artist, episode, [1500]).status() == 200
    check_race(
      dev,
      episode,
      acceptance: () => accept(dev, episode),
      change: () => pin(artist, episode, []),
      cuts_if_accepted: "[900,1500]",
      cuts_if_changed: "[900,1800]",
    )
  })
}

test "when the artist moves a pin as the developer accepts its cut, just one of them succeeds"
    with scenarios {
  with_team((dev, artist) => {
    episode = submitted(dev)
    expect pin(artist, episode, [1500]).status() == 200
    check_race(
      dev,
      episode,
      acceptance: () => accept(dev, episode, [900, 1500]),
      change: () => pin(artist, episode, [1600]),
      cuts_if_accepted: "[900,1500]",
      cuts_if_changed: "[900,1600]",
    )
  })
}
