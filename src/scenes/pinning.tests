// The artist places cuts of her own.
import server/scenarios { kill, start }
import ./bodies { episode_with }
import ./requests {
  accept, approve, is_cut_in, is_invalid, is_refusal, new_member, pin, protect, release, submitted,
  with_team,
}

test "the artist moves a cut by pinning it, which needs no approval" with scenarios {
  with_team((dev, artist) => {
    episode = submitted(dev)
    review = pin(artist, episode, [1500])
    expect review.text_at("status") == "ready"
    expect review.json_at("cuts")
      == `[{"row":1500,"is_approved":true,"is_pinned":true,"old_slice":1,"old_y":0}]`
    shown = dev.get(episode)
    expect shown.json_at("cuts") == "[900,1500]" and shown.json_at("pinned") == "[1500]"

    kill()
    start([])
    expect artist.get("{episode}/review").body == review.body
    expect dev.get(episode).body == shown.body

    expect accept(dev, episode).json_at("comments") == `[{"id":"c1","slice":2,"x":40,"y":450}]`
    expect is_refusal(pin(artist, episode, [1500]), 409, "accepted")
  })
}

test "pins may come in any order, repeat, and touch a balloon" with scenarios {
  with_team((dev, artist) => {
    episode = submitted(dev)
    expect pin(artist, episode, [2000, 1800, 1800]).text_at("status") == "ready"
    shown = dev.get(episode)
    expect shown.json_at("pinned") == "[1800,2000]" and shown.json_at("cuts") == "[900,1800,2000]"
  })
}

test "a repeated row makes one pin, but counts toward the 2,000 in a list" with scenarios {
  with_team((dev, artist) => {
    episode = submitted(dev)
    expect pin(artist, episode, List.filled(2_000, 1500)).status() == 200
    shown = dev.get(episode)
    expect shown.json_at("pinned") == "[1500]"

    expect is_invalid(pin(artist, episode, List.filled(2_001, 1600)), "cuts")
    expect dev.get(episode).body == shown.body
  })
}

test "refused pins change nothing, and a removed pin leaves no approval" with scenarios {
  with_team((dev, artist) => {
    episode = submitted(dev)
    expect pin(artist, episode, [1500]).status() == 200
    before = dev.get(episode).body

    in_balloon = pin(artist, episode, [1600, 1900])
    expect is_refusal(in_balloon, 409, "cannot_cut")
    expect in_balloon.text_at("message").contains("1900")
    expect dev.get(episode).body == before

    refusals: List<(List<Int>, Text)> = [
      ([1600, 2400], "cuts[1]"),
      ([0], "cuts[0]"),
      ([1600, 1600, -1], "cuts[2]"),
      ([1_000_001], "cuts[0]"),
      ([1900, 2400], "cuts[1]"),
      (List.filled_by(2_001, i => i + 1), "cuts"),
    ]

    for (cuts, field) in refusals {
      reply = pin(artist, episode, cuts)
      expect is_invalid(reply, field)
      expect dev.get(episode).body == before
    }

    expect is_refusal(pin(dev, episode, [1600]), 403, "wrong_role")
    expect pin(new_member("stranger"), episode, [1600]).status() == 404
    expect artist.put("{episode}/pinned", `{}`).status() == 400
    expect dev.get(episode).body == before

    expect pin(artist, episode, []).text_at("status") == "in_review"
    expect is_refusal(accept(dev, episode), 409, "in_review")
  })
}

test "a pin may make a tiny slice, but an approval doesn't excuse one" with scenarios {
  with_team((dev, artist) => {
    episode = submitted(dev, episode_with(1100, [(0, 1100)]))
    expect pin(artist, episode, [200]).status() == 200
    expect dev.get(episode).json_at("cuts") == "[200]"

    expect approve(artist, episode, [200]).status() == 200
    expect pin(artist, episode, []).text_at("status") == "in_review"
    expect is_cut_in(dev.get(episode), [(300, 800)])
  })
}

test "approved cuts stay when their pins go, and an objection moves only its own" with scenarios {
  with_team((dev, artist) => {
    episode = submitted(dev, episode_with(2500, [(0, 2500)]))
    expect pin(artist, episode, [800, 1600]).status() == 200
    expect approve(artist, episode, [800, 1600]).status() == 200
    expect pin(artist, episode, []).text_at("status") == "ready"
    expect dev.get(episode).json_at("cuts") == "[800,1600]"

    review = protect(artist, episode, [(1550, 1650)])
    expect review.json_at("cuts.0.is_approved") == "true"
    expect review.json_at("cuts.1.is_approved") == "false"
    shown = dev.get(episode)
    expect is_cut_in(shown, [(800, 800), (1500, 1550)])
      or is_cut_in(shown, [(800, 800), (1650, 1800)])
  })
}

test "protecting rows removes a pin that would cross them, and it doesn't return" with scenarios {
  with_team((dev, artist) => {
    episode = submitted(dev)
    expect pin(artist, episode, [1500]).status() == 200
    expect protect(artist, episode, [(1500, 1600)]).text_at("status") == "ready"
    expect dev.get(episode).json_at("cuts") == "[900,1500]"

    expect protect(artist, episode, [(1400, 1600)]).text_at("status") == "in_review"
    expect dev.get(episode).json_at("pinned") == "[]"
    expect is_refusal(pin(artist, episode, [1500]), 409, "cannot_cut")

    expect release(artist, episode).text_at("status") == "in_review"
    expect dev.get(episode).json_at("pinned") == "[]"
  })
}

test "a held episode may be pinned, and its pins take effect when it's freed" with scenarios {
  with_team((dev, artist) => {
    episode = submitted(dev, episode_with(2400, []))
    expect protect(artist, episode, [(100, 1200)]).text_at("status") == "held"
    expect pin(artist, episode, [1700]).text_at("status") == "held"
    held = dev.get(episode)
    expect held.json_at("obstacles") == `[{"top":100,"bottom":1200}]`
    expect held.json_at("pinned") == "[1700]"

    expect release(artist, episode).body == `{"status":"ready","cuts":[],"panels":[]}`
    expect is_cut_in(dev.get(episode), [(700, 1000), (1700, 1700)])
  })
}

test "a late repeat of a pinning doesn't bring back a pin that was removed" with scenarios {
  with_team((dev, artist) => {
    episode = submitted(dev)
    keyed = artist.with_header("idempotency-key", "k")
    expect pin(keyed, episode, [1500]).text_at("status") == "ready"
    expect pin(artist, episode, []).status() == 200

    expect pin(keyed, episode, [1500]).text_at("status") == "in_review"
    expect dev.get(episode).json_at("pinned") == "[]"
  })
}

test "whatever fails, pins are saved with their plan, and kept once they're acknowledged"
    with scenarios {
  with_team((dev, artist) => {
    episode = submitted(dev)
    reply = simulate(() => pin(artist, episode, [1500]))

    shown = dev.get(episode)
    if shown.json_at("pinned") == "[1500]" {
      expect shown.json_at("cuts") == "[900,1500]"
    } else {
      expect shown.json_at("cuts") == "[900,1800]" and reply.end is not :status(200)
    }
  })
}
