// Submitting a batch: what is saved, and what is refused.
import server/scenarios { kill, start }
import /src/main { with_server }
import ./bodies { copies_of_sample, drawn_by, held_episode, sample_episode }
import ./requests { approve, is_invalid, new_member, submit, submitted, with_team }

test "each episode of a batch is planned or held by itself" with scenarios {
  with_team((dev, _) => {
    batch = submit(dev, [held_episode, sample_episode])

    held = dev.get("/episodes/" + batch.text_at("episodes.0.id"))
    expect held.text_at("status") == "held" and not held.contains("cuts")
    expect held.json_at("obstacles") == `[{"top":999,"bottom":2000}]`

    planned = dev.get("/episodes/" + batch.text_at("episodes.1.id"))
    expect planned.text_at("status") == "in_review" and planned.json_at("cuts") == "[900,1800]"
  })
}

test "any member can be named as an artist, even if another's name looks like hers" with scenarios {
  with_server(() => {
    dev = new_member("dev")
    names = [
      "mina", "mina@example.com", "mina@studio", "민아@스튜디오", "Mina @ Studio", "@mina",
      "ｍｉｎａ",
    ]
    artists = names.map(name => new_member(name))
    for i, name in names {
      batch = submit(dev, [drawn_by(name)])
      expect batch.status() == 201 and batch.text_at("episodes.0.artist") == name
      expect artists[i].get("/episodes").json_at("episodes") == batch.json_at("episodes")
    }
  })
}

test "an email address is a name like any other" with scenarios {
  with_team((dev, mina) => {
    artist = new_member("mina@example.com")
    episode = submitted(dev, drawn_by("MINA@example.com"))
    expect artist.get("/episodes").text_at("episodes.0.artist") == "mina@example.com"
    expect approve(artist, episode, [1800]).text_at("status") == "ready"
    expect mina.get(episode).status() == 404

    refused = submit(dev, [drawn_by("nobody@example.com")])
    expect is_invalid(refused, "episodes[0].artist")
  })
}

test "limits that are out of range or contradict each other are refused" with scenarios {
  with_team((dev, _) => {
    expect submit(dev, [sample_episode], `{"max_height":100,"min_height":100}`).status() == 201
    expect submit(dev, [sample_episode], `{"max_height":100,"min_height":101}`).status() == 400
    expect submit(dev, [sample_episode], `{"max_height":99,"min_height":1}`).status() == 400
  })
}

test "a batch has 1 to 100 episodes" with scenarios {
  with_team((dev, _) => {
    for count in [0, 101] {
      expect is_invalid(submit(dev, copies_of_sample(count)), "episodes")
    }
  })
}

test "a title has 1 to 200 characters" with scenarios {
  with_team((dev, _) => {
    for title in ["", "화".repeat(201)] {
      expect is_invalid(submit(dev, [sample_episode.replace("1화", title)]), "episodes[0].title")
    }
  })
}

test "a comment's id has 1 to 64 bytes" with scenarios {
  with_team((dev, _) => {
    expect submit(dev, [sample_episode.replace("c1", "화".repeat(21))]).status() == 201
    for id in ["", "화".repeat(22)] {
      reply = submit(dev, [sample_episode.replace("c1", id)])
      expect is_invalid(reply, "episodes[0].comments[0].id")
    }
  })
}

test "a batch with an invalid episode is refused whole, with the field that's wrong"
    with scenarios {
  with_team((dev, _) => {
    for (valid, invalid, field) in [
      ("mina", "nobody", "artist"),
      ("[1500,900]", "[]", "slice_heights"),
      ("[1500,900]", "[1500,0,900]", "slice_heights[1]"),
      ("[1500,900]", "[1500,999000]", "slice_heights"),
      ("2400", "2401", "panels[1]"),
      ("2000", "2401", "balloons[0]"),
      ("2000", "1800", "balloons[0]"),
      ("450", "900", "comments[0]"),
      ("450", "-1", "comments[0].y"),
      ("450", `450},{"id":"c1","slice":0,"x":0,"y":0`, "comments[1].id"),
    ] {
      reply = submit(dev, [sample_episode, sample_episode.replace(valid, invalid)])
      expect is_invalid(reply, "episodes[1].{field}")
    }

    expect dev.get("/episodes").int_at("episodes.size") == 0
  })
}

test "an episode that leaves out its panels, balloons or comments is refused" with scenarios {
  with_team((dev, _) => {
    blank =
      `{"title":"1화","artist":"mina","slice_heights":[9],"panels":[],"balloons":[],"comments":[]}`
    expect submit(dev, [blank]).status() == 201
    for list in ["panels", "balloons", "comments"] {
      reply = submit(dev, [blank.replace(",\"{list}\":[]", "")])
      expect is_invalid(reply, "episodes[0].{list}")
    }
  })
}

test "a batch is saved once for each idempotency key, even across a crash" with scenarios {
  with_team((dev, _) => {
    keyed = dev.with_header("idempotency-key", "k")
    first = submit(keyed, [sample_episode])
    expect first.status() == 201 and first.text_at("episodes.0.title") == "1화"

    kill()
    start([])
    expect submit(keyed, [sample_episode]).body == first.body
  })
}

test "whatever fails, a batch is saved whole or not at all, and a retry doesn't repeat it"
    with scenarios {
  with_team((dev, _) => {
    keyed = dev.with_header("idempotency-key", "k")
    reply = simulate(() => submit(keyed, [held_episode, sample_episode]))
    saved = dev.get("/episodes").int_at("episodes.size")
    expect saved == 2 or (saved == 0 and reply.end is not :status(201))

    expect submit(keyed, [held_episode, sample_episode]).status() == 201
    expect dev.get("/episodes").int_at("episodes.size") == 2
  })
}
