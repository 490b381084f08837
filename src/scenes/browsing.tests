// Showing, listing and deleting episodes.
import server/scenarios { anonymous }
import ./bodies { copies_of_sample, held_episode, sample_episode }
import ./requests { approve, new_member, statuses_in, submit, submitted, with_team }

test "an episode is shown with its batch, its people, its height and its limits" with scenarios {
  with_team((dev, artist) => {
    batch = submit(dev, [sample_episode.replace("mina", "MINA")])
    id = batch.text_at("episodes.0.id")
    summary = `{"id":"`
      + id
      + `","batch":"`
      + batch.text_at("id")
      + `","title":"1화","developer":"dev","artist":"mina","status":"in_review"`
    expect batch.json_at("episodes.0") == summary + `}`
    expect artist.get("/episodes").json_at("episodes.0") == summary + `}`
    expect artist.get("/episodes/{id}").body
      == summary
        + `,"height":2400,"limits":{"max_height":1000,"min_height":300,"balloon_margin":0}`
        + `,"protected":[],"pinned":[],"cuts":[900,1800]}`
  })
}

test "an episode is shown to its artist, and hidden from other members" with scenarios {
  with_team((dev, artist) => {
    episode = submitted(dev)
    expect artist.get(episode).status() == 200
    expect new_member("stranger").get(episode).status() == 404
    expect anonymous().get(episode).status() == 401
  })
}

test "members list their own episodes, by batch, by status and in pages" with scenarios {
  with_team((dev, artist) => {
    batch = submit(dev, [held_episode, sample_episode]).text_at("id")
    own_work = submitted(dev, sample_episode.replace("mina", "dev"))
    expect approve(dev, own_work, [1800]).status() == 200

    expect statuses_in(dev.get("/episodes")) == ["held", "in_review", "ready"]
    expect statuses_in(artist.get("/episodes")) == ["held", "in_review"]
    expect statuses_in(dev.get("/episodes?status=in_review")) == ["in_review"]
    expect statuses_in(dev.get("/episodes?batch={batch}")) == ["held", "in_review"]
    expect statuses_in(dev.get("/episodes?batch={batch}&status=held")) == ["held"]
    expect statuses_in(new_member("stranger").get("/episodes?batch={batch}")).is_empty()

    next = dev.get("/episodes?limit=2").text_at("next")
    expect statuses_in(dev.get("/episodes?limit=2&from={next}")) == ["ready"]
  })
}

test "a page has 100 episodes, or up to 200 if that's asked for" with scenarios {
  with_team((dev, _) => {
    expect submit(dev, copies_of_sample(100)).status() == 201
    last = submit(dev, [sample_episode])

    first_page = dev.get("/episodes")
    expect first_page.int_at("episodes.size") == 100
    second_page = dev.get("/episodes?from=" + first_page.text_at("next"))
    expect second_page.json_at("episodes") == last.json_at("episodes")
    expect second_page.json_at("next") == "null"

    expect dev.get("/episodes?limit=200").int_at("episodes.size") == 101
    for query in ["limit=0", "limit=201", "status=done"] {
      expect dev.get("/episodes?{query}").status() == 400
    }
  })
}

test "only its developer can delete an episode" with scenarios {
  with_team((dev, artist) => {
    episode = submitted(dev)
    expect new_member("stranger").delete(episode).status() == 404
    expect artist.delete(episode).status() == 403
    expect dev.delete(episode).status() == 204
    expect dev.get(episode).status() == 404
    expect statuses_in(artist.get("/episodes")).is_empty()
  })
}
