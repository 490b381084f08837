// The artist approves cuts through her panels, and takes approvals back.
import server/scenarios
import ./bodies { face }
import ./requests { accept, approve, new_member, protect, release, submitted, with_team }

test "the artist inspects the cuts through panels, and nobody else can approve them"
    with scenarios {
  with_team((dev, artist) => {
    episode = submitted(dev)
    review = artist.get("{episode}/review")
    expect review.json_at("cuts")
      == `[{"row":1800,"is_approved":false,"is_pinned":false,"old_slice":1,"old_y":300}]`
    expect review.json_at("panels") == `[{"index":1,"top":900,"bottom":2400}]`

    expect approve(dev, episode, [1800]).status() == 403
    expect approve(new_member("stranger"), episode, [1800]).status() == 404
    stray = approve(artist, episode, [1800, 900])
    expect stray.status() == 409 and stray.text_at("error") == "not_a_panel_cut"
    expect dev.get(episode).text_at("status") == "in_review"

    approved = approve(artist, episode, [1800])
    expect approved.json_at("cuts")
      == `[{"row":1800,"is_approved":true,"is_pinned":false,"old_slice":1,"old_y":300}]`
    expect dev.get(episode).text_at("status") == "ready"
  })
}

test "an approval that was taken back doesn't return with its cut" with scenarios {
  with_team((dev, artist) => {
    episode = submitted(dev)
    expect approve(artist, episode, [1800]).status() == 200
    expect protect(artist, episode, [face]).status() == 200

    review = protect(artist, episode, [(10, 20)])
    expect review.json_at("cuts")
      == `[{"row":1800,"is_approved":false,"is_pinned":false,"old_slice":1,"old_y":300}]`
    expect accept(dev, episode).text_at("error") == "in_review"
  })
}

test "a late repeat of an approval doesn't undo taking it back" with scenarios {
  with_team((dev, artist) => {
    episode = submitted(dev)
    keyed = artist.with_header("idempotency-key", "k")
    expect approve(keyed, episode, [1800]).status() == 200
    expect protect(artist, episode, [face]).status() == 200
    expect release(artist, episode).status() == 200

    expect approve(keyed, episode, [1800]).status() == 200
    expect dev.get(episode).text_at("status") == "in_review"
  })
}
