// The artist sets the rows that mustn't be cut.
import server/scenarios
import ./bodies { face, spans_json }
import ./requests { approve, is_cut_in, is_invalid, is_refusal, pin, protect, submitted, with_team }

test "the artist objects to a cut by protecting its rows" with scenarios {
  with_team((dev, artist) => {
    episode = submitted(dev)
    expect protect(dev, episode, [face]).status() == 403
    off_strip = protect(artist, episode, [(1700, 2401)])
    expect is_invalid(off_strip, "spans[0]")

    review = protect(artist, episode, [face])
    expect review.json_at("cuts")
      == `[{"row":1700,"is_approved":false,"is_pinned":false,"old_slice":1,"old_y":200}]`
    expect dev.get(episode).json_at("protected") == `[{"top":1700,"bottom":1850}]`
  })
}

test "protected spans that touch are one, but a cut is allowed where they touch a balloon"
    with scenarios {
  with_team((dev, artist) => {
    episode = submitted(dev)
    expect approve(artist, episode, [1800]).status() == 200
    expect pin(artist, episode, [1800]).status() == 200
    expect protect(artist, episode, [(1800, 1900), (1700, 1800)]).status() == 200

    shown = dev.get(episode)
    expect is_cut_in(shown, [(900, 900), (1400, 1700)]) and shown.text_at("status") == "in_review"
    expect shown.json_at("protected") == spans_json([(1700, 1900)])
    expect shown.json_at("pinned") == "[]"
    expect is_refusal(pin(artist, episode, [1800]), 409, "cannot_cut")

    expect protect(artist, episode, [(1300, 1800)]).text_at("status") == "in_review"
    expect dev.get(episode).json_at("cuts") == "[900,1800]"
  })
}

test "joined spans can hold an episode, and an error names a span as it was sent" with scenarios {
  with_team((dev, artist) => {
    episode = submitted(dev)
    expect protect(artist, episode, [(200, 900), (900, 1300), (1200, 1400)]).status() == 200
    held = dev.get(episode)
    expect held.text_at("status") == "held"
    expect held.json_at("protected") == spans_json([(200, 1400)])
    expect held.json_at("obstacles") == spans_json([(200, 1400)])

    refused = protect(artist, episode, [(0, 100), (100, 200), (200, 2401)])
    expect is_invalid(refused, "spans[2]")
    expect dev.get(episode).body == held.body
  })
}

test "a repeated span is kept once, but counts toward the 2,000 in a list" with scenarios {
  with_team((dev, artist) => {
    episode = submitted(dev)
    expect protect(artist, episode, List.filled(2_000, (10, 20))).status() == 200
    shown = dev.get(episode)
    expect shown.json_at("protected") == spans_json([(10, 20)])

    expect is_invalid(protect(artist, episode, List.filled(2_001, (30, 40))), "spans")
    expect dev.get(episode).body == shown.body
  })
}
