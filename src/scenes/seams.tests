// Where a cut on a seam comes in the order of costs.
import server/scenarios
import ./bodies { episode_with }
import ./requests { approve, is_cut_in, pin, protect, release, submitted, with_team }

test "a gutter is cut in place of a seam, unless the artist protects it" with scenarios {
  with_team((dev, artist) => {
    episode = submitted(dev, episode_with(1500, [(0, 550), (650, 900), (900, 1500)]))
    shown = dev.get(episode)
    expect is_cut_in(shown, [(550, 650)]) and shown.text_at("status") == "ready"

    review = protect(artist, episode, [(500, 700)])
    expect review.body == `{"status":"ready","cuts":[],"panels":[]}`
    expect dev.get(episode).json_at("cuts") == "[900]"

    expect release(artist, episode).status() == 200
    expect is_cut_in(dev.get(episode), [(550, 650)])
  })
}

test "a cut on a seam is worse than one more slice" with scenarios {
  with_team((dev, _) => {
    sent = episode_with(2000, [(0, 600), (700, 1000), (1000, 1300), (1400, 2000)])
    expect is_cut_in(dev.get(submitted(dev, sent)), [(600, 700), (1300, 1400)])
  })
}

test "a cut on a seam is better than a tiny slice or a cut panel" with scenarios {
  (sent, cuts) = each(
    (episode_with(1200, [(0, 100), (200, 600), (600, 1200)]), "[600]"),
    (episode_with(1800, [(0, 400), (500, 900), (900, 1800)]), "[900]"),
  )

  with_team((dev, _) => {
    shown = dev.get(submitted(dev, sent))
    expect shown.json_at("cuts") == cuts and shown.text_at("status") == "ready"
  })
}

test "a cut on a seam is better than another cut to approve" with scenarios {
  with_team((dev, artist) => {
    episode = submitted(dev, episode_with(2400, [(0, 500), (600, 900), (900, 2400)]))
    expect is_cut_in(dev.get(episode), [(500, 600), (1400, 1600)])

    expect pin(artist, episode, [1800]).status() == 200
    expect approve(artist, episode, [1800]).status() == 200
    expect pin(artist, episode, []).text_at("status") == "ready"
    expect dev.get(episode).json_at("cuts") == "[900,1800]"
  })
}
