// The room that cuts leave around balloons.
import server/scenarios { kill, start }
import ./bodies { episode_with, held_episode, sample_episode, with_margin }
import ./requests {
  accept, approve, is_cut_in, is_invalid, is_refusal, pin, protect, release, submit, submitted,
  with_team,
}

test "a margin that isn't a whole number from 0 to 200 is refused" with scenarios {
  with_team((dev, _) => {
    for margin in ["-1", "201", "1.5", "1e30", "99999999999999999999", "null", `"20"`] {
      reply = submit(dev, [sample_episode], with_margin(margin))
      expect is_invalid(reply, "limits.balloon_margin")
    }

    expect dev.get("/episodes").int_at("episodes.size") == 0
  })
}

test "with no margin, or a margin of 0, a cut may be on a balloon's edge" with scenarios {
  with_team((dev, _) => {
    for episode in [submitted(dev), submitted(dev, limits: with_margin("0"))] {
      shown = dev.get(episode)
      expect shown.json_at("cuts") == "[900,1800]" and shown.int_at("limits.balloon_margin") == 0
    }
  })
}

test "a margin moves a cut away from a balloon, and is shown" with scenarios {
  with_team((dev, _) => {
    shown = dev.get(submitted(dev, limits: with_margin("20")))
    expect is_cut_in(shown, [(900, 900), (1400, 1780)])
    expect shown.int_at("limits.balloon_margin") == 20
  })
}

test "a cut may be exactly the margin above a balloon, and no nearer" with scenarios {
  with_team((dev, _) => {
    sent = episode_with(2000, [], balloons: [(1020, 1200)])
    expect dev.get(submitted(dev, sent, with_margin("20"))).json_at("cuts") == "[1000]"
    expect is_cut_in(dev.get(submitted(dev, sent, with_margin("21"))), [(300, 999), (1221, 1700)])
  })
}

test "a panel is cut if a margin takes up the whole gutter" with scenarios {
  with_team((dev, _) => {
    sent = episode_with(1500, [(0, 700), (720, 1500)], balloons: [(600, 710)])
    narrow = dev.get(submitted(dev, sent, with_margin("10")))
    expect narrow.json_at("cuts") == "[720]" and narrow.text_at("status") == "ready"

    wide = dev.get(submitted(dev, sent, with_margin("11")))
    expect is_cut_in(wide, [(500, 589)]) or is_cut_in(wide, [(721, 1000)])
    expect wide.text_at("status") == "in_review"
  })
}

test "a margin may run past either end of the strip" with scenarios {
  with_team((dev, _) => {
    sent = episode_with(1500, [], balloons: [(0, 100), (1400, 1500)])
    shown = dev.get(submitted(dev, sent, with_margin("200")))
    expect is_cut_in(shown, [(500, 1000)]) and shown.text_at("status") == "ready"
  })
}

test "a margin outlasts a restart, and protected rows have none" with scenarios {
  with_team((dev, artist) => {
    episode = submitted(dev, limits: with_margin("20"))
    kill()
    start([])

    expect protect(artist, episode, [(1300, 1780)]).status() == 200
    shown = dev.get(episode)
    expect shown.json_at("cuts") == "[900,1780]" and shown.int_at("limits.balloon_margin") == 20

    expect approve(artist, episode, [1780]).status() == 200
    expect accept(dev, episode).json_at("comments") == `[{"id":"c1","slice":2,"x":40,"y":170}]`
  })
}

test "a margin never holds an episode, or widens its obstacles" with scenarios {
  with_team((dev, _) => {
    sent = episode_with(2000, [], balloons: [(500, 1500)])
    shown = dev.get(submitted(dev, sent, with_margin("20")))
    expect shown.json_at("cuts") == "[500,1500]" and shown.text_at("status") == "ready"

    held = dev.get(submitted(dev, held_episode, with_margin("20")))
    expect held.json_at("obstacles") == `[{"top":999,"bottom":2000}]`
  })
}

test "where one margin can't be kept, the others still are" with scenarios {
  with_team((dev, _) => {
    sent = episode_with(3000, [], balloons: [(500, 1500), (2500, 2600)])
    shown = dev.get(submitted(dev, sent, with_margin("20")))
    expect is_cut_in(shown, [(500, 500), (1500, 1500), (2000, 2480)])
  })
}

test "two cuts share the room around a balloon" with scenarios {
  with_team((dev, _) => {
    sent = episode_with(2000, [], balloons: [(500, 1490)])
    for margin in ["5", "6", "10", "20", "200"] {
      expect dev.get(submitted(dev, sent, with_margin(margin))).json_at("cuts") == "[495,1495]"
    }
  })
}

test "a pin on one edge of a balloon leaves the other cut all of the room" with scenarios {
  with_team((dev, artist) => {
    episode = submitted(dev, episode_with(2000, [], balloons: [(500, 1490)]), with_margin("20"))
    expect pin(artist, episode, [500]).status() == 200
    expect dev.get(episode).json_at("cuts") == "[500,1500]"

    expect pin(artist, episode, []).status() == 200
    expect dev.get(episode).json_at("cuts") == "[495,1495]"
  })
}

test "a cut is allowed where two balloons touch" with scenarios {
  with_team((dev, _) => {
    sent = episode_with(1500, [], balloons: [(100, 700), (700, 1400)])
    shown = dev.get(submitted(dev, sent, with_margin("20")))
    expect shown.json_at("cuts") == "[700]" and shown.text_at("status") == "ready"
  })
}

// Its only cut has to go between its two balloons.
fn close_balloons(panels: [(Int, Int)] = []) -> Text {
  episode_with(1500, panels, balloons: [(100, 700), (738, 1400)])
}

test "a cut that can't stay out of the margins leaves each balloon as much room as it can"
    with scenarios {
  with_team((dev, _) => {
    for margin in ["19", "20", "200"] {
      shown = dev.get(submitted(dev, close_balloons(), with_margin(margin)))
      expect shown.json_at("cuts") == "[719]" and shown.text_at("status") == "ready"
    }

    through_panel = dev.get(submitted(dev, close_balloons([(0, 730)]), with_margin("20")))
    expect through_panel.json_at("cuts") == "[719]"
    expect through_panel.text_at("status") == "in_review"
  })
}

test "protected rows or a pin can move a cut nearer to a balloon" with scenarios {
  with_team((dev, artist) => {
    protected = submitted(dev, close_balloons(), with_margin("20"))
    expect protect(artist, protected, [(710, 730)]).status() == 200
    expect dev.get(protected).json_at("cuts") == "[710]"

    pinned = submitted(dev, close_balloons(), with_margin("20"))
    expect pin(artist, pinned, [738]).status() == 200
    expect dev.get(pinned).json_at("cuts") == "[738]"
  })
}

test "protected rows can force a cut into a margin, until they're released" with scenarios {
  with_team((dev, artist) => {
    episode = submitted(dev, limits: with_margin("20"))
    expect protect(artist, episode, [(900, 1790)]).text_at("status") == "in_review"
    expect is_cut_in(dev.get(episode), [(900, 900), (1790, 1800)])

    expect release(artist, episode).status() == 200
    expect is_cut_in(dev.get(episode), [(900, 900), (1400, 1780)])
  })
}

test "the artist may pin a cut inside a margin, but her approval doesn't keep it" with scenarios {
  with_team((dev, artist) => {
    episode = submitted(dev, limits: with_margin("20"))
    expect pin(artist, episode, [1790]).text_at("status") == "ready"
    expect dev.get(episode).json_at("cuts") == "[900,1790]"
    expect is_refusal(pin(artist, episode, [1801]), 409, "cannot_cut")

    expect approve(artist, episode, [1790]).status() == 200
    expect pin(artist, episode, []).text_at("status") == "in_review"
    expect is_cut_in(dev.get(episode), [(900, 900), (1400, 1780)])
  })
}
