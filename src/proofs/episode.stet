// What follows from the claims on Episode: the spec's promises, and the room that balloons get.
part of episode

pub proof fn keeps_its_promises(episode: Episode) {
  claim if episode.plan is :sliced(slices, _) {
    slices.height() == episode.strip.height()
      and slices.fits(episode.limits.max_height)
      and every edge in slices.edges { not crosses_any(episode.strip.balloons, edge) }
      and every edge in slices.edges { not crosses_any(episode.protected, edge) }
      and every pin in episode.pins { slices.edges.has(pin) }
  }

  // An accepted episode isn't held, and has no cut through a panel that isn't approved or pinned.
  claim if episode.is_accepted {
    episode.plan is :sliced(slices, _) and every edge in slices.edges {
      episode.approved_cuts.has(edge)
        or episode.pins.has(edge)
        or not crosses_any(episode.strip.panels, edge)
    }
  }
}

spec fn Episode.squared_shortfalls(self, slices: Slicing) -> Int {
  cuts.sum_of_squared_shortfalls(@strip.balloons, @limits.balloon_margin, @pins, slices.cuts())
}

// No allowed slicing leaves the balloons more room than a new plan does.
pub proof fn leaves_the_most_room(episode: Episode, other: Slicing) {
  require episode.has_best_plan() and episode.problem().allows(other)
  claim if episode.plan is :sliced(slices, _) {
    episode.squared_shortfalls(slices) <= episode.squared_shortfalls(other)
  }

  :sliced(slices, _) = episode.plan else return
  planner.shortfalls_come_first(slices.edges, episode.problem())
  planner.shortfalls_come_first(other.edges, episode.problem())
  prove slices.edges[1..] == slices.cuts() + [Row(episode.strip.height())]
  prove other.edges[1..] == other.cuts() + [Row(episode.strip.height())]
}

spec fn Episode.is_clear_of_margins(self, slices: Slicing) -> Bool {
  every edge in slices.edges {
    @pins.has(edge) or not @strip.is_in_margin(edge, @limits.balloon_margin)
  }
}

// If any allowed slicing leaves the balloons their room, a new plan does too.
pub proof fn shaves_no_balloon_needlessly(episode: Episode, other: Slicing) {
  require episode.has_best_plan() and episode.problem().allows(other)
  require episode.is_clear_of_margins(other)
  claim if episode.plan is :sliced(slices, _) { episode.is_clear_of_margins(slices) }

  :sliced(slices, _) = episode.plan else return
  only_margins_fall_short(episode, other)  // Its sum is 0, so the plan's has to be too.
  leaves_the_most_room(episode, other)
  only_margins_fall_short(episode, slices)
}

proof fn only_margins_fall_short(episode: Episode, slices: Slicing) {
  require episode.problem().allows(slices)
  claim episode.is_clear_of_margins(slices) == (episode.squared_shortfalls(slices) <= 0)

  (strip, margin) = (episode.strip, episode.limits.balloon_margin)
  prove every cut in slices.cuts() {
    (cuts.squared_shortfall_at(strip.balloons, margin, episode.pins, cut) == 0)
      == (episode.pins.has(cut) or not strip.is_in_margin(cut, margin))
  }
}
