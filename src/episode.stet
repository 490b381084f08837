// An episode and the steps of its review. The claims on Episode hold for every one that's stored.
part proofs/episode

import server/store
import ./cuts { Marks }
import ./manifest { Manifest }
import ./obstacles
import ./planner { Limits, Problem }
import ./plans {
  Plan, cuts_at_every_pin, is_best_plan, is_sound, lists_only_its_own_cuts, plan_for,
}
import ./slicing { Row, Slicing }
import ./spans { Span, are_apart, covers, crossed_rows, crosses_any, runs_through, stay_whole }
import ./strip { Strip }

pub type Episode {
  pub readonly strip: Strip,
  pub readonly limits: Limits,
  pub readonly protected: List<Span> = [],  // what the artist won't have cut, such as a face
  pub readonly plan: Plan,
  pub readonly approved_cuts: Set<Row> = Set(),
  pub readonly is_accepted: Bool = false,
  pub readonly pins: Set<Row> = Set(),  // where the artist has asked for a cut
}
  // The store runs these on each row that it saves or loads, so they have to be quick.
  // `keeps_its_promises`, in proofs/episode.stet, says the same plainly.
  claim is_sound(@plan, @strip, @limits, @protected)
  claim lists_only_its_own_cuts(@plan)
  claim every span in @protected { span.bottom <= @strip.height() }
  claim every cut in @approved_cuts { cut <= @strip.height() }
  claim every pin in @pins { 0 < pin < @strip.height() }
  // A held episode's pins are clear of these too, so that they can take effect when it's freed.
  claim stay_whole(@strip.balloons, @pins) and stay_whole(@protected, @pins)
  claim cuts_at_every_pin(@plan, @pins)
  claim if @is_accepted {
    @plan is :sliced(_, panel_cuts)
      and every cut in panel_cuts { @approved_cuts.has(cut) or @pins.has(cut) }
  }

pub Episode is store.Row

pub fn Episode.new(take strip: Strip, limits: Limits) -> Episode {
  // A panic here would fail the whole batch.
  claim never panics
  claim terminates
  claim result.strip == strip and result.limits == limits
  claim result.protected.is_empty() and result.approved_cuts.is_empty() and not result.is_accepted
  claim result.pins.is_empty()
  claim result.has_best_plan()

  plan = plan_for(Problem.of(strip, limits))
  Episode { strip, limits, plan }
}

pub fn Episode.is_unreviewed(self) -> Bool {
  @approved_cuts.is_empty() and @protected.is_empty() and @pins.is_empty() and not @is_accepted
}

// What to give the planner, once the episode has these protected spans and these pins.
fn Episode.problem_with(self, new_spans: [Span], new_pins: Set<Row>) -> Problem {
  marks = Marks { approved: @approved_cuts, pinned: new_pins }
  Problem { ..Problem.of(@strip, @limits), protected: new_spans, marks }
}

pub spec fn Episode.has_best_plan(self) -> Bool { is_best_plan(@plan, @problem()) }

// What a plan is judged by. The code builds its own, or a slip there would change the claims too.
spec fn Episode.problem(self) -> Problem {
  Problem {
    height: @strip.height(),
    limits: @limits,
    panels: @strip.panels,
    balloons: @strip.balloons,
    protected: @protected,
    marks: Marks { approved: @approved_cuts, pinned: @pins },
  }
}

pub type Status = held | in_review | ready | accepted

// Whether the plan cuts through a panel at this row. It looks at the panels, and not `panel_cuts`.
pub spec fn Episode.cuts_a_panel_at(self, row: Row) -> Bool {
  @plan is :sliced(slices, _) and slices.edges.has(row) and crosses_any(@strip.panels, row)
}

spec fn Episode.awaits_approval(self) -> Bool {
  any row: Row {
    @cuts_a_panel_at(row) and not @approved_cuts.has(row) and not @pins.has(row)
  }
}

// A pin counts as an approval for as long as it's there, and isn't recorded as one.
pub fn Episode.counts_as_approved(self, cut: Row) -> Bool {
  @approved_cuts.has(cut) or @pins.has(cut)
}

pub fn Episode.status(self) -> Status {
  claim (result == :accepted) == @is_accepted
  claim (result == :held) == (@plan is :held(_))
  claim (result == :in_review) == @awaits_approval()

  if @is_accepted { return :accepted }

  match @plan {
    :held(_) => :held
    :sliced(_, panel_cuts) => if panel_cuts.all(cut => @counts_as_approved(cut)) {
      :ready
    } else {
      :in_review
    }
  }
}

pub type Refusal =
  | held
  | in_review
  | accepted
  | not_accepted
  | plan_changed
  | not_a_panel_cut(Row)
  | span_off_strip(Size)
  | pin_off_strip(Size)
  | cannot_cut(Row)

// Records that the artist is content with the cuts at these rows. If one is refused, none is
// approved.
pub fn Episode.approve(edit self, rows: [Row]) {
  claim never panics
  claim match old @status() {
    :accepted => fails Refusal.accepted
    :held => fails Refusal.held
    :in_review | :ready => succeeds == every cut in rows { @cuts_a_panel_at(cut) }
  }

  claim identical(self, Episode { ..old self, approved_cuts: @approved_cuts })
  claim every cut: Row {
    @approved_cuts.has(cut) == ((old @approved_cuts).has(cut) or (succeeds and rows.has(cut)))
  }

  if @is_accepted { fail Refusal.accepted }
  :sliced(_, panel_cuts) = @plan else fail Refusal.held
  if rows.first_where(cut => not panel_cuts.has(cut)) is some(stray) {
    fail Refusal.not_a_panel_cut(stray)
  }

  @approved_cuts.extend(rows)
}

// Replaces the protected spans, joining those that touch, and plans again. Approvals are of rows,
// which don't change, so a cut that stays where it was needn't be approved again. An approval or a
// pin inside a joined span is taken back.
pub fn Episode.protect(edit self, requested: [Span]) {
  claim never panics
  claim if @is_accepted {
    fails Refusal.accepted
  } else {
    succeeds == every span in requested { span.bottom <= @strip.height() }
  }

  claim identical(self, Episode {
    ..old self,
    protected: @protected,
    plan: @plan,
    approved_cuts: @approved_cuts,
    pins: @pins,
  })

  claim if succeeds {
    every cut: Row {
      @approved_cuts.has(cut)
        == ((old @approved_cuts).has(cut)
          and not runs_through(requested, cut)
          and not crosses_any(old @protected, cut))
    }
  }

  claim if succeeds {
    every pin: Row {
      @pins.has(pin) == ((old @pins).has(pin) and not runs_through(requested, pin))
    }
  }

  // However she divides the rows into spans, just the cuts that run through them are ruled out.
  // The claims on Episode then keep every later plan and pin away from those.
  claim if succeeds {
    every cut: Row { crosses_any(@protected, cut) == runs_through(requested, cut) }
  }

  claim if succeeds {
    are_apart(@protected) and every row: Row { covers(@protected, row) == covers(requested, row) }
  }

  claim if succeeds { @has_best_plan() and not @is_accepted } else { identical(self, old self) }

  if @is_accepted { fail Refusal.accepted }
  if requested.find_where(span => span.bottom > @strip.height()) is some(i) {
    fail Refusal.span_off_strip(i)
  }

  joined = spans.join_touching(requested)

  // The spans being replaced count too, since an earlier release saved approvals inside them.
  is_protected = crossed_rows(@protected + joined, @strip.height())
  @approved_cuts.retain(cut => not is_protected[cut])
  @pins.retain(pin => not is_protected[pin])
  @plan = plan_for(@problem_with(joined, @pins))
  @protected = joined
}

// Replaces the pins, and plans again. If one is refused, nothing changes.
pub fn Episode.pin(edit self, rows: [Row]) {
  claim never panics
  claim if @is_accepted {
    fails Refusal.accepted
  } else {
    succeeds == every cut in rows {
      0 < cut < @strip.height()
        and not crosses_any(@strip.balloons, cut)
        and not crosses_any(@protected, cut)
    }
  }

  claim identical(self, Episode { ..old self, plan: @plan, pins: @pins })
  claim if succeeds {
    every row: Row { @pins.has(row) == rows.has(row) }
  } else {
    identical(self, old self)
  }

  // Pins never hold or free an episode, or change its obstacles.
  claim if succeeds {
    match old @plan {
      :held(_) => @plan == old @plan
      :sliced(_, _) => @plan is :sliced(_, _) and @has_best_plan()
    }
  }

  if @is_accepted { fail Refusal.accepted }
  if rows.find_where(cut => not (0 < cut < @strip.height())) is some(i) {
    fail Refusal.pin_off_strip(i)
  }

  is_blocked = crossed_rows(@strip.balloons + @protected, @strip.height())
  if rows.first_where(cut => is_blocked[cut]) is some(row) { fail Refusal.cannot_cut(row) }

  new_pins = Set.of(rows)
  if @plan is :sliced(slices, _) {
    plan = plan_for(@problem_with(@protected, new_pins))
    prove plan is :sliced(_, _) by {
      if plan is :held(found) {
        obstacles.no_way_around(found[0], @strip.balloons + @protected, @limits.max_height, slices)
      }
    }

    @plan = plan
  }

  @pins = new_pins
}

spec fn Episode.has_cuts(self, rows: [Row]) -> Bool {
  @plan is :sliced(slices, _) and slices.edges == [Row(0)] + rows + [Row(@strip.height())]
}

// Makes the plan final. Accepting it again does nothing, so a lost reply can be asked for again.
// `seen_cuts` are those that the developer means to accept, if they've said.
pub fn Episode.accept(edit self, seen_cuts: List<Row>? = none) {
  claim never panics
  claim match old @status() {
    :held => fails Refusal.held
    :in_review => fails Refusal.in_review
    :ready | :accepted => if seen_cuts is some(seen) and not @has_cuts(seen) {
      fails Refusal.plan_changed
    } else {
      succeeds
    }
  }

  claim identical(self, Episode { ..old self, is_accepted: @is_accepted })
  claim @is_accepted == (succeeds or old @is_accepted)

  :sliced(slices, _) = @plan else fail Refusal.held
  if @status() is :in_review { fail Refusal.in_review }
  if seen_cuts is some(seen) and seen != slices.cuts() { fail Refusal.plan_changed }

  @is_accepted = true
}

pub fn Episode.manifest(self) -> Manifest {
  claim never panics
  claim succeeds == @is_accepted
  claim if succeeds { @plan is :sliced(slices, _) and result.moves(@strip, slices) }

  if @is_accepted and @plan is :sliced(slices, _) { return Manifest(@strip, slices) }
  fail Refusal.not_accepted
}
