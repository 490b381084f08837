// Going down the strip, this works out the cheapest way to slice everything above each row. Taking
// the lowest blank row each time would be simpler, but can force a tiny slice further down.
part of planner

// What a cut would mean at each row, from 0 through the strip's height.
type Rows {
  kinds: List<CutKind>,
  squared_shortfalls: List<u16>,
  is_blocked: List<Bool>,
  is_pinned: List<Bool>,
} where kinds.size == squared_shortfalls.size == is_blocked.size == is_pinned.size

fn Rows.of(problem: Problem) -> Rows {
  proved require problem.is_on_strip()
  claim never panics

  Problem { height, limits, panels, balloons, marks, .. } = problem
  margin = limits.balloon_margin
  Rows {
    kinds: cuts.kinds_by_row(panels, marks, height),
    is_blocked: crossed_rows(problem.uncuttable(), height),
    squared_shortfalls: cuts.squared_shortfalls_by_row(balloons, margin, marks.pinned, height),
    is_pinned: cuts.pinned_rows(marks.pinned, height),
  }
}

// A way to slice everything above some row, whose last slice starts at `top`.
data Choice { top: Row, cost: Cost }

// Returns the cheapest choice for each row, or none where no slice can end.
fn best_choices(rows: Rows, limits: Limits) -> List<Choice?> {
  require 1 <= rows.is_blocked.size <= slicing.max_strip_height + 1
  require not rows.is_blocked[0]
  proved require rows.can_be_sliced(limits)
  claim result.size == rows.is_blocked.size
  claim are_allowed(result, rows, limits)
  claim are_cheapest(result, rows, limits)

  var choices: List<Choice?> = [Choice { top: 0, cost: Cost {} }]
  choices.reserve(rows.is_blocked.size)

  var starts = Starts {}
  for row in 1..rows.is_blocked.size {
    invariant choices.size == row and are_allowed(choices, rows, limits)
    invariant are_cheapest(choices, rows, limits) and cannot_overflow(choices)
    invariant starts.are_for(row - 1, choices, rows, limits)

    starts.move_down_to(row, choices, rows, limits)
    if rows.is_blocked[row] {
      choices.push(none)
      continue
    }

    var best = starts.best_choice(row, choices, rows, limits)
    (kind, squared_shortfall) = (rows.kinds[row], rows.squared_shortfalls[row])
    if edit best is some(choice) { choice.cost.add_cut(kind, squared_shortfall) }
    prove is_cheapest(best, row, choices, kind, squared_shortfall, rows, limits)
    choices.push(best)
  }

  choices
}

// Where a slice that ends at the current row could start, to be of full size or to be tiny. Its
// methods are inline because they run for every row.
type Starts { full: Window = Window {}, tiny: Window = Window {}, last_pin: Int = 0 }

// Adds the starts that come within reach when the slice's end moves down one row.
inline fn Starts.move_down_to(edit self, row: Row, choices: [Choice?], rows: Rows, limits: Limits) {
  proved require are_made_above(row, choices, rows, limits)
  proved require @are_for(row - 1, choices, rows, limits)
  claim @are_for(row, choices, rows, limits)

  last_full_start = row - limits.min_height
  if last_full_start >= 0 and choices[last_full_start] is some(above) {
    @full.add(Choice { top: last_full_start, cost: above.cost.with_slice() })
  }

  // A tiny slice misses `top - last_full_start` rows. Only `top` differs from one start to the
  // next, so the window ranks them by that, and `best_choice` takes the rest off the winner.
  if choices[row - 1] is some(above) {
    @tiny.add(Choice { top: row - 1, cost: above.cost.with_tiny_slice(missing_rows: row - 1) })
  }

  if rows.is_pinned[row - 1] { @last_pin = row - 1 }
}

// Returns the cheapest way to end a slice at this row, before the cost of the cut there. Only the
// proof reads `_choices`.
inline fn Starts.best_choice(
  edit self,
  row: Row,
  _choices: [Choice?],
  rows: Rows,
  limits: Limits,
) -> Choice? {
  proved require are_made_above(row, _choices, rows, limits)
  proved require @are_for(row, _choices, rows, limits)
  proved require rows.can_be_sliced(limits) and not rows.is_blocked[row]
  claim @are_for(row, _choices, rows, limits)
  claim result is some(choice) and choice.cost.is_within(2 * row)
  claim is_allowed(result, row, rows, limits)
  claim is_cheapest(result, row, _choices, :in_blank, squared_shortfall: 0, rows, limits)

  // No slice may run past a pin, so every plan has a cut at each.
  first_full_start = max(row - limits.max_height, @last_pin)
  last_full_start = row - limits.min_height
  first_tiny_start = max(last_full_start + 1, @last_pin)

  full = @full.cheapest_from(first_full_start)
  var tiny = @tiny.cheapest_from(first_tiny_start)

  // Each window gave its cheapest start, and has dropped none that a later row will need.
  prove is_cheapest_start(full, _choices, first_full_start, last_full_start + 1, :full)
  prove is_cheapest_start(tiny, _choices, first_tiny_start, row, :tiny)
  prove @full.stands_for(_choices, first_full_start, last_full_start + 1, :full)
  prove @tiny.stands_for(_choices, first_tiny_start, row, :tiny)
  prove if full is some(start) { start.cost.is_within(2 * row - 1) }
  prove if tiny is some(start) { start.cost.is_within(2 * row - 1) }

  if edit tiny is some(choice) { choice.cost.missing_rows -= last_full_start }

  cheaper(full, tiny)
}

// What's bad about a slicing. Costs are compared field by field, so the worst fault comes first.
// There's one for each row, so narrow counts make planning faster.
data Cost {
  squared_shortfalls: Int = 0,  // Squaring them makes two cuts share the room around a balloon.
  panel_cuts: i32 = 0,
  tiny_slices: i32 = 0,
  missing_rows: Int = 0,  // by how much the tiny slices fall short, in all
  cuts_to_approve: i32 = 0,
  seam_cuts: i32 = 0,
  slices: i32 = 0,
}

Cost is Ordered

fn Cost.with_slice(self) -> Cost { Cost { ..self, slices: @slices + 1 } }

fn Cost.with_tiny_slice(self, missing_rows: Int) -> Cost {
  Cost {
    ..@with_slice(),
    tiny_slices: @tiny_slices + 1,
    missing_rows: @missing_rows + missing_rows,
  }
}

fn Cost.add_cut(edit self, kind: CutKind, squared_shortfall: u16) {
  @squared_shortfalls += squared_shortfall
  match kind {
    :in_blank => {}
    :on_seam => @seam_cuts += 1
    :approved => @panel_cuts += 1
    :awaiting_approval => {
      @panel_cuts += 1
      @cuts_to_approve += 1
    }
  }
}

fn cheaper(first: Choice?, second: Choice?) -> Choice? {
  if first is some(a) and second is some(b) and b.cost < a.cost {
    second
  } else {
    first else second
  }
}

// The minimum of a sliding window. From front to back, the starts go down the strip and get dearer.
type Window { starts: Deque<Choice> = Deque() }
  claim get_dearer(@starts.items())

// The lower of two starts wins a tie, which leaves the taller slices at the top of the strip.
fn Window.add(edit self, start: Choice) {
  claim @holds(start)
  claim every kept in @starts { kept == start or (old self).holds(kept) }
  claim every earlier in old @starts {
    @holds(earlier) or start.cost.weight() <= earlier.cost.weight()
  }

  while @starts.last() is some(last) and last.cost >= start.cost {
    prove start.cost.weight() <= last.cost.weight()
    _ = @starts.pop_back()
  }

  @starts.push_back(start)
}

// Drops the starts above `top` for good, and returns the cheapest of the rest.
fn Window.cheapest_from(edit self, top: Int) -> Choice? {
  claim every kept in @starts { (old self).holds(kept) }
  claim if result is some(start) { start.top >= top and @holds(start) }
  claim every earlier in old @starts {
    if earlier.top >= top {
      @holds(earlier) and result is some(start) and start.cost.weight() <= earlier.cost.weight()
    }
  }

  while @starts.first() is some(first) and first.top < top { _ = @starts.pop_front() }

  @starts.first()
}
