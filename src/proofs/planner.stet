// Why the planner's slicing is the best. The weight of each row's choice is the least penalty of
// any way to slice what's above that row.
part of planner

// Orders costs as `<` does, on the scale of `penalty`.
spec fn Cost.weight(self) -> Int {
  @squared_shortfalls * (1 << 384)
    + @panel_cuts * (1 << 320)
    + @tiny_slices * (1 << 256)
    + @missing_rows * (1 << 192)
    + @cuts_to_approve * (1 << 128)
    + @seam_cuts * (1 << 64)
    + @slices
}

// A row takes two steps, and each adds at most one to a count, and the tallest strip's height to
// the missing rows or the squared shortfalls.
spec fn Cost.is_within(self, steps: Int) -> Bool {
  most = steps * slicing.max_strip_height
  @squared_shortfalls <= most
    and @panel_cuts <= steps
    and @tiny_slices <= steps
    and @cuts_to_approve <= steps
    and @seam_cuts <= steps
    and @slices <= steps
    and -most <= @missing_rows <= most
}

spec fn weight_at(choices: [Choice?], row: Int) -> Int {
  if 0 <= row < choices.size and choices[row] is some(choice) { choice.cost.weight() } else { 0 }
}

// The nearest pin above this row, or else the top of the strip.
spec fn pin_above(is_pinned: [Bool], row: Int) -> Int {
  claim result == 0 or (0 < result < min(row, is_pinned.size) and is_pinned[result])
  claim every between in result + 1..min(row, is_pinned.size) { not is_pinned[between] }

  if row <= 1 { return 0 }
  if row <= is_pinned.size and is_pinned[row - 1] { row - 1 } else { pin_above(is_pinned, row - 1) }
}

spec fn are_cheapest(choices: [Choice?], rows: Rows, limits: Limits) -> Bool {
  choices.size <= rows.is_blocked.size
    and weight_at(choices, 0) == 0
    and every row in 1..choices.size {
      is_cheapest(
        choices[row],
        row,
        choices,
        rows.kinds[row],
        rows.squared_shortfalls[row],
        rows,
        limits,
      )
    }
}

// The choice weighs what its last slice adds to the choice above it, and no other last slice would
// make it lighter.
spec fn is_cheapest(
  best: Choice?,
  row: Int,
  choices: [Choice?],
  end: CutKind,
  squared_shortfall: Int,
  rows: Rows,
  limits: Limits,
) -> Bool {
  choice = best else return true
  choice.top < row
    and choice.cost.weight()
      == weight_at(choices, choice.top)
        + slice_penalty(row - choice.top, end, squared_shortfall, limits)
    and every top in 0..rows.is_blocked.size {
      if max(row - limits.max_height, pin_above(rows.is_pinned, row)) <= top < row
          and not rows.is_blocked[top] {
        choice.cost.weight()
          <= weight_at(choices, top) + slice_penalty(row - top, end, squared_shortfall, limits)
      }
    }
}

// Of the rows from `first` up to `end` at which a slice could start, `found` has the lowest rank.
spec fn is_cheapest_start(
  found: Choice?,
  choices: [Choice?],
  first: Int,
  end: Int,
  is_tiny: Bool,
) -> Bool {
  is_one_of_them = match found {
    some(start) =>
      first <= start.top < end and start.cost.weight() == rank(choices, start.top, is_tiny)
    none => true
  }

  is_one_of_them and every top, choice in choices {
    if first <= top < end and choice is not none {
      found is some(start) and start.cost.weight() <= rank(choices, top, is_tiny)
    }
  }
}

spec fn get_dearer(starts: [Choice]) -> Bool {
  every j in 0..starts.size {
    every i in 0..j { starts[i].cost.weight() <= starts[j].cost.weight() }
  }
}

spec fn Window.holds(self, start: Choice) -> Bool {
  any kept in @starts { kept == start }
}

// What a window ranks the start at `top` by.
spec fn rank(choices: [Choice?], top: Int, is_tiny: Bool) -> Int {
  weight_at(choices, top) + 1 + if is_tiny { (1 << 256) + top * (1 << 192) } else { 0 }
}

// The window's starts are all above `end`. For each row from `first` up to there at which a slice
// could start, it has one that's as cheap and will stay as long.
spec fn Window.stands_for(self, choices: [Choice?], first: Int, end: Int, is_tiny: Bool) -> Bool {
  every start in @starts {
    start.top < end and start.cost.weight() == rank(choices, start.top, is_tiny)
  }
    and every top, choice in choices {
      if first <= top < end and choice is not none {
        any kept in @starts {
          kept.top >= top and kept.cost.weight() <= rank(choices, top, is_tiny)
        }
      }
    }
}

// From its edge `i` on, no slicing gets to the bottom more cheaply than the choices do.
proof fn nothing_is_cheaper(
  other: Slicing,
  i: Int,
  choices: [Choice?],
  problem: Problem,
  rows: Rows,
) {
  spec limits = problem.limits

  require 0 <= i < other.edges.size and choices.size == other.height() + 1
  require are_cheapest(choices, rows, limits)
  require every row, choice in choices { rows.is_blocked[row] or choice is not none }
  require every row in 0..choices.size {
    rows.kinds[row] == cuts.kind_at(problem.panels, problem.marks, row)
  }

  require every row in 0..choices.size {
    rows.squared_shortfalls[row] == cuts.squared_shortfall_at(
      problem.balloons, limits.balloon_margin, problem.marks.pinned, row,
    )
  }

  require rows.is_pinned.size == choices.size and every row in 0..choices.size {
    if rows.is_pinned[row] { other.edges.has(row) }
  }

  require other.fits(limits.max_height)
    and every edge in other.edges { edge < choices.size and not rows.is_blocked[edge] }

  claim weight_at(choices, other.height())
    <= weight_at(choices, other.edges[i]) + problem.penalty(other.edges[i..])

  decreases other.edges.size - i

  if i + 1 < other.edges.size {
    prove every edge in other.edges { edge <= other.edges[i] or edge >= other.edges[i + 1] }
    prove pin_above(rows.is_pinned, other.edges[i + 1]) <= other.edges[i]
    nothing_is_cheaper(other, i + 1, choices, problem, rows)
  }
}

// The least difference in squared shortfalls outweighs all else that can be wrong with a slicing.
pub proof fn shortfalls_come_first(edges: [Row], problem: Problem) {
  require edges.size >= 1

  spec margin = problem.limits.balloon_margin
  spec squares =
    cuts.sum_of_squared_shortfalls(problem.balloons, margin, problem.marks.pinned, edges[1..])
  spec rest = problem.penalty(edges) - squares * (1 << 384)
  claim 0 <= rest <= edges.size * (1 << 321)

  decreases edges.size

  if edges.size >= 2 { shortfalls_come_first(edges[1..], problem) }
}
