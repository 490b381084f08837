// Why the planner's slicing is the best. The weight of each row's choice is the least penalty of
// any way to slice what's above that row.
part of planner

// Orders costs as `<` does, on the scale of `penalty`.
spec fn Cost.weight(self) -> Int {
  @squared_shortfalls * (1 << 384)
    + @panel_cuts * (1 << 320)
    + @tiny_slices * (1 << 256)
    + @missing_rows * (1 << 192)
    + @cuts_to_approve * (1 << 128)
    + @seam_cuts * (1 << 64)
    + @slices
}

// A row takes two steps, and each adds at most one to a count, and the tallest strip's height to
// the missing rows or the squared shortfalls.
spec fn Cost.is_within(self, steps: Int) -> Bool {
  most = steps * slicing.max_strip_height
  @squared_shortfalls <= most
    and @panel_cuts <= steps
    and @tiny_slices <= steps
    and @cuts_to_approve <= steps
    and @seam_cuts <= steps
    and @slices <= steps
    and -most <= @missing_rows <= most
}

spec fn weight_at(choices: [Choice?], row: Int) -> Int {
  if 0 <= row < choices.size and choices[row] is some(choice) { choice.cost.weight() } else { 0 }
}

// The nearest pin above this row, or else the top of the strip.
spec fn pin_above(is_pinned: [Bool], row: Int) -> Int {
  claim result == 0 or (0 < result < min(row, is_pinned.size) and is_pinned[result])
  claim every between in result + 1..min(row, is_pinned.size) { not is_pinned[between] }

  if row <= 1 { return 0 }
  if row <= is_pinned.size and is_pinned[row - 1] { row - 1 } else { pin_above(is_pinned, row - 1) }
}

// No pin is blocked, and above every row there's somewhere to cut within the height of one slice.
spec fn Rows.can_be_sliced(self, limits: Limits) -> Bool {
  every row in 0..@is_blocked.size { not (@is_pinned[row] and @is_blocked[row]) }
    and every row in 1..@is_blocked.size {
      any top in 0..row { row - top <= limits.max_height and not @is_blocked[top] }
    }
}

// Each row that isn't blocked has a choice, whose last slice keeps the rules.
spec fn are_allowed(choices: [Choice?], rows: Rows, limits: Limits) -> Bool {
  choices.size <= rows.is_blocked.size
    and every row, choice in choices { is_allowed(choice, row, rows, limits) }
    and every row, choice in choices { rows.is_blocked[row] or choice is not none }
}

spec fn is_allowed(choice: Choice?, row: Int, rows: Rows, limits: Limits) -> Bool {
  top = choice?.top else return true
  (top < row or top == row == 0)
    and row < rows.is_blocked.size
    and row - top <= limits.max_height
    and top >= pin_above(rows.is_pinned, row)
    and not rows.is_blocked[top]
    and not rows.is_blocked[row]
}

spec fn cannot_overflow(choices: [Choice?]) -> Bool {
  every row, choice in choices {
    if choice is some(made) { made.cost.is_within(2 * row) }
  }
}

// The search has got as far as this row.
spec fn are_made_above(row: Int, choices: [Choice?], rows: Rows, limits: Limits) -> Bool {
  1 <= row < rows.is_blocked.size
    and choices.size == row
    and are_allowed(choices, rows, limits)
    and cannot_overflow(choices)
}

spec fn are_cheapest(choices: [Choice?], rows: Rows, limits: Limits) -> Bool {
  choices.size <= rows.is_blocked.size
    and weight_at(choices, 0) == 0
    and every row in 1..choices.size {
      is_cheapest(
        choices[row],
        row,
        choices,
        rows.kinds[row],
        rows.squared_shortfalls[row],
        rows,
        limits,
      )
    }
}

// The choice weighs what its last slice adds to the choice above it, and no other last slice would
// make it lighter.
spec fn is_cheapest(
  best: Choice?,
  row: Int,
  choices: [Choice?],
  end: CutKind,
  squared_shortfall: Int,
  rows: Rows,
  limits: Limits,
) -> Bool {
  choice = best else return true
  choice.top < row
    and choice.cost.weight()
      == weight_at(choices, choice.top)
        + slice_penalty(row - choice.top, end, squared_shortfall, limits)
    and every top in 0..rows.is_blocked.size {
      if max(row - limits.max_height, pin_above(rows.is_pinned, row)) <= top < row
          and not rows.is_blocked[top] {
        choice.cost.weight()
          <= weight_at(choices, top) + slice_penalty(row - top, end, squared_shortfall, limits)
      }
    }
}

// Which of the two windows is meant.
spec type SliceSize = full | tiny

// The windows stand for every row at which a slice that ends at `row` could start.
spec fn Starts.are_for(self, row: Int, choices: [Choice?], rows: Rows, limits: Limits) -> Bool {
  first_tiny_start = row - limits.min_height + 1
  @last_pin == pin_above(rows.is_pinned, row)
    and @full.is_usable_at(row, rows)
    and @tiny.is_usable_at(row, rows)
    and @full.stands_for(choices, max(row - limits.max_height, @last_pin), first_tiny_start, :full)
    and @tiny.stands_for(choices, max(first_tiny_start, @last_pin), row, :tiny)
}

// Its starts are above the row and aren't blocked, and their costs can't overflow.
spec fn Window.is_usable_at(self, row: Int, rows: Rows) -> Bool {
  every start in @starts {
    start.top < row < rows.is_blocked.size
      and not rows.is_blocked[start.top]
      and start.cost.is_within(2 * start.top + 1)
  }
}

// Of the rows from `first` up to `end` at which a slice could start, `found` has the lowest rank.
spec fn is_cheapest_start(
  found: Choice?,
  choices: [Choice?],
  first: Int,
  end: Int,
  size: SliceSize,
) -> Bool {
  is_one_of_them = match found {
    some(start) =>
      first <= start.top < end and start.cost.weight() == rank(choices, start.top, size)
    none => true
  }

  is_one_of_them and every top, choice in choices {
    if first <= top < end and choice is not none {
      found is some(start) and start.cost.weight() <= rank(choices, top, size)
    }
  }
}

spec fn get_dearer(starts: [Choice]) -> Bool {
  every j in 0..starts.size {
    every i in 0..j { starts[i].cost.weight() <= starts[j].cost.weight() }
  }
}

spec fn Window.holds(self, start: Choice) -> Bool {
  any kept in @starts { kept == start }
}

// What a window ranks the start at `top` by.
spec fn rank(choices: [Choice?], top: Int, size: SliceSize) -> Int {
  weight_at(choices, top) + 1 + if size is :tiny { (1 << 256) + top * (1 << 192) } else { 0 }
}

// The window's starts are all above `end`. For each row from `first` up to there at which a slice
// could start, it has one that's as cheap and will stay as long.
spec fn Window.stands_for(self, choices: [Choice?], first: Int, end: Int, size: SliceSize) -> Bool {
  every start in @starts {
    start.top < end and start.cost.weight() == rank(choices, start.top, size)
  }
    and every top, choice in choices {
      if first <= top < end and choice is not none {
        any kept in @starts {
          kept.top >= top and kept.cost.weight() <= rank(choices, top, size)
        }
      }
    }
}

// From its edge `i` on, no slicing gets to the bottom more cheaply than the choices do.
proof fn nothing_is_cheaper(
  other: Slicing,
  i: Int,
  choices: [Choice?],
  problem: Problem,
  rows: Rows,
) {
  spec limits = problem.limits

  require 0 <= i < other.edges.size and choices.size == other.height() + 1
  require are_cheapest(choices, rows, limits)
  require every row, choice in choices { rows.is_blocked[row] or choice is not none }
  require every row in 0..choices.size {
    rows.kinds[row] == cuts.kind_at(problem.panels, problem.marks, row)
  }

  require every row in 0..choices.size {
    rows.squared_shortfalls[row] == cuts.squared_shortfall_at(
      problem.balloons, limits.balloon_margin, problem.marks.pinned, row,
    )
  }

  require rows.is_pinned.size == choices.size and every row in 0..choices.size {
    if rows.is_pinned[row] { other.edges.has(row) }
  }

  require other.fits(limits.max_height)
    and every edge in other.edges { edge < choices.size and not rows.is_blocked[edge] }

  claim weight_at(choices, other.height())
    <= weight_at(choices, other.edges[i]) + problem.penalty(other.edges[i..])

  decreases other.edges.size - i

  if i + 1 < other.edges.size {
    prove every edge in other.edges { edge <= other.edges[i] or edge >= other.edges[i + 1] }
    prove pin_above(rows.is_pinned, other.edges[i + 1]) <= other.edges[i]
    nothing_is_cheaper(other, i + 1, choices, problem, rows)
  }
}

// The least difference in squared shortfalls outweighs all else that can be wrong with a slicing.
pub proof fn shortfalls_come_first(edges: [Row], problem: Problem) {
  require edges.size >= 1

  spec margin = problem.limits.balloon_margin
  spec squares =
    cuts.sum_of_squared_shortfalls(problem.balloons, margin, problem.marks.pinned, edges[1..])
  spec rest = problem.penalty(edges) - squares * (1 << 384)

  // A cut through a panel weighs 1 << 320, and all of a slice's lesser faults weigh less than that.
  spec most_per_slice = 2 * (1 << 320)
  claim 0 <= rest <= edges.size * most_per_slice

  decreases edges.size

  if edges.size >= 2 { shortfalls_come_first(edges[1..], problem) }
}
